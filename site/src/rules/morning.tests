import ../support/pilot { Plan, fly }
import ../support/setups { real_starts, uneaten, usual_seams }
import ./bank { Foothold }
import ./flock { ticks_to_fly_in }
import ./landing { Outcome }
import ./season { Season }

test "seven firm landings on white clay are 52 grams, and there's no eighth" {
  var season = Season(usual_seams, 1)
  seam = Foothold { ledge: 5, step: 2 }
  for number in 1..=7 {
    expect season.morning.swoop_number() == number and not season.morning.is_over()
    landing = fly(edit season, :barge(seam), is_bustling: true)
    expect (landing.outcome, landing.foothold) == (:firm, seam)
    season.come_round()
  }

  expect season.morning.is_over() and not season.morning.is_flying()
  expect season.morning.grams() == 16 + 4 * 8 + 2 * 2

  // The crowd comes and goes by a few birds, so this watches it for a while.
  var largest = 0
  for _ in 0..900 {
    season.tick_flock()
    largest = max(largest, season.morning.flock.perched_count())
  }

  expect largest >= 49
}

test "the bank holds 38 neighbors on the first swoop, and two more on each after it" {
  var season = Season(usual_seams, 6), crowds = List<Int>()
  while not season.morning.is_over() {
    var largest = 0
    for _ in 0..1800 {
      season.tick_flock()
      largest = max(largest, season.morning.flock.perched_count())
    }

    crowds.push(largest)
    fly(edit season, :splash, is_bustling: true)
    season.come_round()
  }

  expect crowds == [38, 40, 42, 44, 46, 48, 50]
}

test "while she's perched she fills a place in the crowd, and no two neighbors make for one foothold" {
  var season = Season(usual_seams, 1), counts = List<Int>()
  fly(edit season, :barge(Foothold { ledge: 5, step: 2 }))
  for _ in 0..7200 {
    season.tick_flock()
    counts.push(season.morning.flock.perched_count())
    wanted = season.morning.flock.approaches.filter_map(approach => approach?.foothold)
    expect Set.of(wanted).size == wanted.size
  }

  // By the second minute, a neighbor has left and not been replaced.
  expect counts[3600..].max() == 38
}

test "after a crash the bank stays empty for four seconds, and then fills again" {
  var season = Season(usual_seams, 2)
  expect fly(edit season, :crash, is_bustling: true).outcome == :crashed
  for _ in 0..239 { season.tick_flock() }
  expect season.morning.flock.perched_count() == 0
  for _ in 0..240 + ticks_to_fly_in { season.tick_flock() }
  expect season.morning.flock.perched_count() >= 37
}

test "a crash turns back the two who are on the way, and the bank then fills to 42 and no further" {
  var season = Season(usual_seams, 6)
  for crowd in [38, 40] {
    while season.morning.flock.perched_count() < crowd { season.tick_flock() }
    fly(edit season, :splash)
    season.come_round()
  }

  while season.morning.flock.expected_count() < 42 { season.tick_flock() }
  expect season.morning.flock.perched_count() == 40
  landing = fly(edit season, :crash)
  expect (landing.outcome, landing.bumped, landing.flown) == (:crashed, 0, 40)

  var counts = List<(Int, Int)>()
  for _ in 0..3600 {
    season.tick_flock()
    counts.push((season.morning.flock.perched_count(), season.morning.flock.flying_count()))
  }

  expect counts[..240].all(count => count == (0, 60))
  expect counts.max() == some((42, 18))
}

test "a stall or a splash disturbs nobody" {
  (plan, outcome) = each((Plan.stall, Outcome.stalled), (Plan.splash, Outcome.splashed))
  var season = Season(usual_seams, 5)
  expect fly(edit season, plan) == Landing { outcome }
  expect season.morning.flock == Morning(5, uneaten).flock
}

test "a squeeze onto a crowded bank moves nobody but her" {
  var season = Season(usual_seams, 5)
  taken = season.morning.flock.perches
      .filter_map(perch => perch)
      .first_where(perch => season.morning.flock.nearest_opening(perch) is not none)
    else panic("every ledge is full")
  landing = fly(edit season, :settle(taken))
  expect landing.outcome == :squeezed and landing.foothold?.ledge == taken.ledge
  expect season.morning.flock.perches[1..] == Morning(5, uneaten).flock.perches[1..]
}

test "when she comes round again, hers is the only foothold that's given up" {
  var season = Season(usual_seams, 5)
  seam = Foothold { ledge: 5, step: 2 }
  fly(edit season, :settle(seam), is_bustling: true)
  before = copy season.morning.flock.perches
  season.come_round()
  expect before[player] is not none and season.morning.flock.perches[player] is none
  expect season.morning.flock.perches[1..] == before[1..]
}

test "a swoop can't be started over halfway" {
  var morning = Morning(3, uneaten)
  _ = morning.tick_player(Controls {})
  morning.come_round()
  expect morning.swoop.path.size == 2
}

test "the other birds shuffle along their ledges a step at a time" {
  var morning = Morning(4, uneaten), steps = 0
  for _ in 0..1200 {
    before = copy morning.flock
    bustle.shuffle(edit morning.flock, morning.lick, edit morning.rng)
    for bird, perch in before.perches {
      if perch is some(from) and morning.flock.perches[bird] is some(to) and from != to {
        expect to == from.along(1) or to == from.along(-1)
        steps += 1
      }
    }
  }

  expect steps > 50
}

test "the ledges keep stirring as the morning ticks by" {
  var morning = Morning(4, uneaten), steps = 0
  for _ in 0..3600 {
    before = copy morning.flock
    morning.tick_flock()
    for bird, perch in before.perches {
      if perch is some(from) and morning.flock.perches[bird] is some(to) and from != to {
        steps += 1
      }
    }
  }

  // That was a minute, in which 200 birds had a turn, and most of them were hemmed in or flying.
  expect 10 < steps < 60
}

test "a morning that's taken up again has that swoop's crowd, unless she has just crashed" {
  var season = Season(usual_seams, 5), ended = List<(Swoop, Landing)>(), crowds = List<Int>()
  for plan in [Plan.splash, :splash, :crash, :splash, :splash, :splash, :splash] {
    landing = fly(edit season, plan)
    ended.push((season.morning.swoop, landing))
    season.come_round()
    resumed = Morning.resume(9, uneaten, ended, :left)
    expect resumed.visits == season.morning.visits
      and resumed.is_flying() == season.morning.is_flying()
    crowds.push(resumed.flock.perched_count())
  }

  expect crowds == [40, 42, 0, 46, 48, 50, 50]
}

test "each of the seven swoops starts from either side, and faster, nearer and wider than the last" {
  starts = real_starts().sorted_by(start => (start.speed, start.position.x))
  expect starts.size == 14
  for pair in starts.chunks(2) { expect pair[0].position.x == -pair[1].position.x }
  for i in 2..starts.size {
    (earlier, later) = (starts[i - 2], starts[i])
    expect later.speed > earlier.speed and later.distance() < earlier.distance()
    expect later.position.x.abs() > earlier.position.x.abs()
  }
}
