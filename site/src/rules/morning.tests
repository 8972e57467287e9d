import ../support/pilot { steer }
import ../support/setups { real_starts, uneaten }
import ./bank { Foothold }
import ./flight { Wings }
import ./flock { ticks_to_fly_in }
import ./landing { Outcome }

fn finish(edit morning: Morning, controls: fn(Flight) -> Controls) -> Landing {
  loop {
    morning.tick_flock()
    if morning.tick_player(controls(morning.swoop.flight())) is some(landing) { return landing }
  }
}

test "seven firm landings on white clay are 52 grams, and there's no eighth" {
  var morning = Morning(1, uneaten)
  seam = Foothold { ledge: 5, step: 2 }
  for number in 1..=7 {
    expect morning.swoop_number() == number and not morning.is_over()
    landing =
      finish(edit morning, flight => steer(flight, seam.position() + Vector { y: 0.4 }, :firm))
    expect (landing.outcome, landing.foothold) == (:firm, seam)
    morning.come_round()
  }

  expect morning.is_over() and not morning.is_flying()
  expect morning.grams() == 16 + 4 * 8 + 2 * 2

  // The crowd comes and goes by a few birds, so this watches it for a while.
  var largest = 0
  for _ in 0..900 {
    morning.tick_flock()
    largest = max(largest, morning.flock.perched_count())
  }

  expect largest >= 49
}

test "the bank holds 38 neighbors on the first swoop, and two more on each after it" {
  var morning = Morning(6, uneaten), crowds = List<Int>()
  while not morning.is_over() {
    var largest = 0
    for _ in 0..1800 {
      morning.tick_flock()
      largest = max(largest, morning.flock.perched_count())
    }

    crowds.push(largest)
    _ = finish(edit morning, _ => Controls { wings: :diving })
    morning.come_round()
  }

  expect crowds == [38, 40, 42, 44, 46, 48, 50]
}

test "after a crash the bank stays empty for four seconds, and then fills again" {
  var morning = Morning(2, uneaten)
  expect finish(edit morning, _ => Controls {}).outcome == :crashed
  for _ in 0..239 { morning.tick_flock() }
  expect morning.flock.perched_count() == 0
  for _ in 0..240 + ticks_to_fly_in { morning.tick_flock() }
  expect morning.flock.perched_count() >= 37
}

// Flies out the swoop while the other birds keep still, so that whatever moves them is her doing.
fn finish_alone(edit morning: Morning, controls: fn(Flight) -> Controls) -> Landing {
  loop {
    if morning.tick_player(controls(morning.swoop.flight())) is some(landing) { return landing }
  }
}

test "a crash turns back the two who are on the way, and the bank then fills to 42 and no further" {
  var morning = Morning(6, uneaten)
  for crowd in [38, 40] {
    while morning.flock.perched_count() < crowd { morning.tick_flock() }
    _ = finish_alone(edit morning, _ => Controls { wings: :diving })
    morning.come_round()
  }

  while morning.flock.expected_count() < 42 { morning.tick_flock() }
  expect morning.flock.perched_count() == 40
  landing = finish_alone(edit morning, _ => Controls {})
  expect (landing.outcome, landing.bumped, landing.flown) == (:crashed, 0, 40)

  var counts = List<(Int, Int)>()
  for _ in 0..3600 {
    morning.tick_flock()
    counts.push((morning.flock.perched_count(), morning.flock.flying_count()))
  }

  expect counts[..240].all(count => count == (0, 60))
  expect counts.max() == some((42, 18))
}

test "a stall or a splash disturbs nobody" {
  (wings, outcome) = each((Wings.flaring, Outcome.stalled), (Wings.diving, Outcome.splashed))
  var morning = Morning(5, uneaten)
  expect finish_alone(edit morning, _ => Controls { wings }) == Landing { outcome }
  expect morning.flock == Morning(5, uneaten).flock
}

test "a squeeze onto a crowded bank moves nobody but her" {
  var morning = Morning(5, uneaten)
  taken = morning.flock.perches
      .filter_map(perch => perch)
      .first_where(perch => morning.flock.nearest_opening(perch) is not none)
    else panic("every ledge is full")
  landing = finish_alone(edit morning, flight => steer(flight, taken.position(), :gentle))
  expect landing.outcome == :squeezed and landing.foothold?.ledge == taken.ledge
  expect morning.flock.perches[1..] == Morning(5, uneaten).flock.perches[1..]
}

test "when she comes round again, hers is the only foothold that's given up" {
  var morning = Morning(5, uneaten)
  seam = Foothold { ledge: 5, step: 2 }
  _ = finish(edit morning, flight => steer(flight, seam.position(), :gentle))
  before = copy morning.flock.perches
  morning.come_round()
  expect before[player] is not none and morning.flock.perches[player] is none
  expect morning.flock.perches[1..] == before[1..]
}

test "a swoop can't be started over halfway" {
  var morning = Morning(3, uneaten)
  _ = morning.tick_player(Controls {})
  morning.come_round()
  expect morning.swoop.path.size == 2
}

test "the other birds shuffle along their ledges a step at a time" {
  var morning = Morning(4, uneaten), steps = 0
  for _ in 0..1200 {
    before = copy morning.flock
    bustle.shuffle(edit morning.flock, morning.lick, edit morning.rng)
    for bird, perch in before.perches {
      if perch is some(from) and morning.flock.perches[bird] is some(to) and from != to {
        expect to == from.along(1) or to == from.along(-1)
        steps += 1
      }
    }
  }

  expect steps > 50
}

test "the ledges keep stirring as the morning ticks by" {
  var morning = Morning(4, uneaten), steps = 0
  for _ in 0..3600 {
    before = copy morning.flock
    morning.tick_flock()
    for bird, perch in before.perches {
      if perch is some(from) and morning.flock.perches[bird] is some(to) and from != to {
        steps += 1
      }
    }
  }

  // That was a minute, in which 200 birds had a turn, and most of them were hemmed in or flying.
  expect 10 < steps < 60
}

test "a morning that's taken up again has that swoop's crowd, unless she has just crashed" {
  var morning = Morning(5, uneaten), ended = List<(Swoop, Landing)>(), crowds = List<Int>()
  for wings in [Wings.diving, :diving, :gliding, :diving, :diving, :diving, :diving] {
    landing = finish_alone(edit morning, _ => Controls { wings })
    ended.push((morning.swoop, landing))
    morning.come_round()
    resumed = Morning.resume(9, uneaten, ended, :left)
    expect resumed.visits == morning.visits and resumed.is_flying() == morning.is_flying()
    crowds.push(resumed.flock.perched_count())
  }

  expect crowds == [40, 42, 0, 46, 48, 50, 50]
}

test "each of the seven swoops starts from either side, and faster, nearer and wider than the last" {
  starts = real_starts().sorted_by(start => (start.speed, start.position.x))
  expect starts.size == 14
  for pair in starts.chunks(2) { expect pair[0].position.x == -pair[1].position.x }
  for i in 2..starts.size {
    (earlier, later) = (starts[i - 2], starts[i])
    expect later.speed > earlier.speed and later.distance() < earlier.distance()
    expect later.position.x.abs() > earlier.position.x.abs()
  }
}
