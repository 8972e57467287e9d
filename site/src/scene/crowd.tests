import ../rules/bank { Foothold, footholds }
import ../rules/flight { Controls }
import ../rules/morning { Morning }
import ../rules/season { Season }
import ../support/pilot { Plan, fly }
import ../support/setups { uneaten, usual_seams }

fn follow_for(edit crowd: Crowd, flock: Flock, frames: Int, frames_a_second: Int) {
  seconds = 1.0 / F64(frames_a_second)
  for frame in 0..frames { crowd.follow(flock, F64(frame) * seconds, seconds) }
}

fn fly_in_for(edit crowd: Crowd, edit flock: Flock, frames: Int, rate: Int) {
  for frame in 0..frames {
    for _ in frame * 60 / rate..(frame + 1) * 60 / rate { flock.fly_in() }
    follow_for(edit crowd, flock, 1, rate)
  }
}

test "a figure flies to her foothold and leaves it with the flock, at any frame rate" {
  rate = each(10, 60, 144)
  foothold = Foothold { ledge: 0, step: 3 }
  var flock = Flock()
  var crowd = Crowd(flock)
  flock.head_for(7, foothold)
  fly_in_for(edit crowd, edit flock, 4 * rate, rate)
  expect crowd.figures.count(figure => figure.has_landed) == 1
  expect (crowd.figures[7].position - foothold.position()).length() < 0.01

  flock.flush()
  follow_for(edit crowd, flock, 3 * rate, rate)
  expect not crowd.figures[7].has_landed and crowd.figures[7].position.y > 13.0
}

test "a neighbor flies right up to a foothold that's been taken, and then well away from it" {
  rate = each(10, 60, 144)
  foothold = Foothold { ledge: 0, step: 2 }
  for bird in 1..flock_size {
    var flock = Flock()
    var crowd = Crowd(flock)
    flock.head_for(bird, foothold)
    flock.settle(player, foothold)
    fly_in_for(edit crowd, edit flock, 3 * rate - 1, rate)
    expect (crowd.figures[bird].position - foothold.position()).length() < 0.2

    // Half of them make for the very next step, as soon as they've turned away.
    fly_in_for(edit crowd, edit flock, 1, rate)
    if bird % 2 == 0 { flock.head_for(bird, Foothold { ledge: 0, step: 3 }) }
    fly_in_for(edit crowd, edit flock, rate, rate)
    figure = crowd.figures[bird]
    expect not figure.has_landed and (figure.position - foothold.position()).length() > 5.0
  }
}

test "after a squeeze she walks to her opening, even from the far end of the ledge" {
  rate = each(10, 60, 144)
  opening = Foothold { ledge: 0, step: 6 }
  var flock = Flock()
  var crowd = Crowd(flock)
  crowd.pin_player(Flight { position: Foothold { ledge: 0, step: 0 }.position(), speed: 2.0 })
  flock.settle(player, opening)
  follow_for(edit crowd, flock, rate / 2, rate)
  expect crowd.figures[player].has_landed
  expect 2.5 < (crowd.figures[player].position - opening.position()).length() < 3.5
  follow_for(edit crowd, flock, 2 * rate, rate)
  expect (crowd.figures[player].position - opening.position()).length() < 0.01
}

test "a neighbor who leaves and comes down on another ledge in one tick is seen to fly there" {
  var morning = Morning(331, uneaten)
  for _ in 0..143 { morning.tick_flock() }
  var crowd = Crowd(morning.flock)
  expect morning.flock.perches[46]?.ledge == 7

  morning.tick_flock()
  crowd.follow(morning.flock, 0.0, 1.0 / 60.0)
  expect morning.flock.approaches[46]?.foothold.ledge == 6
  expect not crowd.figures[46].has_landed
}

test "between any two footholds, a figure walks just if it's one step, and otherwise flies" {
  for from in footholds {
    for to in footholds {
      var flock = Flock()
      flock.settle(7, from)
      var crowd = Crowd(flock)
      is_a_step = to.ledge == from.ledge and (to.step - from.step).abs() <= 1
      if is_a_step {
        flock.settle(7, to)
      } else {
        flock.take_off(7)
        flock.head_for(7, to)
      }

      follow_for(edit crowd, flock, 1, 10)
      expect crowd.figures[7].has_landed == is_a_step
    }
  }
}

test "a soft landing on a gap isn't called a squeeze, though a newcomer is heading for it" {
  gap = Foothold { ledge: 7, step: 5 }
  var season = Season(usual_seams, 4)
  var crowd = Crowd(season.morning.flock)
  fly(edit season, :splash)
  season.come_round()
  for _ in 0..30 {
    season.tick_flock()
    follow_for(edit crowd, season.morning.flock, 1, 60)
  }

  expect crowd.figures.all(figure => (figure.position - gap.position()).length() > 0.7)
  landing = fly(edit season, :settle(gap))
  expect (landing.outcome, landing.foothold) == (:gentle, gap)
}

// A frame can span several ticks, and a tick several frames.
fn watch_a_frame(
  edit morning: Morning,
  edit crowd: Crowd,
  controls: Controls,
  frame: Int,
  rate: Int,
) {
  var reached = Map<Int, Foothold>()
  for _ in frame * 60 / rate..(frame + 1) * 60 / rate {
    before = copy morning.flock.perches
    morning.tick_flock()
    for bird, perch in morning.flock.perches {
      if before[bird] is none and perch is some(foothold) { reached[bird] = foothold }
    }

    _ = morning.tick_player(controls)
  }

  earlier = copy crowd.figures
  crowd.follow(morning.flock, F64(frame) / F64(rate), 1.0 / F64(rate))
  if morning.is_flying() { crowd.pin_player(morning.swoop.flight()) }
  for bird, foothold in reached {
    // She may have begun a step from there, in the same frame.
    if morning.flock.perches[bird] != foothold { continue }
    expect (crowd.figures[bird].position - foothold.position()).length() < 0.2
  }

  for bird, figure in crowd.figures {
    expect figure.has_landed == (morning.flock.perches[bird] is not none)

    // No neighbor jumps to get there in time.
    expect bird == player or (figure.position - earlier[bird].position).length() * F64(rate) < 25.0
  }
}

test "in every frame of a morning, a bird holds a foothold just if she's seen to have reached it" (
  seed: u16,
  target: Foothold,
) {
  set_time_limit(120s)
  rate = [10, 60, 144][seed % 3]
  var morning = Morning(seed, uneaten), frame = 0
  var crowd = Crowd(morning.flock)
  for plan in [Plan.crash, :splash, :barge(target), :settle(target)] {
    var frames_since_landing = 0
    while frames_since_landing < rate {
      controls = plan.controls(morning.swoop.flight())
      watch_a_frame(edit morning, edit crowd, controls, frame, rate)
      frame += 1
      if not morning.is_flying() { frames_since_landing += 1 }
    }

    morning.come_round()
  }
}
