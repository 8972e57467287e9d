import ./bank { footholds }
import ./flight { Flight }
import ./lick { uneaten, usual_seams }
import ./pilot { steer }
import ./vector { Vector }

pub type Plan = crash | splash | stall | barge(Foothold) | settle(Foothold)

fn Plan.controls(self, flight: Flight) -> Controls {
  match self {
    :crash => Controls {}
    :splash => Controls { wings: :diving }
    :stall => Controls { wings: :flaring }
    :barge(at) => steer(flight, at.position() + Vector { y: 0.4 }, :firm)
    :settle(at) => steer(flight, at.position(), :gentle)
  }
}

// Flies her next swoop, while the neighbors keep still.
pub fn fly(edit season: Season, plan: Plan) {
  season.come_round()
  while season.morning.is_flying() {
    _ = season.tick_player(plan.controls(season.morning.swoop.flight()))
  }
}

// Lets the neighbors shuffle until one of the richest footholds is free.
fn await_a_rich_gap(edit season: Season) -> Foothold {
  richest = footholds.sorted_by(at => -season.morning.lick.meal(at, 9).grams())
  loop {
    if richest[..3].first_where(at => season.morning.flock.is_free(at)) is some(gap) { return gap }
    season.tick_flock()
  }
}

// Lands on rich clay until she has that much, and splashes from then on.
pub fn eat_at_least(edit season: Season, grams: Int, swoops: Int = 7) {
  for _ in 0..swoops {
    plan: Plan = if season.morning.grams() < grams {
      :settle(await_a_rich_gap(edit season))
    } else {
      :splash
    }

    fly(edit season, plan)
  }
}

test "a morning has its seven swoops even once her need is met, and no night comes sooner" {
  var season = Season(usual_seams, 1)
  expect season.morning.lick == uneaten
  eat_at_least(edit season, 40, swoops: 6)
  season.pass_night(2)
  expect season.morning.grams() >= 40 and season.morning_number() == 1 and season.fate() is none
}

test "after a crash on the last swoop, the next morning opens calm, with 38 perched" {
  seam = Foothold { ledge: 5, step: 2 }
  var season = Season(usual_seams, 1)
  for _ in 0..2 { fly(edit season, :barge(seam)) }
  eat_at_least(edit season, 40, swoops: 4)
  fly(edit season, :crash)
  expect season.morning.is_wary(0) and season.morning.lick.bites_left(seam) == 6

  for _ in 0..2 { season.pass_night(2) }
  expect (season.morning_number(), season.need(), season.morning.grams()) == (2, 80, 0)
  expect not footholds.any(at => season.morning.is_wary(at.ledge))
  expect season.morning.flock.perched_count() == 38 and season.morning.lick.bites_left(seam) == 10
}

test "a pilot who waits for her gaps can win a season, and there's no sixth morning" {
  set_time_limit(120s)
  var season = Season(usual_seams, 1), needs = List<Int>()
  while season.fate() is none {
    needs.push(season.need())
    eat_at_least(edit season, season.need())
    season.pass_night(needs.size)
  }

  expect needs == [40, 80, 120, 140, 160] and season.fate() == :won
  expect season.morning_number() == 5
}

test "a season isn't taken up again with a past that doesn't account for its clay" {
  var season = Season(usual_seams, 1)
  eat_at_least(edit season, 40)
  season.pass_night(2)
  expect Season.resume(season.past, season.morning) is not none
  expect Season.resume([], season.morning) is none
  expect Season.resume(season.past, Morning(1, uneaten)) is none
}
