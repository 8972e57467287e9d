import ./bank { footholds }
import ./flight { Flight }
import ./judging { Contact }
import ./landing { Outcome }
import ./lick { uneaten, usual_seams }
import ./pilot { steer }
import ./swoop { Swoop }
import ./vector { Vector }

pub type Plan = crash | splash | stall | slip | barge(Foothold) | settle(Foothold)

fn Plan.controls(self, flight: Flight) -> Controls {
  match self {
    :crash => Controls {}
    :splash => Controls { wings: :diving }
    :stall => Controls { wings: :flaring }
    :slip => steer(flight, Vector { x: 3.0, y: 5.0 }, :gentle)
    :barge(at) => steer(flight, at.position() + Vector { y: 0.4 }, :firm)
    :settle(at) => steer(flight, at.position(), :gentle)
  }
}

// Flies her next swoop, while the neighbors keep still.
pub fn fly(edit season: Season, plan: Plan) {
  season.come_round()
  while season.morning.is_flying() {
    _ = season.tick_player(plan.controls(season.morning.swoop.flight()))
  }
}

// Lets the neighbors shuffle until one of the richest footholds is free.
fn await_a_rich_gap(edit season: Season) -> Foothold {
  richest = footholds.sorted_by(at => -season.morning.lick.meal(at, 9).grams())
  loop {
    if richest[..3].first_where(at => season.morning.flock.is_free(at)) is some(gap) { return gap }
    season.tick_flock()
  }
}

// Lands on rich clay until she has that much, and splashes from then on.
pub fn eat_at_least(edit season: Season, grams: Int, swoops: Int = 7) {
  for _ in 0..swoops {
    plan: Plan = if season.morning.grams() < grams {
      :settle(await_a_rich_gap(edit season))
    } else {
      :splash
    }

    fly(edit season, plan)
  }
}

test "a morning has its seven swoops even once her need is met, and no night comes sooner" {
  var season = Season(usual_seams, 1)
  expect season.morning.lick == uneaten
  eat_at_least(edit season, 40, swoops: 6)
  season.pass_night(2)
  expect season.morning.grams() >= 40 and season.morning_number() == 1 and season.fate() is none
}

test "after a crash on the last swoop, the next morning opens calm, with 38 perched" {
  seam = Foothold { ledge: 5, step: 2 }
  var season = Season(usual_seams, 1)
  for _ in 0..2 { fly(edit season, :barge(seam)) }
  eat_at_least(edit season, 40, swoops: 4)
  fly(edit season, :crash)
  expect season.morning.is_wary(0) and season.morning.lick.bites_left(seam) == 6

  for _ in 0..2 { season.pass_night(2) }
  expect (season.morning_number(), season.need(), season.morning.grams()) == (2, 80, 0)
  expect not footholds.any(at => season.morning.is_wary(at.ledge))
  expect season.morning.flock.perched_count() == 38 and season.morning.lick.bites_left(seam) == 10
}

test "a pilot who waits for her gaps can win a season, and there's no sixth morning" {
  set_time_limit(120s)
  var season = Season(usual_seams, 1), needs = List<Int>()
  while season.fate() is none {
    needs.push(season.need())
    eat_at_least(edit season, season.need())
    season.pass_night(needs.size)
  }

  expect needs == [40, 80, 120, 140, 160] and season.fate() == :won
  expect season.morning_number() == 5
}

test "a season isn't taken up again with a past that doesn't account for its clay" {
  var season = Season(usual_seams, 1)
  eat_at_least(edit season, 40)
  season.pass_night(2)
  expect Season.resume(season.past, season.morning) is not none
  expect Season.resume([], season.morning) is none
  expect Season.resume(season.past, Morning(1, uneaten)) is none
}

// Finds a landing that pays just that much, and upsets nobody. Like an old save's, it has no taste.
fn landing_worth(grams: Int, edit lick: Lick) -> Landing {
  if grams == 0 { return Landing { outcome: :splashed } }
  for (outcome, speed) in [(Outcome.perfect, 20), (Outcome.gentle, 30), (Outcome.firm, 50)] {
    foothold =
      footholds.first_where(at => lick.meal(at, outcome.bites).grams() == grams) else continue
    return Landing { outcome, foothold, contact: Contact { speed, angle: 11 } }.fed(
      edit lick,
      [],
      may_lean: false,
    )
  }

  panic("no foothold pays that")
}

// A season at the end of the last of these mornings, each of which lists the grams of its meals.
pub fn season_of(mornings: [List<Int>]) -> Season {
  var lick = uneaten, past = List<List<Landing>>()
  for meals in mornings {
    lick = lick.after_a_night()
    past.push(List.filled_by(7, swoop => landing_worth(meals.get(swoop) else 0, edit lick)))
  }

  today = past.pop() else panic("a season has a morning")
  ended = today.map(landing => (Swoop(Flight { position: Vector {}, speed: 2.0 }), landing))
  Season.resume(past, Morning.resume(1, lick, ended, none)) else panic("it's impossible")
}

fn summed_up(season: Season) -> Text {
  "{season.scores().map(n => "{n}").join(" ")} {season.fate()?.name else "open"} {season.grams()}"
}

test "a gram short loses the season, whatever the surplus before, and just enough wins it" {
  expect summed_up(season_of([[36, 4], [48, 18, 9, 4]])) == "40 79 lost 119"
  expect summed_up(season_of([[48, 48, 48, 48, 8], [48, 18, 9, 4]])) == "200 79 lost 279"

  enough: List<List<Int>> = [
    [36, 4],
    [48, 24, 8],
    [24, 24, 24, 24, 24],
    [48, 48, 36, 8],
    [48, 48, 24, 24, 16],
  ]
  expect summed_up(season_of(enough[..4])) == "40 80 120 140 open 380"
  expect summed_up(season_of(enough)) == "40 80 120 140 160 won 540"
}

// She has one swoop left, and has already eaten enough.
pub fn about_to_win() -> Season {
  var season = season_of([[36, 4], [48, 24, 8], [24, 24, 24, 24, 24], [48, 48, 36, 8]])
  season.pass_night(1)
  eat_at_least(edit season, 160, swoops: 6)
  season
}
