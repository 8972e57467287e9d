// The banks, seasons and saves that tests start from.
import ../rules/bank { Foothold, footholds }
import ../rules/feeding { eat_meal }
import ../rules/flight { Controls, Flight }
import ../rules/judging { Contact }
import ../rules/landing { Landing, Outcome }
import ../rules/lick { Lick, Seam }
import ../rules/morning { Morning }
import ../rules/save { Digit }
import ../rules/season { Season }
import ../rules/swoop { Swoop }
import ../rules/vector { Vector }
import ./pilot { Plan, fly }

// The first ledge is red, ochre, white, ochre, red, red and red.
pub const usual_seams: [Seam; 8] = [2, 3, 4, 5, 1, 2, 3, 4]
pub const uneaten = Lick(usual_seams)

// This is an hour, in ticks.
const longest_wait = 60 * 60 * 60

// The flights that swoops begin with. These are gathered by playing, so that they follow any change
// to how she sets out.
pub fn real_starts() -> List<Flight> {
  var starts = List<Flight>()
  for seed in 0..12 {
    var season = Season(usual_seams, seed)
    while not season.morning.is_over() {
      fly(edit season, :splash)
      start = season.morning.swoop.path[0]
      if not starts.has(start) { starts.push(start) }
    }
  }

  starts
}

// Lets the neighbors shuffle until one of these footholds is free, or else held.
fn await_any(edit season: Season, wanted: [Foothold], is_free: Bool) -> ignorable Foothold {
  for _ in 0..longest_wait {
    flock = season.morning.flock
    if wanted.first_where(at => flock.is_free(at) == is_free) is some(found) { return found }
    season.tick_flock()
  }

  panic("the neighbors never left the foothold as this setup needs it")
}

fn await_a_rich_gap(edit season: Season) -> Foothold {
  richest = footholds.sorted_by(at => -season.morning.lick.meal(at, 9).grams())
  await_any(edit season, richest[..3], is_free: true)
}

// Lands on rich clay until she has that much, and splashes from then on.
pub fn eat_at_least(edit season: Season, grams: Int, swoops: Int = 7) {
  for _ in 0..swoops {
    plan: Plan = if season.morning.grams() < grams {
      :settle(await_a_rich_gap(edit season))
    } else {
      :splash
    }

    fly(edit season, plan)
  }
}

// Finds a landing that pays just that much, and upsets nobody. Like an old save's, it has no taste.
fn landing_worth(grams: Int, edit lick: Lick) -> Landing {
  if grams == 0 { return Landing { outcome: :splashed } }
  for (outcome, speed) in [(Outcome.perfect, 20), (Outcome.gentle, 30), (Outcome.firm, 50)] {
    foothold =
      footholds.first_where(at => lick.meal(at, outcome.bites).grams() == grams) else continue
    contact = Contact { speed, angle: 11 }
    return eat_meal(edit lick, [], Landing { outcome, foothold, contact })
  }

  panic("no foothold pays that")
}

// A season at the end of the last of these mornings, each of which lists the grams of its meals.
pub fn season_of(mornings: [List<Int>]) -> Season {
  var lick = uneaten, past = List<List<Landing>>()
  for meals in mornings {
    lick = lick.after_a_night()
    past.push(List.filled_by(7, swoop => landing_worth(meals.get(swoop) else 0, edit lick)))
  }

  today = past.pop() else panic("a season has a morning")
  ended = today.map(landing => (Swoop(Flight { position: Vector {}, speed: 2.0 }), landing))
  Season.resume(past, Morning.resume(1, lick, ended, none)) else panic("it's impossible")
}

// She has one swoop left, and has already eaten 180 g, by five gentle landings on white clay.
pub fn about_to_win() -> Season {
  var season = season_of([[36, 4], [48, 24, 8], [24, 24, 24, 24, 24], [24, 24, 24, 24, 18, 18, 8]])
  season.pass_night(1)
  for ledge in 3..8 {
    gap = await_any(edit season, [Foothold { ledge, step: usual_seams[ledge] }], is_free: true)
    expect fly(edit season, :settle(gap)).grams() == 36
  }

  fly(edit season, :splash)
  season
}

// Her first barge bumps a neighbor, so the ledge is wary for the rest.
fn barge_in(edit season: Season, at: Foothold, times: Int) {
  await_any(edit season, [at], is_free: false)
  for _ in 0..times { expect fly(edit season, :barge(at)).foothold == at }
  expect season.morning.is_wary(at.ledge)
}

pub fn after_barges(times: Int, at: Foothold) -> Season {
  var season = Season(usual_seams, 1)
  barge_in(edit season, at, times)
  season
}

// She's on the second swoop of the second morning, after a barge for 16 g.
pub fn after_a_barge() -> Season {
  var season = season_of([[36, 4]])
  season.pass_night(1)
  barge_in(edit season, Foothold { ledge: 5, step: 2 }, 1)
  season.come_round()
  season
}

pub fn digits_of(runs: [(Digit, Int)]) -> List<Digit> {
  runs.flat_map(((digit, ticks)) => List.filled(ticks, digit))
}

// The game wrote this before she could lean, after a perfect landing beside the first ledge's white
// clay.
pub fn save_from_before_tastes() -> Text {
  digits = digits_of([(4, 120), (0, 90), (3, 142), (5, 195)]).map(digit => "{digit}").join(",")
  `{"lick":{"veins":[{"seam":2,"left":0,"middle":12,"right":12},`
    + `{"seam":3,"left":12,"middle":12,"right":12},{"seam":4,"left":12,"middle":12,"right":12},`
    + `{"seam":5,"left":12,"middle":12,"right":12},{"seam":1,"left":12,"middle":12,"right":12},`
    + `{"seam":2,"left":12,"middle":12,"right":12},{"seam":3,"left":12,"middle":12,"right":12},`
    + `{"seam":4,"left":12,"middle":12,"right":12}]},"past":[],"swoops":[{"side":"right","moves":[`
    + digits
    + `],"landing":{"outcome":"perfect","contact":{"speed":20,"angle":11},`
    + `"foothold":{"ledge":0,"step":1},"bumped":0,"flown":0,"was_wary":false,`
    + `"meal":{"clay":"ochre","clay_bites":12,"earth_bites":0}}}],"side":"right"}`
}
