// The banks, seasons and saves that tests start from.
import ../rules/bank { Foothold, footholds }
import ../rules/flight { Controls, Flight }
import ../rules/judging { Contact }
import ../rules/landing { Landing, Outcome }
import ../rules/lick { Lick, Seam }
import ../rules/morning { Morning }
import ../rules/save { Move }
import ../rules/season { Season }
import ../rules/swoop { Swoop }
import ../rules/vector { Vector }
import ./pilot { Plan, fly }

// The first ledge is red, ochre, white, ochre, red, red and red.
pub const usual_seams: [Seam; 8] = [2, 3, 4, 5, 1, 2, 3, 4]
pub const uneaten = Lick(usual_seams)

// The flights that swoops begin with. These are gathered by playing, so that they follow any change
// to how she sets out.
pub fn real_starts() -> List<Flight> {
  var starts = List<Flight>()
  for seed in 0..12 {
    var season = Season(usual_seams, seed)
    while not season.morning.is_over() {
      fly(edit season, :splash)
      start = season.morning.swoop.path[0]
      if not starts.has(start) { starts.push(start) }
    }
  }

  starts
}

// Lets the neighbors shuffle until one of the richest footholds is free.
fn await_a_rich_gap(edit season: Season) -> Foothold {
  richest = footholds.sorted_by(at => -season.morning.lick.meal(at, 9).grams())
  loop {
    if richest[..3].first_where(at => season.morning.flock.is_free(at)) is some(gap) { return gap }
    season.tick_flock()
  }
}

// Lands on rich clay until she has that much, and splashes from then on.
pub fn eat_at_least(edit season: Season, grams: Int, swoops: Int = 7) {
  for _ in 0..swoops {
    plan: Plan = if season.morning.grams() < grams {
      :settle(await_a_rich_gap(edit season))
    } else {
      :splash
    }

    fly(edit season, plan)
  }
}

// Finds a landing that pays just that much, and upsets nobody. Like an old save's, it has no taste.
fn landing_worth(grams: Int, edit lick: Lick) -> Landing {
  if grams == 0 { return Landing { outcome: :splashed } }
  for (outcome, speed) in [(Outcome.perfect, 20), (Outcome.gentle, 30), (Outcome.firm, 50)] {
    foothold =
      footholds.first_where(at => lick.meal(at, outcome.bites).grams() == grams) else continue
    return Landing { outcome, foothold, contact: Contact { speed, angle: 11 } }.fed(
      edit lick,
      [],
      may_lean: false,
    )
  }

  panic("no foothold pays that")
}

// A season at the end of the last of these mornings, each of which lists the grams of its meals.
pub fn season_of(mornings: [List<Int>]) -> Season {
  var lick = uneaten, past = List<List<Landing>>()
  for meals in mornings {
    lick = lick.after_a_night()
    past.push(List.filled_by(7, swoop => landing_worth(meals.get(swoop) else 0, edit lick)))
  }

  today = past.pop() else panic("a season has a morning")
  ended = today.map(landing => (Swoop(Flight { position: Vector {}, speed: 2.0 }), landing))
  Season.resume(past, Morning.resume(1, lick, ended, none)) else panic("it's impossible")
}

// She has one swoop left, and has already eaten enough.
pub fn about_to_win() -> Season {
  var season = season_of([[36, 4], [48, 24, 8], [24, 24, 24, 24, 24], [48, 48, 36, 8]])
  season.pass_night(1)
  eat_at_least(edit season, 160, swoops: 6)
  season
}

// She's on the second swoop of the second morning, after a barge.
pub fn after_a_barge() -> Season {
  var season = season_of([[36, 4]])
  season.pass_night(1)
  fly(edit season, :barge(Foothold { ledge: 5, step: 2 }))
  season.come_round()
  season
}

pub fn moves_of(runs: [(Move, Int)]) -> List<Move> {
  runs.flat_map(((move, ticks)) => List.filled(ticks, move))
}

// The game wrote this before she could lean, after a perfect landing beside the first ledge's white
// clay.
pub fn save_from_before_tastes() -> Text {
  moves = moves_of([(4, 120), (0, 90), (3, 142), (5, 195)]).map(move => "{move}").join(",")
  `{"lick":{"veins":[{"seam":2,"left":0,"middle":12,"right":12},`
    + `{"seam":3,"left":12,"middle":12,"right":12},{"seam":4,"left":12,"middle":12,"right":12},`
    + `{"seam":5,"left":12,"middle":12,"right":12},{"seam":1,"left":12,"middle":12,"right":12},`
    + `{"seam":2,"left":12,"middle":12,"right":12},{"seam":3,"left":12,"middle":12,"right":12},`
    + `{"seam":4,"left":12,"middle":12,"right":12}]},"past":[],"swoops":[{"side":"right","moves":[`
    + moves
    + `],"landing":{"outcome":"perfect","contact":{"speed":20,"angle":11},`
    + `"foothold":{"ledge":0,"step":1},"bumped":0,"flown":0,"was_wary":false,`
    + `"meal":{"clay":"ochre","clay_bites":12,"earth_bites":0}}}],"side":"right"}`
}
