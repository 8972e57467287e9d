import ../support/pilot { fly }
import ../support/setups { eat_at_least, season_of, uneaten, usual_seams }
import ./bank { footholds }

test "a morning has its seven swoops even once her need is met, and no night comes sooner" {
  var season = Season(usual_seams, 1)
  expect season.morning.lick == uneaten
  eat_at_least(edit season, 40, swoops: 6)
  season.pass_night(2)
  expect season.morning.grams() >= 40 and season.morning_number() == 1 and season.fate() is none
}

test "after a crash on the last swoop, the next morning opens calm, with 38 perched" {
  seam = Foothold { ledge: 5, step: 2 }
  var season = Season(usual_seams, 1)
  for _ in 0..2 { fly(edit season, :barge(seam)) }
  eat_at_least(edit season, 40, swoops: 4)
  fly(edit season, :crash)
  expect season.morning.is_wary(0) and season.morning.lick.bites_left(seam) == 6

  for _ in 0..2 { season.pass_night(2) }
  expect (season.morning_number(), season.need(), season.morning.grams()) == (2, 80, 0)
  expect not footholds.any(at => season.morning.is_wary(at.ledge))
  expect season.morning.flock.perched_count() == 38 and season.morning.lick.bites_left(seam) == 10
}

test "a pilot who waits for her gaps can win a season, and there's no sixth morning" {
  set_time_limit(120s)
  var season = Season(usual_seams, 1), needs = List<Int>()
  while season.fate() is none {
    needs.push(season.need())
    eat_at_least(edit season, season.need())
    season.pass_night(needs.size)
  }

  expect needs == [40, 80, 120, 140, 160] and season.fate() == :won
  expect season.morning_number() == 5
}

test "a season isn't taken up again with a past that doesn't account for its clay" {
  var season = Season(usual_seams, 1)
  eat_at_least(edit season, 40)
  season.pass_night(2)
  expect Season.resume(season.past, season.morning) is not none
  expect Season.resume([], season.morning) is none
  expect Season.resume(season.past, Morning(1, uneaten)) is none
}

fn summed_up(season: Season) -> Text {
  "{season.scores().map(n => "{n}").join(" ")} {season.fate()?.name else "open"} {season.grams()}"
}

test "a gram short loses the season, whatever the surplus before, and just enough wins it" {
  expect summed_up(season_of([[36, 4], [48, 18, 9, 4]])) == "40 79 lost 119"
  expect summed_up(season_of([[48, 48, 48, 48, 8], [48, 18, 9, 4]])) == "200 79 lost 279"

  enough: List<List<Int>> = [
    [36, 4],
    [48, 24, 8],
    [24, 24, 24, 24, 24],
    [48, 48, 36, 8],
    [48, 48, 24, 24, 16],
  ]
  expect summed_up(season_of(enough[..4])) == "40 80 120 140 open 380"
  expect summed_up(season_of(enough)) == "40 80 120 140 160 won 540"
}
