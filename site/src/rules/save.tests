import ../support/pilot { Plan, fly }
import ../support/setups {
  after_a_barge, after_barges, digits_of, eat_at_least, save_from_before_tastes, uneaten,
  usual_seams,
}
import ./bank { Foothold }
import ./flock { Flock }
import ./judging { Contact }
import ./landing { Taste, land }
import ./lick { Seam }

fn read(text: Str) -> Season? { (try json.try_decode<Save>(text)).restored(77) }
fn reloaded(season: Season) -> Season { read(json.encode(Save(season))) else panic("it's refused") }

const seam = Foothold { ledge: 5, step: 2 }

test "a reload in flight keeps the barge before it, and starts the same swoop again" {
  var season = after_a_barge()
  for _ in 0..100 { _ = season.tick_player(Controls {}) }
  again = reloaded(season)
  morning = again.morning
  expect (again.morning_number(), morning.swoop_number(), morning.grams()) == (2, 2, 16)
  expect morning.swoop.path == season.morning.swoop.path[..1]
  expect morning.lick == season.morning.lick and morning.lick.bites_left(seam) == 8
  expect morning.is_wary(5) and not morning.is_wary(4)
}

test "reloads on either side of a night leave it restoring 4 bites just once" {
  var season = reloaded(reloaded(after_barges(7, seam)))
  expect season.morning.is_over() and season.morning.lick.bites_left(seam) == 0
  season.pass_night(2)
  expect reloaded(reloaded(season)).morning.lick.bites_left(seam) == 4
}

test "whatever she does, a reload after each swoop keeps the clay, the landings and the paths" (
  seams: [Seam; 8],
  seed: u8,
  plans: [Plan; 7],
) {
  set_time_limit(120s)
  var season = Season(seams, seed)
  for plan in plans {
    fly(edit season, plan)
    again = reloaded(season)
    expect again.morning.visits == season.morning.visits
    expect again.morning.lick == season.morning.lick
    season = again
  }
}

test "a save that's cut short, or has 13 bites on a foothold, can't be read" {
  text = json.encode(Save(after_a_barge()))
  expect read(text) is not none
  for size in 0..text.size by 7 { expect read(text.first_bytes(size)) is none }
  for (from, to) in [
    (`"left":12`, `"left":13`),
    (`"left":12`, `"left":-1`),
    (`"seam":1`, `"seam":0`),
    (`"veins":[`, `"veins":[{"seam":1,"left":12,"middle":12,"right":12},`),
  ] {
    expect read(text.replace(from, to)) is none
  }
}

fn is_refused(true_save: Save, forge: fn(edit Save)) -> Bool {
  var forged = copy true_save
  forge(edit forged)
  forged.restored(1) is none
}

test "a save whose parts don't agree is impossible" {
  save = Save(after_a_barge())
  expect not is_refused(save, _ => {})
  expect is_refused(save, it => it.lick.veins[5].middle = 9)
  expect is_refused(save, it => it.lick.veins[7].left = 11)
  expect is_refused(save, it => it.lick.veins[5].seam = 4)
  expect is_refused(save, it => it.past[0].truncate(6))
  expect is_refused(save, it => it.past[0][1] = Landing { outcome: :splashed })
  expect is_refused(save, it => it.past[0][1].meal.earth_bites = 12)
  expect is_refused(save, it => it.past[0][0].contact = none)
  expect is_refused(save, it => it.swoops[0].landing.bumped = 7)
  expect is_refused(save, it => it.swoops[0].landing.was_wary = true)
  expect is_refused(save, it => it.swoops[0].steering.truncate(50))
  expect is_refused(save, it => it.swoops[0].steering.push(0))
  expect is_refused(save, it => it.swoops = List.filled(8, save.swoops[0]))
}

// Refusing a true save would cost the player a season.
test "every landing on every possible ledge is one that a save may hold" {
  for pattern in 0..128 {
    var seated = Flock()
    for step in 0..7 {
      if (pattern >> step) & 1 == 1 { seated.settle(step + 1, Foothold { ledge: 0, step }) }
    }

    // The eighth step is bare clay.
    for step in 0..8 {
      for speed in [22, 23, 35, 36, 70, 71] {
        var flock = copy seated, lick = uneaten
        hit = Foothold { ledge: 0, step: 0 }.along(step)
        expect is_possible(land(edit flock, edit lick, [], Contact { speed, angle: 11 }, hit))
      }
    }
  }
}

test "a season can be won with a reload after every swoop and every night" {
  set_time_limit(120s)
  var season = Season(usual_seams, 1)
  while season.fate() is none {
    eat_at_least(edit season, season.need(), swoops: 1)
    season = reloaded(season)
    season.pass_night(3)
    season = reloaded(season)
  }

  expect season.fate() == :won
}

// That season, after a perfect landing on the other side of the white clay.
pub fn after_a_first_taste() -> Season {
  var season = read(save_from_before_tastes()) else panic("it's refused")
  while not season.morning.flock.is_free(Foothold { ledge: 0, step: 3 }) { season.tick_flock() }
  for digit in digits_of([(4, 120), (0, 78), (3, 140), (5, 191)]) {
    _ = season.tick_player(controls_of(digit))
  }

  season
}

test "a season from before she could lean goes on, and its swoops keep their grams" {
  earlier = read(save_from_before_tastes()) else panic("it's refused")
  expect (earlier.morning.swoop_number(), earlier.grams()) == (2, 24)

  var season = reloaded(after_a_first_taste())
  expect season.morning.landings().map(landing => landing.grams()) == [24, 32]
  expect season.morning.lick.bites_left(Foothold { ledge: 0, step: 2 }) == 10

  for _ in 0..5 { fly(edit season, :splash) }
  season.pass_night(1)
  expect reloaded(season).scores() == [56, 0]
}

test "a save is impossible if a taste wasn't her due, or didn't come out of the bank" {
  save = Save(after_a_first_taste())
  white = Foothold { ledge: 0, step: 2 }
  expect not is_refused(save, _ => {})
  expect is_refused(save, it => it.lick.veins[0].middle = 12)
  expect is_refused(save, it => it.swoops[1].landing.taste = none)
  expect is_refused(save, it => it.swoops[0].landing.taste = Taste { from: white, bites: 2 })
  expect is_refused(save, it => {
    it.swoops[1].landing.taste = Taste { from: white, bites: 1 }
    it.lick.veins[0].middle = 11
  })

  expect is_refused(Save(after_a_barge()), it => {
    it.swoops[0].landing.taste = Taste { from: seam, bites: 2 }
    it.lick.veins[5].middle = 6
  })
}
