// The page seats the neighbors at random. A test that depends on where they sit says what it needs,
// and this finds a seed that gives it that. Its file has to say `with Seeds = ChosenSeeds {}`.
import ../rules/bank { Foothold, Ledge }
import ../rules/flock { Flock }
import ../rules/save { Save }
import ../seeds { Seeds }

const seeds_to_try = 3000

pub data ChosenSeeds {}

// It repeats the seed that was chosen last, so it doesn't matter how often the game draws one.
pub ChosenSeeds is Seeds {
  fn draw(self) -> Int {
    Seeds.draw.calls.filter_map(call => call.result).last() else 0
  }
}

type Seating = row(ledge: Ledge, marks: Text) | one_on_the_way

// The times are from the start of her swoop.
pub type Need { seating: Seating, from: Duration, to: Duration }

// A ledge's steps from the left, as # for held, a dot for free and ? for either. She lands within
// 11 s of setting out, if she has dived.
pub fn row(ledge: Ledge, marks: Str, from: Duration = 0s, to: Duration = 11s) -> Need {
  Need { seating: :row(ledge, marks), from, to }
}

// One of a first swoop's 38 neighbors has left, and another is flying in to replace her.
pub fn one_on_the_way(from: Duration, to: Duration) -> Need {
  Need { seating: :one_on_the_way, from, to }
}

pub fn ticks_in(time: Duration) -> Int { time.ms() * 60 / 1000 }

fn Need.is_met(self, flock: Flock, tick: Int) -> Bool {
  if not (ticks_in(@from) <= tick <= ticks_in(@to)) { return true }
  match @seating {
    :one_on_the_way => flock.perched_count() == 37 and flock.expected_count() == 38
    :row(ledge, marks) => {
      for step, mark in marks.bytes {
        if mark != '?' and flock.is_free(Foothold { ledge, step }) != (mark == '.') { return false }
      }

      true
    }
  }
}

// She disturbs nobody until she lands, so this holds however she's flown.
fn meets_all(save: Save, seed: Int, needs: [Need]) -> Bool {
  var season = save.restored(seed) else panic("the save is impossible")
  for tick in 0..=(needs.map(need => ticks_in(need.to)).max() else 0) {
    if not needs.all(need => need.is_met(season.morning.flock, tick)) { return false }
    season.tick_flock()
  }

  true
}

// The next page to open with this save seats the neighbors as they're needed.
pub fn choose_seating(save: Save, needs: [Need]) {
  for seed in 0..seeds_to_try {
    if meets_all(save, seed, needs) { return Seeds.draw.answer_next(seed) }
  }

  panic("no seed seats the neighbors as this test needs")
}
