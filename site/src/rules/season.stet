// A whole game: five mornings at one lick, each of which asks more of her than the last.
import ./bank { Foothold, Ledge, ledge_count }
import ./feeding { bites_taken, eat_meal, eat_meal_and_taste }
import ./flight { Controls }
import ./landing { Landing, grams_of, most_grams_a_landing }
import ./lick { Lick, Seam }
import ./morning { Morning, swoops_a_morning }

must only panic explicitly

pub const mornings_a_season = 5

// The grams that she needs on a morning, counting from 1.
pub table need_on(number: Int) -> Int {
  1    => 40
  2    => 80
  3    => 120
  4    => 140
  else => 160
}

pub type Fate = won | lost

// `past` has the landings of each morning before this one.
pub type Season { pub readonly past: List<List<Landing>> = [], pub readonly morning: Morning }
  // She only ever gets to a morning by seven swoops on each earlier one, which met its need.
  claim @past.size < 5
  claim every i in 0..@past.size { @past[i].size == 7 and grams_of(@past[i]) >= need_on(i + 1) }
  // Clay is never made or lost.
  claim every at: Foothold {
    @morning.lick.own_clay(at) == :red
      or @morning.lick.bites_left(at)
        == bites_at_dawn(@past, at) - bites_eaten(@morning.landings(), at)
  }

spec fn bites_eaten(landings: [Landing], at: Foothold) -> Int {
  landings.sum(landing => bites_taken(landing, at))
}

// A foothold starts with 12 bites, loses those that she takes, and regains 4 a night, up to 12.
spec fn bites_at_dawn(past: [List<Landing>], at: Foothold) -> Int {
  yesterday = past.last() else return 12
  min(bites_at_dawn(past[..past.size - 1], at) - bites_eaten(yesterday, at) + 4, 12)
}

pub fn Season.new(seams: [Seam; ledge_count], seed: Int) -> Season {
  claim result.past.is_empty() and has_just_opened(result.morning)
  claim result.morning.lick == Lick(seams)

  Season { morning: Morning(seed, Lick(seams)) }
}

// Takes a season up again, unless its mornings couldn't have led to this one, with this clay.
pub fn Season.resume(past: List<List<Landing>>, morning: Morning) -> Season? {
  claim if result is some(season) { season.past == past and identical(season.morning, morning) }

  if past.size >= mornings_a_season { return none }
  var lick = Lick(morning.lick.veins.map(vein => vein.seam))
  for index, landings in past {
    if landings.size != swoops_a_morning or grams_of(landings) < need_on(index + 1) { return none }
    lick = (try left_by(landings, lick)).after_a_night()
  }

  if left_by(morning.landings(), lick) != morning.lick { return none }
  Season { past, morning }
}

// The clay that a morning's landings leave, unless one of them has a meal that wasn't its due.
fn left_by(landings: [Landing], take at_dawn: Lick) -> Lick? {
  claim if result is some(left) {
    every at: Foothold {
      left.own_clay(at) == at_dawn.own_clay(at)
        and left.bites_left(at) == at_dawn.bites_left(at) - bites_eaten(landings, at)
    }
  }

  var lick = at_dawn
  for index, landing in landings {
    // A landing that was saved before she could lean has no taste, and keeps the grams that it
    // earned.
    due = if landing.taste is none {
      eat_meal(edit lick, landings[..index], landing)
    } else {
      eat_meal_and_taste(edit lick, landings[..index], landing)
    }

    if due != landing { return none }
  }

  lick
}

spec fn has_just_opened(morning: Morning) -> Bool {
  morning.visits.is_empty()
    and morning.is_flying()
    and morning.flock.perched_count() == 38
    and (every ledge: Ledge { not morning.is_wary(ledge) })
}

pub fn Season.morning_number(self) -> Int { @past.size + 1 }
pub fn Season.need(self) -> Int { need_on(@morning_number()) }

// The grams of each morning so far, including this one.
pub fn Season.scores(self) -> List<Int> {
  @past.map(landings => grams_of(landings)) + [@morning.grams()]
}

pub fn Season.grams(self) -> Int {
  proof sum_bounds(@past, landings => grams_of(landings), 0, most_grams_a_landing * 7)
  @past.sum(landings => grams_of(landings)) + @morning.grams()
}

// This is none until the season is over.
pub fn Season.fate(self) -> Fate? {
  spec is_fed = @morning.grams() >= [40, 80, 120, 140, 160][@past.size]
  claim (result == :lost) == (@morning.visits.size == 7 and not is_fed)
  claim (result == :won) == (@morning.visits.size == 7 and is_fed and @past.size == 4)

  if not @morning.is_over() { return none }
  if @morning.grams() < @need() { return :lost }
  if @morning_number() == mornings_a_season { :won } else { none }
}

// It's unfinished, and at least one of its swoops has ended.
pub fn Season.is_under_way(self) -> Bool {
  claim result
    == (@fate() is none and @past.sum(landings => landings.size) + @morning.visits.size > 0)

  @fate() is none and not (@past.is_empty() and @morning.visits.is_empty())
}

pub fn Season.tick_flock(edit self) { @morning.tick_flock() }

pub fn Season.tick_player(edit self, controls: Controls) -> Landing? {
  @morning.tick_player(controls)
}

pub fn Season.come_round(edit self) { @morning.come_round() }

// Goes on to the next morning, unless this one has swoops left or the season is over.
pub fn Season.pass_night(edit self, seed: Int) {
  claim if old @morning.visits.size == 7 and old @fate() is none {
    @past == old @past + [old @morning.landings()]
      and @morning.lick == old @morning.lick.after_a_night()
      and has_just_opened(@morning)
  } else {
    identical(self, old self)
  }

  if not @morning.is_over() or @fate() is not none { return }
  @past.push(@morning.landings())
  @morning = Morning(seed, @morning.lick.after_a_night())
}
