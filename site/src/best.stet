// The most clay that's been eaten in a morning and in a season, in this browser.
import json { Json }
import ./profile
import ./rules/season { Season }

pub data Best { grams: Int = 0, season_grams: Int = 0 }
pub Best is Json

pub live grams = profile.best_scores.grams
pub live season_grams = profile.best_scores.season_grams

// Whether the latest morning, and the season if it ended one, beat all of those before.
pub var is_fresh = false
pub var is_season_fresh = false

pub fn Best.raised_to(self, other: Best) -> Best {
  Best { grams: max(@grams, other.grams), season_grams: max(@season_grams, other.season_grams) }
}

// This is for the end of each morning. The total counts once the season is over, won or lost.
pub fn record(season: Season) {
  eaten = season.morning.grams()
  total = if season.fate() is none { 0 } else { season.grams() }
  before = profile.newest_best()
  @is_fresh = eaten > before.grams
  @is_season_fresh = total > before.season_grams
  after = before.raised_to(Best { grams: eaten, season_grams: total })
  if after != profile.best_scores { profile.save_best(after) }
}
