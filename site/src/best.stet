// The most clay that's been eaten in a morning and in a season, in this browser.
import json { Json }
import storage
import ./rules/season { Season }

data Best { grams: Int = 0, season_grams: Int = 0 }
Best is Json

live saved = storage.slot("best", Best {})

pub live grams = @saved.value.grams
pub live season_grams = @saved.value.season_grams

// Whether the latest morning, and the season if it ended one, beat all of those before.
pub var is_fresh = false
pub var is_season_fresh = false

// This is for the end of each morning. The total counts once the season is over, won or lost.
pub fn record(season: Season) {
  eaten = season.morning.grams()
  total = if season.fate() is none { 0 } else { season.grams() }
  @is_fresh = eaten > @grams
  @is_season_fresh = total > @season_grams
  if not @is_fresh and not @is_season_fresh { return }
  @saved.change(it => {
    it.grams = max(it.grams, eaten)
    it.season_grams = max(it.season_grams, total)
  })
}
