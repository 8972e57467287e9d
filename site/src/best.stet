// The most clay that's been eaten in a morning and in a season, in this browser.
import json { Json }
import page { Storage }
import storage
import ./rules/season { Season }

data Best { grams: Int = 0, season_grams: Int = 0 }
Best is Json

const storage_key = "best"

live saved = storage.slot(storage_key, Best {})

pub live grams = @saved.value.grams
pub live season_grams = @saved.value.season_grams

// Whether the latest morning, and the season if it ended one, beat all of those before.
pub var is_fresh = false
pub var is_season_fresh = false

fn Best.raised_to(self, other: Best) -> Best {
  Best { grams: max(@grams, other.grams), season_grams: max(@season_grams, other.season_grams) }
}

// A slot whose save has failed no longer follows other tabs, so this looks at storage as well.
fn newest() -> Best {
  stored = json.try_decode<Best>(Storage.get(:local, storage_key) else "") else Best {}
  @saved.value.raised_to(stored)
}

// This is for the end of each morning. The total counts once the season is over, won or lost.
pub fn record(season: Season) {
  eaten = season.morning.grams()
  total = if season.fate() is none { 0 } else { season.grams() }
  before = newest()
  @is_fresh = eaten > before.grams
  @is_season_fresh = total > before.season_grams
  after = before.raised_to(Best { grams: eaten, season_grams: total })
  if after != @saved.value { @saved.set(after) }
}

pub fn retry_save() {
  if @saved.has_failed { @saved.set(newest()) }
}
