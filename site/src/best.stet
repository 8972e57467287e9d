// The most clay that's been eaten in a morning, in this browser.
import json { Json }
import storage

data Best { grams: Int = 0 }
Best is Json

live saved = storage.slot("best", Best {})

pub live grams = @saved.value.grams

// Whether the latest morning beat all of those before it.
pub var is_fresh = false

pub fn record(eaten: Int) {
  @is_fresh = eaten > @grams
  if @is_fresh { @saved.change(it => it.grams = max(it.grams, eaten)) }
}
