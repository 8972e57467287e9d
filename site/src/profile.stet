// Keeps the best scores and the settings in storage, without undoing another tab's. The season is
// kept by progress.stet.
//
// A slot follows other tabs until a save of its own fails. From then on it holds this tab's value,
// while storage may move on without it. So each save reads storage itself, and merges with that.
import json { Json }
import page { Storage }
import storage
import ./best { Best }
import ./preferences { Preferences }

const best_key = "best"
const preferences_key = "preferences"

live best_slot = storage.slot(best_key, Best {})
live preferences_slot = storage.slot(preferences_key, Preferences {})

pub live best_scores = @best_slot.value
pub live settings = @preferences_slot.value

// What storage held when this tab last merged its settings with it.
var settings_merged_with = Preferences {}

// What storage holds at this moment, whatever the slot says.
fn stored<T: Json + Owned>(key: Str, take default: T) -> T {
  json.try_decode<T>(Storage.get(:local, key) else "") else default
}

// A best score never goes down, whichever tab set it.
pub fn newest_best() -> Best { @best_scores.raised_to(stored(best_key, Best {})) }
pub fn save_best(scores: Best) { @best_slot.set(scores.raised_to(newest_best())) }

// Only the settings that this tab has changed are saved over storage's. They're the ones where
// `chosen` differs from `base`, which is storage as this tab last took it in. That's the slot's
// value, unless the slot also holds changes that it failed to save.
pub fn save_settings(chosen: Preferences) {
  base = if @preferences_slot.has_failed { @settings_merged_with } else { @settings }
  in_storage = stored(preferences_key, Preferences {})
  @preferences_slot.set(in_storage.with_changes(base, chosen))
  @settings_merged_with = in_storage
}

// Tries again with whatever found storage full.
pub fn retry_saves() {
  if @best_slot.has_failed { save_best(@best_scores) }
  if @preferences_slot.has_failed { save_settings(@settings) }
}
