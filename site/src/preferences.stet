// The player's choices, which last from one visit to the next.
import json { Json }
import page { Storage }
import storage

data Preferences { shows_guide: Bool = true, has_sound: Bool = true }
Preferences is Json

const storage_key = "preferences"

live saved = storage.slot(storage_key, Preferences {})

// What storage held when this tab last tried to save.
var last_stored = Preferences {}

pub live shows_guide = @saved.value.shows_guide
pub live has_sound = @saved.value.has_sound

pub fn toggle_guide() {
  save(Preferences { ..@saved.value, shows_guide: not @shows_guide })
}

pub fn toggle_sound() {
  save(Preferences { ..@saved.value, has_sound: not @has_sound })
}

pub fn retry_save() {
  if @saved.has_failed { save(@saved.value) }
}

// A slot whose save has failed no longer follows other tabs. So this reads storage itself, and
// replaces just the settings that have been changed here.
fn save(chosen: Preferences) {
  before = if @saved.has_failed { @last_stored } else { @saved.value }
  stored = json.try_decode<Preferences>(Storage.get(:local, storage_key) else "")
    else Preferences {}
  @saved.set(Preferences {
    shows_guide: merged(before.shows_guide, chosen.shows_guide, stored.shows_guide),
    has_sound: merged(before.has_sound, chosen.has_sound, stored.has_sound),
  })

  @last_stored = stored
}

fn merged(before: Bool, chosen: Bool, stored: Bool) -> Bool {
  if chosen == before { stored } else { chosen }
}
