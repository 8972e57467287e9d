// The player's choices, which last from one visit to the next.
import json { Json }
import storage

data Preferences { shows_guide: Bool = true, has_sound: Bool = true }
Preferences is Json

live saved = storage.slot("preferences", Preferences {})

pub live shows_guide = @saved.value.shows_guide
pub live has_sound = @saved.value.has_sound

pub fn toggle_guide() { @saved.change(it => it.shows_guide = not it.shows_guide) }
pub fn toggle_sound() { @saved.change(it => it.has_sound = not it.has_sound) }
