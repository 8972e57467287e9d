// The player's choices, which last from one visit to the next.
import json { Json }
import ./profile

pub data Preferences { shows_guide: Bool = true, has_sound: Bool = true }
pub Preferences is Json

pub live shows_guide = profile.settings.shows_guide
pub live has_sound = profile.settings.has_sound

pub fn toggle_guide() {
  profile.save_settings(Preferences { ..profile.settings, shows_guide: not @shows_guide })
}

pub fn toggle_sound() {
  profile.save_settings(Preferences { ..profile.settings, has_sound: not @has_sound })
}

// Takes on each setting that changed between `before` and `after`, and keeps the rest.
pub fn Preferences.with_changes(take self, before: Preferences, after: Preferences) -> Preferences {
  if after.shows_guide != before.shows_guide { @shows_guide = after.shows_guide }
  if after.has_sound != before.has_sound { @has_sound = after.has_sound }
  self
}
