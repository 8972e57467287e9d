// What the player hears.
import ./preferences
import ./rules/landing { Landing }

// A page test can't hear the browser's audio, so it listens here.
pub port Speakers {
  // A browser allows sound only after a click or a key press, so call this from one.
  wake()

  // This also silences whatever is already playing.
  set_muted(is_muted: Bool)

  // The wind rises and falls with her speed, which is in meters a second.
  blow(speed: F64)
  play(landing: Landing)
}

task follow_mute {
  restart on preferences.has_sound

  Speakers.set_muted(not preferences.has_sound)
}
