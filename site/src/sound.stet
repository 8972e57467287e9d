// What the player hears.
import ./preferences
import ./rules/landing { Landing }

// A page test can't hear the browser's audio, so it listens here.
pub port Speakers {
  // A browser allows sound only after a click or a key press, so call this from one.
  wake()

  // The wind rises and falls with her speed, which is in meters a second.
  blow(speed: F64)
  play(landing: Landing)
}

pub fn wake() { Speakers.wake() }

pub fn blow(speed: F64) {
  Speakers.blow(if preferences.has_sound { speed } else { 0.0 })
}

pub fn play(landing: Landing) {
  if preferences.has_sound { Speakers.play(landing) }
}
