// The keys that aren't for flying.
import widgets/shortcuts { Command }
import ./game
import ./preferences

pub type Action = pause | toggle_guide | toggle_sound

pub const all: List<Command<Action>> = [
  Command { id: Action.pause, label: "Pause", keys: "escape" },
  Command { id: Action.toggle_guide, label: "Ring and cues", keys: "g" },
  Command { id: Action.toggle_sound, label: "Sound", keys: "m" },
]

var listener = shortcuts.Listener()

pub fn press_key(event: KeyEvent) {
  action = @listener.press(event, all) else return
  match action {
    :pause => game.pause()
    :toggle_guide => preferences.toggle_guide()
    :toggle_sound => preferences.toggle_sound()
  }
}
