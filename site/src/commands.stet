// The keys that aren't for flying.
import browser
import page
import widgets/shortcuts { Command }
import ./controls
import ./game
import ./preferences

pub type Action = pause | toggle_guide | toggle_sound

pub const all: List<Command<Action>> = [
  Command { id: Action.pause, label: "Pause", keys: "escape" },
  Command { id: Action.toggle_guide, label: "Ring and cues", keys: "g" },
  Command { id: Action.toggle_sound, label: "Sound", keys: "m" },
]

var listener = shortcuts.Listener()

// A key doesn't leave a dialog, so the help has to call this too.
pub fn press_key(event: KeyEvent) {
  // A flying key never changes a setting, whatever it types.
  claim if controls.move_for(event.code) is not none {
    preferences.toggle_guide never called and preferences.toggle_sound never called
  }

  // Space may still be held for the flare when a button takes the focus.
  if event.code == "Space" and event.repeat { event.prevent_default() }

  if controls.move_for(event.code) is not none { return }
  action = action_for(event) else return
  if not event.repeat { run(action) }
}

fn action_for(event: KeyEvent) -> Action? { @listener.press(in_latin(event), all) }

// Another alphabet has no G or M, so its letters go by their places, such as "KeyG".
fn in_latin(event: KeyEvent) -> KeyEvent {
  place = event.code.strip_prefix("Key") else return event
  if is_other_alphabet(event.key) { KeyEvent { ..event, key: place.lower_ascii() } } else { event }
}

// Digits, punctuation and accents are Common or Inherited.
fn is_other_alphabet(typed: Str) -> Bool {
  RegExp(`[^\p{Script=Latin}\p{Script=Common}\p{Script=Inherited}]`, "u").test(typed)
}

// A tooltip keeps Escape from the page's handlers, so this hears it first, at the window.
pub fn listen_for_escape() {
  window.on_keydown(event => press_escape(event), capture: true)
}

fn press_escape(event: KeyboardEvent) {
  if event.key != "Escape" or game.phase == :review or page.exists("dialog.confirm") { return }
  event.prevent_default()
  event.stop_propagation()
  if not event.repeat { run(:pause) }
}

fn run(action: Action) {
  match action {
    :pause => if game.is_paused { game.resume() } else { game.pause() }
    :toggle_guide => preferences.toggle_guide()
    :toggle_sound => preferences.toggle_sound()
  }
}
