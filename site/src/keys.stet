// What each key does on each screen.
import browser
import page
import widgets/shortcuts { Command }
import ./controls { Move }
import ./game
import ./preferences

pub type Key = left | right | down | up | space | escape | g | m

// The `question` is whether to give up a season. `landed` is the moment before the card shows.
type Screen = title | question | flight | landed | card | help | replay

// The browser acts on a key that's `ignored`, as when Space presses the button that has the focus.
// It doesn't act on any other.
type Effect = hold(Move) | toggle_pause | toggle_guide | toggle_sound | swallowed | ignored

// The first row that matches wins. `is_plain` means that Ctrl, Alt and Meta are all up.
table effect_of(screen: Screen, key: Key, is_plain: Bool, is_repeat: Bool) -> Effect {
  :question or :replay | _                   | _    | _     => :ignored

  :flight              | :left               | true | _     => :hold(:left)
  :flight              | :right              | true | _     => :hold(:right)
  :flight              | :down               | true | _     => :hold(:dive)
  :flight              | :up or :space       | true | _     => :hold(:flare)

  _                    | :escape             | _    | false => :toggle_pause
  _                    | :g                  | _    | false => :toggle_guide
  _                    | :m                  | _    | false => :toggle_sound
  _                    | :escape or :g or :m | _    | true  => :swallowed

  // A flare that comes too late, or that's still held, isn't meant for a button.
  :landed              | :space              | _    | _     => :swallowed
  _                    | :space              | _    | true  => :swallowed

  _                    | _                   | _    | _     => :ignored
}

// The help lists these.
pub const legend: List<Command<Key>> = [
  Command { id: Key.escape, label: "Pause", keys: "escape" },
  Command { id: Key.g, label: "Ring and cues", keys: "g" },
  Command { id: Key.m, label: "Sound", keys: "m" },
]

// The flying keys go by their places on the keyboard, so Shift and the layout make no difference.
table flying_key_at(code: Str) -> Key? {
  "ArrowLeft" or "KeyA"  => :left
  "ArrowRight" or "KeyD" => :right
  "ArrowDown" or "KeyS"  => :down
  "ArrowUp" or "KeyW"    => :up
  "Space"                => :space
  else                   => none
}

// G and M go by the letter that's typed. With Shift, Ctrl, Alt or Meta they're other shortcuts.
fn letter_key_of(event: KeyEvent) -> Key? {
  match try shortcuts.keys_of(in_latin(event)) {
    "g" => :g
    "m" => :m
    else => none
  }
}

// Another alphabet has no G or M, so its letters go by their places, such as "KeyG".
fn in_latin(event: KeyEvent) -> KeyEvent {
  place = event.code.strip_prefix("Key") else return event
  if is_other_alphabet(event.key) { KeyEvent { ..event, key: place.lower_ascii() } } else { event }
}

// Digits, punctuation and accents are Common or Inherited.
fn is_other_alphabet(typed: Str) -> Bool {
  RegExp(`[^\p{Script=Latin}\p{Script=Common}\p{Script=Inherited}]`, "u").test(typed)
}

fn current_screen() -> Screen {
  if game.phase == :review { return :replay }
  if page.exists("dialog.confirm") { return :question }
  if game.is_paused { return :help }
  if game.phase == :title { return :title }
  if game.is_steering { return :flight }
  if game.awaits_verdict { :landed } else { :card }
}

// Every key but Escape comes in here. A key doesn't leave a dialog, so the help calls this too.
pub fn press(event: KeyEvent) {
  // A flying key never changes a setting, whatever it types.
  claim if flying_key_at(event.code) is not none {
    preferences.toggle_guide never called and preferences.toggle_sound never called
  }

  key = flying_key_at(event.code) else letter_key_of(event) else return
  is_plain = not (event.ctrl or event.alt or event.meta)
  if act_on(key, event.code, is_plain, event.repeat) { event.prevent_default() }
}

// A tooltip would keep Escape from `press`, so this hears it first, at the window.
pub fn listen_for_escape() {
  window.on_keydown(event => take_escape(event), capture: true)
}

fn take_escape(event: KeyboardEvent) {
  if event.key != "Escape" { return }
  is_plain = not (event.ctrl_key or event.alt_key or event.meta_key)
  if not act_on(:escape, event.code, is_plain, event.repeat) { return }
  event.prevent_default()
  event.stop_propagation()
}

// Returns false if the key is left to the browser.
fn act_on(key: Key, code: Str, is_plain: Bool, is_repeat: Bool) -> Bool {
  match effect_of(current_screen(), key, is_plain, is_repeat) {
    :hold(move) => controls.hold_key(code, move)
    :toggle_pause => if game.is_paused { game.resume() } else { game.pause() }
    :toggle_guide => preferences.toggle_guide()
    :toggle_sound => preferences.toggle_sound()
    :swallowed => {}
    :ignored => return false
  }

  true
}
