// What the player is holding down, on the keyboard and on the pads at the foot of the screen.
import ./rules/flight { Bank, Controls, Wings }

pub table Move | label: Str   | key_cap: Str {
  left         | "Bank left"  | "←"
  right        | "Bank right" | "→"
  dive         | "Dive"       | "↓"
  flare        | "Flare"      | "↑"
}

// Two keys or fingers may hold the same move, and it lasts until both let go.
type Grip = keyboard(code: Text) | pointer(id: Int)

var held = Map<Grip, Move>()

pub live controls = Controls { bank: bank(), wings: wings() }

fn is_held(move: Move) -> Bool { @held.any((_, other) => other == move) }

fn bank() -> Bank {
  if is_held(:left) == is_held(:right) { return :level }
  if is_held(:left) { :left } else { :right }
}

fn wings() -> Wings {
  if is_held(:flare) { return :flaring }
  if is_held(:dive) { :diving } else { :gliding }
}

pub fn hold_key(code: Str, move: Move) { @held[:keyboard(code)] = move }
pub fn release_key(code: Str) { _ = @held.swap_remove(:keyboard(code)) }
pub fn release_all() { @held = Map() }

fn release_pointer(event: PointerEvent) { _ = @held.swap_remove(:pointer(event.id)) }

// The pads also show which keys to use, so they needn't take the keyboard's focus themselves.
pub view Pads() {
  <div class="pads" on.contextmenu.prevent={}>
    for move in Move.all {
      <button
        class="plain"
        tabindex="-1"
        aria-label={move.label}
        aria-pressed={is_held(move)}
        on.pointerdown={@held[:pointer(event.id)] = move}
        on.pointermove={}
        on.pointerup={release_pointer(event)}
        on.pointercancel={release_pointer(event)}
      >
        <kbd>{move.key_cap}</kbd>
        {move.label}
      </button>
    }
  </div>
}
