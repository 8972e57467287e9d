// One approach to the cliff, from the far side of the river until she first touches something.
import ./flight { Controls, Flight }

must only panic explicitly

// A swoop moves in ticks of the player's time, so it plays out the same on every screen.
pub const tick_seconds = 1.0 / 60.0

const skimming_height = 0.15

pub type Ending = touched | splashed | stalled

// `path` has her flight at each tick so far, and `steering` has the controls that led from each to
// the next.
pub type Swoop { pub readonly path: List<Flight>, pub readonly steering: List<Controls> = [] }
  claim @path.size > 0
  // The path stops at first contact, so whatever is judged from its end is judged from that moment.
  claim every tick in 0..@path.size - 1 { not (@path[tick].position.z >= 0.0) }

pub fn Swoop.new(start: Flight) -> Swoop { Swoop { path: [start] } }

pub fn Swoop.flight(self) -> Flight {
  claim @path.last() is some(latest) and identical(result, latest)

  @path[@path.size - 1]
}

pub fn Swoop.ending(self) -> Ending? { ending_of(@flight()) }

pub fn Swoop.tick(edit self, controls: Controls) {
  // Nothing that she does afterward can change how a swoop ended.
  claim if old @ending() is not none { identical(self, old self) }
  claim if old @ending() is none {
    identical(@path, old @path + [ticked(old @flight(), controls)])
      and @steering == old @steering + [controls]
  }

  if @ending() is not none { return }
  @path.push(ticked(@flight(), controls))
  @steering.push(controls)
}

pub fn ending_of(flight: Flight) -> Ending? {
  // Reaching the cliff is always judged, even if she's stalling or at the water by then.
  claim (result == :touched) == (flight.position.z >= 0.0)
  claim (result == :splashed) == (result != :touched and flight.position.y <= 0.15)

  if flight.position.z >= 0.0 { return :touched }
  if flight.position.y <= skimming_height { return :splashed }
  if flight.has_stalled() { :stalled } else { none }
}

// A `share` of less than a whole tick is for drawing her between two of them.
pub fn ticked(flight: Flight, controls: Controls, share: F64 = 1.0) -> Flight {
  flight.after(tick_seconds * pace(flight) * share, controls)
}

// At life's speed a landing is over in a blink, so time slows as the moment to flare comes near.
fn pace(flight: Flight) -> F64 {
  farness = ((flight.distance() - 9.0) / 14.0).clamp(0.0, 1.0)
  max(0.22 + 0.48 * farness, 0.55 * flight.flare)
}
