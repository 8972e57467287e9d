// Looks ahead for the player, by flying the rest of the swoop with the game's own ticks.
import ./flight { Controls, Flight }
import ./judging { Arrival, judge }
import ./swoop { ending_of, ticked }
import ./vector { Vector }

must only panic explicitly

// The best moment to flare is about this many meters after the first one that reaches the cliff.
const leeway = 0.5

// What would come of leveling her wings and flaring from now on. If that's too early, `meters` is
// how far short of the cliff she'd stall.
pub type Prospect = too_early(meters: F64) | arrives(Arrival) | splashes

// `aim` is where on the cliff she'd touch. If it's too early, it's for a flare at the right moment.
pub data Forecast { prospect: Prospect, aim: Vector }

pub fn forecast(flight: Flight) -> Forecast {
  end = flared_out(flight)
  prospect: Prospect = match ending_of(end) {
    some(:touched) => :arrives(judge(end.contact()))
    some(:splashed) => :splashes
    else => :too_early(end.distance())
  }

  aimed = if prospect is :too_early(meters) {
    flared_out(glided(flight, meters + leeway))
  } else {
    end
  }

  Forecast { prospect, aim: Vector { ..aimed.position, z: 0.0 } }
}

fn flared_out(from: Flight) -> Flight {
  var flight = from
  while ending_of(flight) is none { flight = ticked(flight, Controls { wings: :flaring }) }
  flight
}

fn glided(from: Flight, meters: F64) -> Flight {
  var flight = from
  while ending_of(flight) is none and flight.position.z < from.position.z + meters {
    flight = ticked(flight, Controls {})
  }

  flight
}
