// A pilot for the tests, who flies by the guide as a player would.
import ./flight { Bank, Controls, Flight }
import ./forecast { forecast }
import ./judging { Arrival }
import ./vector { Vector }

pub fn steer(flight: Flight, target: Vector, wanted: Arrival) -> Controls {
  if flight.flare > 0.0 { return Controls { wings: :flaring } }
  ahead = forecast(flight)
  if ahead.prospect == :arrives(wanted) { return Controls { wings: :flaring } }

  error = ahead.aim - target
  bank: Bank = if error.x > 0.1 { :left } else if error.x < -0.1 { :right } else { :level }
  Controls { bank, wings: if error.y > 0.2 { :diving } else { :gliding } }
}
