// A pilot for the tests, who flies by the guide as a player would.
import ../rules/bank { Foothold }
import ../rules/flight { Bank, Controls, Flight }
import ../rules/forecast { forecast }
import ../rules/judging { Arrival }
import ../rules/landing { Landing }
import ../rules/season { Season }
import ../rules/vector { Vector }

pub fn steer(flight: Flight, target: Vector, wanted: Arrival) -> Controls {
  if flight.flare > 0.0 { return Controls { wings: :flaring } }
  ahead = forecast(flight)
  if ahead.prospect == :arrives(wanted) { return Controls { wings: :flaring } }

  error = ahead.aim - target
  bank: Bank = if error.x > 0.1 { :left } else if error.x < -0.1 { :right } else { :level }
  Controls { bank, wings: if error.y > 0.2 { :diving } else { :gliding } }
}

// How a whole swoop should go.
pub type Plan = crash | splash | stall | slip | barge(Foothold) | settle(Foothold)

pub fn Plan.controls(self, flight: Flight) -> Controls {
  match self {
    :crash => Controls {}
    :splash => Controls { wings: :diving }
    :stall => Controls { wings: :flaring }
    :slip => steer(flight, Vector { x: 3.0, y: 5.0 }, :gentle)
    :barge(at) => steer(flight, at.position() + Vector { y: 0.4 }, :firm)
    :settle(at) => steer(flight, at.position(), :gentle)
  }
}

// Flies out the swoop that she's on, or else her next. Unless `is_bustling`, the neighbors keep
// still, so that whatever moves them is her doing.
pub fn fly(edit season: Season, plan: Plan, is_bustling: Bool = false) -> ignorable Landing {
  season.come_round()
  expect season.morning.is_flying()
  loop {
    if is_bustling { season.tick_flock() }
    controls = plan.controls(season.morning.swoop.flight())
    if season.tick_player(controls) is some(landing) { return landing }
  }
}
