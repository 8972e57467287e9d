// A pilot for the tests, who flies by the guide as a player would.
import ../rules/bank { Foothold }
import ../rules/flight { Bank, Controls, Flight }
import ../rules/forecast { forecast }
import ../rules/judging { Arrival }
import ../rules/season { Season }
import ../rules/vector { Vector }

pub fn steer(flight: Flight, target: Vector, wanted: Arrival) -> Controls {
  if flight.flare > 0.0 { return Controls { wings: :flaring } }
  ahead = forecast(flight)
  if ahead.prospect == :arrives(wanted) { return Controls { wings: :flaring } }

  error = ahead.aim - target
  bank: Bank = if error.x > 0.1 { :left } else if error.x < -0.1 { :right } else { :level }
  Controls { bank, wings: if error.y > 0.2 { :diving } else { :gliding } }
}

pub type Plan = crash | splash | stall | slip | barge(Foothold) | settle(Foothold)

fn Plan.controls(self, flight: Flight) -> Controls {
  match self {
    :crash => Controls {}
    :splash => Controls { wings: :diving }
    :stall => Controls { wings: :flaring }
    :slip => steer(flight, Vector { x: 3.0, y: 5.0 }, :gentle)
    :barge(at) => steer(flight, at.position() + Vector { y: 0.4 }, :firm)
    :settle(at) => steer(flight, at.position(), :gentle)
  }
}

// Flies her next swoop, while the neighbors keep still.
pub fn fly(edit season: Season, plan: Plan) {
  season.come_round()
  while season.morning.is_flying() {
    _ = season.tick_player(plan.controls(season.morning.swoop.flight()))
  }
}
