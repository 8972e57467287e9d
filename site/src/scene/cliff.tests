import ../rules/flight { Controls }
import ../rules/morning { Morning }
import ../rules/vector { Vector }

// The bushes on the rim are solid for at least three meters.
fn is_solid(place: Vector) -> Bool { place.y < rim(place.x) + 3.0 }

test "banking right all the way in takes her into the cliff, and not the sky beside it" {
  var morning = Morning(0)
  while morning.is_flying() { _ = morning.tick_player(Controls { bank: :right }) }
  expect is_solid(morning.swoop.flight().position)
}
