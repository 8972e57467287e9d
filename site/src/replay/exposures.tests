import ../rules/landing { Landing }
import ../rules/vector { Vector }

// She flies three meters at a steady speed.
fn visit_at(speed: F64) -> Visit {
  path = List.filled_by(301, i => Flight { position: Vector { z: F64(i) / 100.0 }, speed })
  Visit { landing: Landing { outcome: :stalled }, path }
}

test "a slower swoop leaves its shapes closer together, and each ends where she did" {
  exposures = exposures_of([visit_at(7.0), visit_at(4.0)])
  expect exposures.map(shot => "{shot.swoop}:{shot.flight.position.z.to_fixed(1)}").join(" ")
    == "1:0.0 1:1.4 1:2.8 1:3.0 2:0.0 2:0.8 2:1.6 2:2.4 2:3.0"
  expect exposures.filter(shot => shot.is_last).map(shot => shot.flight.position.z) == [3.0, 3.0]
}
