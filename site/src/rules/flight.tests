const start = Flight { position: Vector { y: 12.0, z: -50.0 }, speed: 9.0 }

fn flown(from: Flight, hundredths: Int, controls: Controls) -> Flight {
  var flight = from
  for _ in 0..hundredths { flight = flight.after(0.01, controls) }
  flight
}

// The height that she could reach, if all of her speed were turned into it.
fn energy(flight: Flight) -> F64 { flight.position.y + flight.speed * flight.speed / 19.6 }

test "a dive trades height for speed, and a flare trades it back" {
  dived = flown(start, 100, Controls { wings: :diving })
  expect dived.position.y < 8.0 and dived.speed > 12.0

  level = flown(dived, 80, Controls {})
  flared = flown(level, 120, Controls { wings: :flaring })
  expect flared.position.y > level.position.y + 3.5 and flared.speed < 3.5
}

test "a bank carries her to that side, and she straightens out when it ends" {
  banked = flown(start, 60, Controls { bank: :left })
  expect banked.position.x < -1.0 and banked.heading < -0.3
  expect flown(banked, 150, Controls {}).heading.abs() < 0.01
  expect flown(start, 60, Controls { bank: :right }).position.x > 1.0
}

test "a flare that's held too long ends in a stall" {
  expect not flown(start, 90, Controls { wings: :flaring }).has_stalled()
  expect flown(start, 150, Controls { wings: :flaring }).has_stalled()
}

test "her angle counts both how far she has flared and how far she has turned" {
  expect Flight { ..start, slope: 0.0 }.contact() == Contact { speed: 90, angle: 90 }
  expect Flight { ..start, speed: 2.46, flare: 1.0 }.contact() == Contact { speed: 25, angle: 11 }
  expect Flight { ..start, flare: 1.0, heading: 0.36 }.contact().angle == 23
}

test "her angle is rounded to the nearest degree, whichever way she's turned" {
  for (degrees, judged) in [(35.4, 35), (35.6, 36), (60.4, 60), (60.6, 61), (124.0, 124)] {
    off_square = degrees.to_radians()
    expect Flight { ..start, slope: pi / 2.0 - off_square }.contact().angle == judged
    expect Flight { ..start, slope: pi / 2.0, heading: off_square }.contact().angle == judged
    expect Flight { ..start, slope: pi / 2.0, heading: -off_square }.contact().angle == judged
  }
}

test "half a flare turns her feet halfway to where a whole one does" {
  angles = [0.0, 0.5, 1.0].map(flare => Flight { ..start, flare }.contact().angle)
  expect angles == [93, 52, 11]
}

test "no way of flying gains her energy" (moves: List<(Controls, u8)>) {
  var flight = start
  for (controls, hundredths) in moves {
    next = flown(flight, hundredths, controls)

    // The allowance is for the least speed, which keeps her from stopping dead in the air.
    expect energy(next) <= energy(flight) + 0.02
    flight = next
  }
}
