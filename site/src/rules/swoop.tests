import ./vector { Vector }

fn held(controls: Controls) -> Swoop {
  var swoop = Swoop(Flight { position: Vector { y: 12.5, z: -50.0 }, speed: 9.0 })
  for _ in 0..1200 { swoop.tick(controls) }
  swoop
}

test "she glides into the cliff, dives into the river, or flares to a stall" {
  expect held(Controls {}).ending() == :touched
  expect held(Controls { bank: :left }).ending() == :touched
  expect held(Controls { wings: :diving }).ending() == :splashed
  expect held(Controls { wings: :flaring }).ending() == :stalled
}

test "the path ends within a hand's width of the face" {
  expect 0.0 <= held(Controls {}).flight().position.z < 0.1
}

test "however she's flown, a swoop ends within half a minute" (
  first: Controls,
  rest: List<Controls>,
) {
  moves = [first] + rest
  var swoop = Swoop(Flight { position: Vector { y: 12.5, z: -50.0 }, speed: 9.0 })
  for tick in 0..1800 { swoop.tick(moves[tick / 20 % moves.size]) }
  expect swoop.ending() is not none
}
