import ../support/setups { real_starts }
import ./flight { Wings }
import ./vector { Vector }

// Flies for half a minute, with the controls that are given for each tick.
fn flown(start: Flight, controls: fn(Int) -> Controls) -> Swoop {
  var swoop = Swoop(start)
  for tick in 0..1800 { swoop.tick(controls(tick)) }
  swoop
}

fn expect_energy_to_fall(swoop: Swoop) {
  energies = swoop.path.map(flight => flight.position.y + flight.speed * flight.speed / 19.6)
  for tick in 1..energies.size { expect energies[tick] < energies[tick - 1] }
}

test "she glides into the cliff, dives into the river, or flares to a stall" {
  for start in real_starts() {
    expect flown(start, _ => Controls {}).ending() == :touched
    expect flown(start, _ => Controls { bank: :left }).ending() == :touched
    expect flown(start, _ => Controls { wings: :diving }).ending() == :splashed
    expect flown(start, _ => Controls { wings: :flaring }).ending() == :stalled
  }
}

test "the path ends within a hand's width of the face" {
  for start in real_starts() {
    expect 0.0 <= flown(start, _ => Controls {}).flight().position.z < 0.1
  }
}

test "time slows to about a third as she nears the cliff" {
  for start in real_starts() {
    distances = flown(start, _ => Controls {}).path.map(flight => flight.distance())
    first_tick = distances[0] - distances[1]
    last_tick = distances[distances.size - 2] - distances[distances.size - 1]
    expect 0.25 < last_tick / first_tick < 0.35
  }
}

test "however she's flown, she loses energy at every tick, and is done within half a minute" (
  first: Controls,
  rest: List<Controls>,
) {
  set_time_limit(120s)
  moves = [first] + rest
  for start in real_starts() {
    swoop = flown(start, tick => moves[tick / 20 % moves.size])
    expect swoop.ending() is not none
    expect_energy_to_fall(swoop)
  }
}

test "diving out of a near stall gains her no energy" {
  moves: List<Wings> = [:flaring, :flaring, :flaring, :flaring, :gliding, :diving]
  for start in real_starts() {
    expect_energy_to_fall(flown(start, tick => Controls { wings: moves[tick / 20 % moves.size] }))
  }
}

// Few swoops pass through the slow, steep flights, so this tries them directly.
test "a tick costs her energy at any speed and slope, however her wings are set" {
  (flare, tuck) = each((0.0, 0.0), (1.0, 0.0), (0.0, 1.0))
  position = Vector { y: 10.0, z: each(-50.0, -5.0) }
  for tenths in 7..200 by 3 {
    for degrees in -72..=42 by 6 {
      (speed, slope) = (F64(tenths) / 10.0, F64(degrees).to_radians())
      var swoop = Swoop(Flight { position, speed, slope, flare, tuck })
      swoop.tick(Controls {})
      expect_energy_to_fall(swoop)
    }
  }
}

// Random moves soon stall or splash. The slowest way in that a search found takes 29 s.
test "hanging in the air on short flares can't stretch a swoop past half a minute" {
  for start in real_starts() {
    for ticks in [1, 5, 20, 50] {
      swoop = flown(start, tick => Controls {
        bank: :left,
        wings: if tick / ticks % 3 == 0 { :flaring } else { :gliding },
      })

      expect swoop.ending() is not none
    }
  }
}
