import ../support/pilot { steer }
import ../support/setups { real_starts, uneaten }
import ./bank { foothold_near, footholds }
import ./morning { Morning }
import ./swoop { Swoop }

const start = Flight { position: Vector { y: 12.5, z: -50.0 }, speed: 9.0 }

test "as she glides in, a flare is too early, then gentle, then firm, and then too late" {
  var swoop = Swoop(Flight { ..start, position: Vector { y: 8.0, z: -12.0 } })
  var ticks = Map<Text, Int>()
  while swoop.ending() is none {
    prospect = forecast(swoop.flight()).prospect
    ticks.get_or_insert(if prospect is :arrives(arrival) { arrival.name } else { "early" }, 0) += 1
    swoop.tick(Controls {})
  }

  expect ticks.keys() == ["early", "gentle", "firm", "crash"]

  // A person needs a quarter of a second to hit the moment.
  expect (ticks.get("gentle") else 0) >= 15
}

test "the guide leads to a gentle landing on every foothold, from every start" {
  set_time_limit(180s)
  for from in [start] + real_starts() {
    for foothold in footholds {
      var swoop = Swoop(from)
      while swoop.ending() is none {
        swoop.tick(steer(swoop.flight(), foothold.position(), :gentle))
      }

      expect swoop.ending() == :touched
      expect foothold_near(swoop.flight().position) == foothold
      expect judge(swoop.flight().contact()) == :gentle
    }
  }
}

test "once the ring has a color, a flare lands her right on it, as hard as the color says" {
  var promised = Set<Arrival>()
  for from in real_starts() {
    var swoop = Swoop(from)
    while swoop.ending() is none {
      ahead = forecast(swoop.flight())
      if ahead.prospect is :arrives(arrival) {
        var flared = Swoop(swoop.flight())
        while flared.ending() is none { flared.tick(Controls { wings: :flaring }) }
        expect flared.ending() == :touched and judge(flared.flight().contact()) == arrival
        expect Vector { ..flared.flight().position, z: 0.0 } == ahead.aim
        _ = promised.add(arrival)
      }

      swoop.tick(Controls { bank: if swoop.path.size / 40 % 2 == 0 { :left } else { :right } })
    }
  }

  expect promised.size == 3
}

test "she gets the foothold that the ring marks, even at the very edge of her reach" {
  var morning = Morning(1, uneaten)
  for tick in 0..411 {
    _ = morning.tick_player(Controls { wings: if tick < 75 { :diving } else { :gliding } })
  }

  marked = foothold_near(forecast(morning.swoop.flight()).aim)
  while morning.is_flying() { _ = morning.tick_player(Controls { wings: :flaring }) }
  expect marked is not none and foothold_near(morning.swoop.flight().position) == marked
  expect morning.grams() > 0
}

test "a dive that's too deep to pull out of is forecast as a splash" {
  diving = Flight { position: Vector { y: 1.0, z: -30.0 }, speed: 14.0, slope: -0.6 }
  expect forecast(diving).prospect == :splashes
}
