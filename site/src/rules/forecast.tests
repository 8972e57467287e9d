import ./bank { foothold_near, footholds }
import ./pilot { steer }
import ./swoop { Swoop }

const start = Flight { position: Vector { y: 12.5, z: -50.0 }, speed: 9.0 }

test "as she glides in, a flare is too early, then gentle, then firm, and then too late" {
  var swoop = Swoop(Flight { ..start, position: Vector { y: 8.0, z: -12.0 } })
  var ticks = Map<Text, Int>()
  while swoop.ending() is none {
    prospect = forecast(swoop.flight()).prospect
    ticks.get_or_insert(if prospect is :arrives(arrival) { arrival.name } else { "early" }, 0) += 1
    swoop.tick(Controls {})
  }

  expect ticks.keys() == ["early", "gentle", "firm", "crash"]

  // A person needs a quarter of a second to hit the moment.
  expect (ticks.get("gentle") else 0) >= 15
}

test "the guide leads to a gentle landing on either end of every ledge" {
  for foothold in footholds.filter(foothold => foothold.step is 0 | 6) {
    var swoop = Swoop(start)
    while swoop.ending() is none {
      swoop.tick(steer(swoop.flight(), foothold.position(), :gentle))
    }

    expect foothold_near(swoop.flight().position) == foothold
    expect judge(swoop.flight().contact()) == :gentle
  }
}

test "a dive that's too deep to pull out of is forecast as a splash" {
  diving = Flight { position: Vector { y: 1.0, z: -30.0 }, speed: 14.0, slope: -0.6 }
  expect forecast(diving).prospect == :splashes
}
