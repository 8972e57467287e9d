import ../rules/flight { Bank, Controls }
import ../rules/forecast { forecast }
import ../rules/morning { Morning }
import ../rules/swoop { Swoop }
import ../rules/vector { Vector }
import ../support/setups { real_starts, uneaten }

// The bushes on the rim are solid for at least three meters.
fn is_solid(place: Vector) -> Bool { place.y < rim(place.x) + 3.0 }

test "banking right all the way in takes her into the cliff, and not the sky beside it" {
  var morning = Morning(0, uneaten)
  while morning.is_flying() { _ = morning.tick_player(Controls { bank: :right }) }
  expect is_solid(morning.swoop.flight().position)
}

// A flare takes her higher than any glide or dive does.
test "from every start, after a bank of any length, a flare at any moment finds something solid" {
  set_time_limit(120s)
  bank = each(Bank.left, Bank.right)
  for start in real_starts() {
    for banked_ticks in 0..=600 by 40 {
      var swoop = Swoop(start)
      while swoop.ending() is none {
        ahead = forecast(swoop.flight())
        if ahead.prospect is :arrives(_) { expect is_solid(ahead.aim) }
        swoop.tick(Controls { bank: if swoop.path.size <= banked_ticks { bank } else { :level } })
      }
    }
  }
}
