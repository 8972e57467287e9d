import test_tabs { BrowserTab, css, wait }
import ./player { await_verdict, cue_becomes, flare_at, hold, take_wing }

with test_tabs

// Looks down the middle of the picture, where the ring and her foothold are if she flies straight.
fn middle_has(tab: BrowserTab, red: Int, green: Int, blue: Int) -> Bool {
  for y in 150..330 by 4 {
    color = tab.color_at(css(".stage"), 195.0, F64(y))
    if (color.r, color.g, color.b) == (red, green, blue) { return true }
  }

  false
}

test "the ring turns green with the cue to flare, and amber with the cue to barge in" {
  set_time_limit(120s)
  tab = take_wing()
  expect cue_becomes(tab, "Get ready to flare…") and not middle_has(tab, 109, 255, 156)
  expect cue_becomes(tab, "Flare now!") and middle_has(tab, 109, 255, 156)
  expect cue_becomes(tab, "Flare now to barge in!") and middle_has(tab, 255, 194, 51)
}

test "she squeezes in beside a taken foothold, and the camera finds the yellow of her wing" {
  set_time_limit(120s)
  tab = take_wing()
  hold(tab, "down", 1400ms)
  hold(tab, "left", 200ms)
  expect cue_becomes(tab, "Flare now!") and tab.is_visible("Taken: red earth")
  flare_at(tab, "Flare now!")
  wait(2s)
  expect tab.texts(css(".verdict header")) == ["Squeezed in +6 g"]
  expect middle_has(tab, 255, 203, 31)
}

test "a finger that's still on a pad as the swoop ends holds nothing in the next" {
  set_time_limit(120s)
  tab = take_wing()
  tab.finger_down("Dive", 30.0, 30.0)
  await_verdict(tab)
  tab.finger_up()
  tab.tap("Come round again")
  expect tab.attribute("Dive", "aria-pressed") == "false"
}

test "pressing things at random breaks nothing" {
  set_time_limit(120s)
  take_wing().run_random_steps(30)
}
