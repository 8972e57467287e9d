import test_tabs { BrowserTab, css }
import ./player { take_wing }

with test_tabs

fn is_on(tab: BrowserTab, action: Action) -> Bool {
  match action {
    :pause => tab.count(css(".help")) == 1
    :toggle_guide => tab.count(css(".cue")) == 1
    :toggle_sound => tab.count(css(".tools [aria-pressed=true]")) == 1
  }
}

test "each press of a key switches just its own setting, once, in flight and in the help" {
  set_time_limit(120s)
  tab = take_wing()
  if each(false, true) { tab.press("escape") }
  for command in all {
    for repeats in 0..4 {
      expected = Action.all.map(action => is_on(tab, action) != (action == command.id))
      tab.key_down(command.keys)
      for _ in 0..repeats { tab.key_repeat(command.keys) }
      tab.key_up(command.keys)
      expect Action.all.map(action => is_on(tab, action)) == expected
    }
  }
}

test "Space that's still held for a flare doesn't close the help" {
  tab = take_wing()
  tab.key_down("space")
  tab.click("Pause and help")
  tab.key_repeat("space")
  tab.key_up("space")
  expect is_on(tab, :pause)
}
