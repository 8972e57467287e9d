import test_tabs { BrowserTab, css, role, wait }
import ./support/player { splash, take_wing }

with test_tabs

table Setting | key: Str | shown_by: Str {
  pause       | "escape" | ".help"
  guide       | "g"      | ".cue"
  sound       | "m"      | ".tools [aria-pressed=true]"
}

fn is_on(tab: BrowserTab, setting: Setting) -> Bool { tab.count(css(setting.shown_by)) == 1 }

expect legend.map(command => command.keys) == Setting.all.map(setting => Text(setting.key))

test "each press of a key switches just its own setting, once, in flight and in the help" {
  set_time_limit(120s)
  tab = take_wing()
  if each(false, true) { tab.press("escape") }
  for pressed in Setting.all {
    for repeats in 0..4 {
      expected = Setting.all.map(setting => is_on(tab, setting) != (setting == pressed))
      tab.key_down(pressed.key)
      for _ in 0..repeats { tab.key_repeat(pressed.key) }
      tab.key_up(pressed.key)
      expect Setting.all.map(setting => is_on(tab, setting)) == expected
    }
  }
}

test "Space that's still held for a flare doesn't close the help" {
  tab = take_wing()
  tab.key_down("space")
  tab.click("Pause and help")
  tab.key_repeat("space")
  tab.key_up("space")
  expect is_on(tab, :pause)
}

type Distraction =
  | nothing
  | hovered_tip
  | focused_tip
  | tip_on_its_way
  | focused_notice
  | held_pad
  | held_shift
  | held_ctrl

fn distract(tab: BrowserTab, distraction: Distraction) {
  match distraction {
    :nothing => {}
    :hovered_tip => {
      tab.hover("Sound")
      wait(500ms)
      expect tab.is_visible(role(:tooltip))
    }
    :focused_tip => {
      tab.press_in("Sound", "tab")
      wait(500ms)
      expect tab.is_visible(role(:tooltip))
    }
    :tip_on_its_way => tab.hover("Pause and help")
    :focused_notice => {
      tab.set_storage_full(true)
      tab.press("m")
      tab.focus("Dismiss")
    }
    :held_pad => tab.finger_down("Bank left", 30.0, 30.0)
    :held_shift => tab.key_down("shift")
    :held_ctrl => tab.key_down("ctrl")
  }
}

test "whatever else is going on in flight, each press of Escape pauses her or lets her fly on" {
  set_time_limit(120s)
  tab = take_wing()
  distract(tab, each(Distraction.all))
  for repeats in [0, 0, 1, 1, 0] {
    was_paused = is_on(tab, :pause)
    tab.key_down("escape")
    for _ in 0..repeats { tab.key_repeat("escape") }
    tab.key_up("escape")
    expect is_on(tab, :pause) != was_paused
    wait(400ms)
  }
}

test "one Escape closes the help, even if a tooltip showed when she was paused by looking away" {
  tab = take_wing()
  distract(tab, each(Distraction.hovered_tip, Distraction.focused_tip))
  tab.hide()
  tab.show()
  expect is_on(tab, :pause)
  tab.press("escape")
  expect not is_on(tab, :pause)
}

test "after the sound button has been used in flight, Space flares and doesn't press it again" {
  tab = take_wing()
  tab.click("Sound")
  tab.key_down("space")
  expect tab.attribute("Flare", "aria-pressed") == "true"
  tab.key_up("space")
  expect not is_on(tab, :sound)
}

test "S dives with Shift held, but not with Ctrl, Alt or Meta" {
  set_time_limit(120s)
  modifier = each("shift", "ctrl", "alt", "meta")
  tab = take_wing()
  tab.key_down(modifier)
  tab.key_down("s")
  wait(1050ms)
  does_dive = modifier == "shift"
  expect tab.attribute("Dive", "aria-pressed") == "{does_dive}"

  // These are the gauges after a second's glide.
  expect (tab.texts(css(".gauges dd")) != ["9.0 m/s", "12.2 m"]) == does_dive
}

test "at the replay, G, M and Escape change no setting and open no help" {
  set_time_limit(120s)
  tab = take_wing()
  splash(tab, 7)
  for key in ["g", "m", "escape"] {
    tab.press(key)
    expect tab.count(css(".review")) == 1 and not is_on(tab, :pause)
    expect tab.stored(:local, "preferences") is none
  }

  tab.click("Start a new season")
  expect Setting.all.map(setting => is_on(tab, setting)) == [false, true, true]
}
