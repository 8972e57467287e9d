import test_tabs { css, open_tab, role, wait }
import ./support/player { reload_and_continue, take_wing }

with test_tabs

test "a pause holds her still, and forgets a key that was down" {
  tab = take_wing()
  tab.key_down("down")
  wait(500ms)
  tab.press("escape")
  gauges = tab.texts(css(".gauges dd"))
  wait(2s)
  expect tab.is_visible(role(:dialog, "How to land")) and tab.texts(css(".gauges dd")) == gauges

  tab.click("Fly on")
  wait(500ms)
  expect tab.texts(css(".gauges dd")) != gauges
  expect tab.attribute("Dive", "aria-pressed") == "false"
}

test "the help gives the limits that landings are judged by" {
  tab = take_wing()
  tab.press("escape")
  expect tab.has_text(css(".help"), "Gentle is up to 3.5 m/s and 35°.")
  expect tab.has_text(css(".help"), "Firm is up to 7.0 m/s and 60°.")
  expect not tab.overflows_horizontally(css(".help"))
}

test "the help explains the season, the clay and wariness" {
  tab = take_wing()
  tab.press("escape")
  for rule in [
    "5 mornings of 7 swoops",
    "She needs 40, 80, 120, 140 and 160 g,",
    "has 12 bites",
    "regains 4 overnight",
    "On a wary ledge she gets half her bites.",
  ] {
    expect tab.has_text(css(".help"), rule)
  }
}

test "the help explains the taste" {
  tab = take_wing()
  tab.press("escape")
  for rule in [
    "She leans over for a taste if a perfect, gentle or squeezed landing",
    "2 bites of it while it lasts, for 8 g on top of her meal, or half that on a wary ledge.",
    "A firm landing gets no taste.",
  ] {
    expect tab.has_text(css(".help"), rule)
  }
}

test "leaving the tab in the middle of a swoop pauses it" {
  tab = take_wing()
  tab.hide()
  tab.show()
  expect tab.is_visible("Fly on")
}

test "after the pause button has been used, Space still flares and doesn't press it again" {
  tab = take_wing()
  tab.click("Pause and help")
  tab.press("escape")
  tab.key_down("space")
  expect tab.attribute("Flare", "aria-pressed") == "true"
  tab.key_up("space")
  expect tab.count(role(:dialog)) == 0
}

test "the guide can be turned off, and stays off after a reload" {
  tab = take_wing()
  tab.press("escape")
  tab.click("Show the ring and cues")
  reload_and_continue(tab)
  expect tab.count(css(".cue")) == 0
  tab.press("g")
  expect tab.count(css(".cue")) == 1
}

test "Escape pauses her even if it's held a little too long" {
  tab = take_wing()
  tab.key_down("escape")
  tab.key_repeat("escape")
  tab.key_up("escape")
  expect tab.count(role(:dialog)) == 1
}

test "G works in the help that lists it" {
  tab = take_wing()
  tab.press("escape")
  tab.press("g")
  expect not tab.is_checked("Show the ring and cues")
}

test "one Escape pauses her while a tooltip shows, and a second lets her fly on" {
  tab = take_wing()
  tab.hover(each("Sound", "Pause and help"))
  wait(500ms)
  expect tab.is_visible(role(:tooltip))
  tab.press("escape")
  expect tab.is_visible(role(:dialog, "How to land"))

  tab.press("escape")
  gauges = tab.texts(css(".gauges dd"))
  wait(500ms)
  expect tab.count(role(:dialog)) == 0 and tab.texts(css(".gauges dd")) != gauges
}

test "the help at the title leads back to the title, and saves no season" {
  tab = open_tab("/")
  tab.click("How to land")
  expect tab.is_visible(role(:dialog, "How to land"))
  tab.click("Got it")
  expect tab.count(role(:dialog)) == 0 and tab.is_visible("Take wing")
  expect tab.stored(:local, "season") is none
}
