import json
import test_tabs { BrowserTab, css, open_tab, role, wait }
import ./rules/lick { Lick, Seam }
import ./rules/morning { Side }
import ./rules/save { Save }
import ./scene/camera { Point }
import ./seeds { Seeds }
import ./support/player {
  after_four_barges, at_the_top_left_seam, await_verdict, continue_from, flare_at,
  full_top_left_ledge, hold, open_with, splash, take_aim, take_wing, unsaved, with_the_longest_card,
}
import ./support/screen { is_on_screen, phones, scarlet, stage_color }
import ./support/seating { ChosenSeeds }
import ./support/setups { after_a_barge }

with test_tabs, Seeds = ChosenSeeds {}

test "README.md's first swoop gets her a meal, from either side and whichever seams are drawn" {
  set_time_limit(120s)
  (side, seam) = (each(Side.all), each(Seam(1), Seam(5)))
  tab = continue_from(Save { lick: Lick([seam; 8]), past: [], swoops: [], side })
  expect tab.is_visible("No foothold there")
  while tab.texts(css(".cue span")) == ["No foothold there"] {
    hold(tab, "down", 100ms)
    wait(400ms)
  }

  flare_at(tab, "Flare now!")
  expect tab.texts(css(".verdict h2")) is ["Perfect" | "Gentle" | "Squeezed in"]
  expect tab.has_text(css(".verdict strong"), "+")
  tab.click("Come round again")
  expect tab.is_visible("2 of 7")
}

test "a swoop starts in sight of red clay under a blue sky" {
  tab = open_tab("/")
  tab.click("Take wing")
  wait(100ms)
  sky = stage_color(tab, Point { x: 1270.0, y: 4.0 })
  clay = stage_color(tab, Point { x: 860.0, y: 560.0 })
  expect sky.blue > sky.red and clay.red > clay.green > clay.blue
}

test "she's drawn in scarlet, below the middle of the screen" {
  tab = open_tab("/")
  tab.click("Take wing")
  wait(100ms)
  expect stage_color(tab, Point { x: 640.0, y: 587.0 }) == scarlet
}

test "a move lasts until every key that holds it is let go" {
  tab = open_tab("/")
  tab.click("Take wing")
  tab.key_down("down")
  tab.key_down("s")
  tab.key_up("down")
  expect tab.attribute("Dive", "aria-pressed") == "true"
  tab.key_up("s")
  expect tab.attribute("Dive", "aria-pressed") == "false"
}

test "two fingers hold two pads, and an interrupted touch lets go of both" {
  tab = open_tab("/")
  tab.click("Take wing")
  tab.finger_down("Bank left", 30.0, 30.0)
  tab.finger_down("Dive", 30.0, 30.0, finger: 2)
  expect tab.count(css(".pads [aria-pressed=true]")) == 2
  tab.cancel_touch()
  expect tab.count(css(".pads [aria-pressed=true]")) == 0
}

test "the sound stays muted after a reload, until M is pressed" {
  tab = open_tab("/")
  tab.click("Sound")
  tab.reload()
  expect tab.attribute("Sound", "aria-pressed") == "false"
  tab.press("m")
  expect tab.attribute("Sound", "aria-pressed") == "true"
}

test "each key that the help names holds its own move" {
  tab = open_tab("/")
  tab.click("Take wing")
  for (label, names) in [
    ("Bank left", "left a"), ("Bank right", "right d"), ("Dive", "down s"), ("Flare", "up w space"),
  ] {
    for name in names.words() {
      tab.key_down(name)
      expect tab.name_of(css(".pads [aria-pressed=true]")) == label
      tab.key_up(name)
    }
  }
}

test "the title shows the best morning, and she waits there until the player is ready" {
  tab = open_tab("/")
  tab.set_frame_rate(10)
  tab.store(:local, "best", `{"grams":90}`)
  wait(2s)
  expect tab.is_visible("Your best morning is 90 g of clay.")
  tab.click("Take wing")
  expect tab.texts(css(".gauges dd")) == ["9.0 m/s", "12.5 m"]
}

fn expect_panel_to_fit_phones(tab: BrowserTab) {
  for (width, height) in phones {
    tab.resize(width, height)
    others = tab.bounding_boxes(css(".tools, .tally"))
    for box in tab.bounding_boxes(css(".panel :is(h1, h2, p, strong, small, dl, button)")) {
      expect is_on_screen(box, width, height)
      expect not others.any(other => other.overlaps(box))
    }
  }
}

test "on a phone, either way up, all of the title shows" {
  tab = open_with(each("", json.encode(Save(after_a_barge()))))
  tab.store(:local, "best", each(`{"grams":90}`, `{"grams":190,"season_grams":640}`))
  expect_panel_to_fit_phones(tab)
}

test "on a phone, either way up, all of a verdict shows" {
  set_time_limit(120s)
  tab = take_wing()
  hold(tab, "down", 1400ms)
  flare_at(tab, "Flare now!")
  expect_panel_to_fit_phones(tab)
}

test "with storage full, she can mute the sound, fly and come round again under its notice" {
  set_time_limit(120s)
  (width, height) = each((390, 700), (740, 360))
  tab = take_wing()
  tab.resize(width, height)
  tab.set_storage_full(true)
  tab.tap("Sound")
  for pad in ["Bank left", "Bank right", "Dive", "Flare"] {
    expect tab.is_visible(unsaved)
    tab.finger_down(pad, 80.0, 35.0)
    expect tab.attribute(pad, "aria-pressed") == "true"
    tab.finger_up()
  }

  for is_on in [true, false] {
    tab.tap("Sound")
    expect tab.attribute("Sound", "aria-pressed") == "{is_on}"
  }

  tab.tap("Pause and help")
  tab.tap("Fly on")
  await_verdict(tab)
  expect tab.is_visible(unsaved)
  tab.tap("Come round again")
  expect tab.is_visible("2 of 7")
}

fn expect_notice_to_cover_none(tab: BrowserTab, parts: Str) {
  for (width, height) in phones {
    tab.resize(width, height)
    expect tab.is_visible(unsaved)
    notice = tab.bounding_box(role(:alert))
    expect is_on_screen(notice, width, height)
    covered = tab.bounding_boxes(css(":is({parts}):not([role=alert] *)"))
      .filter(box => box.overlaps(notice))
    expect (width, covered) == (width, [])
  }
}

test "on a phone, either way up, a notice covers no control, cue or figure on any screen" {
  set_time_limit(180s)
  tab = open_tab("/")
  tab.set_frame_rate(10)
  tab.store(:local, "best", `{"grams":90}`)
  tab.set_storage_full(true)
  tab.press("m")
  expect_notice_to_cover_none(tab, "button, h1, p")
  tab.click("Take wing")
  expect_notice_to_cover_none(tab, "button, .cue, .tally, .gauges")
  tab.click("Pause and help")
  expect_notice_to_cover_none(tab, ".help :is(button, label, li)")
  tab.click("Fly on")
  hold(tab, "down", 1400ms)
  flare_at(tab, "Flare now!")
  expect_notice_to_cover_none(tab, "button, .tally, .verdict > *")
  tab.click("Come round again")
  splash(tab, 6)
  expect_notice_to_cover_none(tab, "button, input, h1, #plate")
  tab.click("Dismiss")
  expect not tab.is_visible(unsaved)
}

test "the card for a mixed meal on a full and wary ledge fits a phone" {
  set_time_limit(120s)
  tab = after_four_barges([full_top_left_ledge])
  tab.set_storage_full(true)
  take_aim(tab, at_the_top_left_seam)
  flare_at(tab, "Flare now!")
  expect tab.texts(css(".verdict :is(header, p, small)")) == [
    "Squeezed in +9 g",
    "The ledge was full, so it made room. 3 neighbors moved along, and the last in the row flew off.",
    "2 bites of white clay, at 4 g each, and 1 bite of red earth, at 1 g",
    "A wary ledge: half her bites. It stays wary.",
  ]
  expect_panel_to_fit_phones(tab)
  expect_notice_to_cover_none(tab, "button, .tally, .verdict > *")
}

test "the longest card has a taste as well, and it fits a phone" {
  set_time_limit(120s)
  tab = with_the_longest_card()
  tab.set_storage_full(true)
  tab.press("m")
  expect tab.texts(css(".verdict :is(header, p, small)")) == [
    "Squeezed in +9 g",
    "The ledge was full, so it made room. 2 neighbors moved along, and the last in the row flew off.",
    "2 bites of ochre clay, at 2 g each, and 1 bite of red earth, at 1 g",
    "A taste: 1 bite of white clay, at 4 g",
    "A wary ledge: half her bites. It stays wary.",
  ]
  expect_panel_to_fit_phones(tab)
  expect_notice_to_cover_none(tab, "button, .tally, .verdict > *")
  for (width, height) in phones {
    tab.resize(width, height)
    expect not tab.bounding_box(css(".verdict")).overlaps(tab.bounding_box(css(".tools")))
  }
}
