import json
import test_tabs { css, role }
import ./rules/save { Save }
import ./seeds { Seeds }
import ./support/pilot { fly }
import ./support/player {
  fly_a_morning, free_red_earth, open_with, splash, take_wing_among, unsaved,
}
import ./support/seating { ChosenSeeds }
import ./support/setups { about_to_win }

with test_tabs, Seeds = ChosenSeeds {}

test "a best score and a mute that found storage full are saved once there's room" {
  set_time_limit(120s)
  tab = take_wing_among([free_red_earth])
  tab.set_storage_full(true)
  tab.click("Sound")
  fly_a_morning(tab)
  expect tab.is_visible("That’s your best season yet.") and tab.is_visible(unsaved)

  tab.set_storage_full(false)
  other_grams = each(0, 30)
  if other_grams > 0 { tab.store(:local, "best", `{"grams":30,"season_grams":30}`) }
  tab.click("Start a new season")
  splash(tab, 1)
  expect tab.count(role(:alert)) == 0

  tab.reload()
  most = max(12, other_grams)
  expect tab.is_visible("Your best morning is {most} g, and your best season {most} g.")
  expect tab.attribute("Sound", "aria-pressed") == "false"
}

// This tab presses a setting's key before and after there's room, and another may then turn it off.
type Use = pressed(while_full: Int, with_room: Int) | turned_off_elsewhere(is_tried_here: Bool)

fn Use.presses_while_full(self) -> Int {
  match self {
    :pressed(while_full, _) => while_full
    :turned_off_elsewhere(is_tried_here) => if is_tried_here { 2 } else { 0 }
  }
}

fn Use.presses_with_room(self) -> Int {
  if self is :pressed(_, with_room) { with_room } else { 0 }
}

fn Use.ends_on(self) -> Bool {
  self is :pressed(while_full, with_room) and (while_full + with_room) % 2 == 0
}

// The other tab's scores are each lower or higher than this one's 180 g and 560 g.
table Rival      | grams: Int | season_grams: Int {
  worse          | 30         | 30
  better_morning | 200        | 300
  better_season  | 170        | 700
  better         | 200        | 700
}

const key_uses: List<Use> = [
  :pressed(0, 1), :pressed(1, 0), :pressed(1, 2), :turned_off_elsewhere(false),
  :turned_off_elsewhere(true),
]

// A run takes seconds, so this tries each pair of uses once, and takes the rivals in turn.
test "whatever waited for room is saved with the season, and undoes nothing of another tab's" {
  set_time_limit(120s)
  (first, second) = (each(0..key_uses.size), each(0..key_uses.size))
  (guide, sound) = (key_uses[first], key_uses[second])
  rival = Rival.all.get((first + second) % (Rival.all.size + 1))
  is_heard = (first + second) % 2 == 0
  var won = about_to_win()
  fly(edit won, :splash)
  tab = open_with(json.encode(Save(won)))
  tab.set_storage_full(true)
  for (key, use) in [("g", guide), ("m", sound)] {
    for _ in 0..use.presses_while_full() { tab.press(key) }
  }

  tab.click("Continue morning 5")
  expect tab.is_visible(unsaved)

  tab.set_storage_full(false)
  if rival is some(other) {
    scores = Best { grams: other.grams, season_grams: other.season_grams }
    tab.store(:local, "best", json.encode(scores), is_heard: is_heard)
  }

  if guide is not :pressed(_, _) or sound is not :pressed(_, _) {
    (shows_guide, has_sound) = (guide is :pressed(_, _), sound is :pressed(_, _))
    settings = "\{\"shows_guide\":{shows_guide},\"has_sound\":{has_sound}\}"
    tab.store(:local, "preferences", settings, is_heard: is_heard)
  }

  tab.click("Start a new season")
  expect tab.count(role(:alert)) == 0
  for (key, use) in [("g", guide), ("m", sound)] {
    for _ in 0..use.presses_with_room() { tab.press(key) }
  }

  tab.reload()
  (morning, season) = (max(180, rival?.grams else 0), max(560, rival?.season_grams else 0))
  expect tab.is_visible("Your best morning is {morning} g, and your best season {season} g.")
  expect tab.attribute("Sound", "aria-pressed") == "{sound.ends_on()}"
  tab.click("Continue morning 1")
  expect (tab.count(css(".cue")) == 1) == guide.ends_on()
}

test "a setting that's changed once there's room spares another tab's, and ends the notice" {
  tab = open_with("")
  tab.set_storage_full(true)
  tab.press("m")
  tab.set_storage_full(false)
  tab.store(:local, "preferences", `{"shows_guide":false,"has_sound":true}`)
  tab.press("m")
  expect tab.stored(:local, "preferences") == `{"shows_guide":false,"has_sound":true}`
  expect tab.count(role(:alert)) == 0
}

test "a season of seven splashes shows both best scores, and changes neither" {
  set_time_limit(120s)
  scores = `{"grams":90,"season_grams":300}`
  tab = open_with("")
  tab.store(:local, "best", scores)
  tab.click("Take wing")
  splash(tab, 7)
  expect tab.is_visible("Your best is 90 g.") and tab.is_visible("Your best season is 300 g.")
  expect tab.stored(:local, "best") == scores
}
