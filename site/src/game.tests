import json
import test_tabs { becomes_true, css, open_tab, wait }
import ./rules/save { Save }
import ./seeds { Seeds }
import ./support/pilot { fly }
import ./support/player {
  await_verdict, beside_the_first_seam, continue_an_old_season, hold, last_cue_of_a_flare,
  open_with, reload_and_continue, splash, take_aim, take_up, take_wing,
}
import ./support/screen { is_on_screen, phones }
import ./support/seating { ChosenSeeds }
import ./support/setups { about_to_win, after_a_barge, season_of, usual_seams }

with test_tabs, Seeds = ChosenSeeds {}

// She sinks 0.45 m a second, and this far from the cliff, time runs at 0.7 of life's speed.
test "a second's glide loses the same height on a slow screen and a fast one" {
  set_time_limit(120s)
  tab = take_wing()
  tab.set_frame_rate(each(10, 40, 144))
  wait(1050ms)
  expect tab.texts(css(".gauges dd")) == ["9.0 m/s", "12.2 m"]
}

test "a frame that hangs for a second costs her only a tenth of one" {
  tab = take_wing()
  tab.set_frame_rate(1)
  wait(10500ms)
  expect tab.texts(css(".gauges dd")) == ["9.0 m/s", "12.2 m"]
}

test "the flock comes back while the verdict of a crash still shows" {
  set_time_limit(120s)
  tab = take_wing()
  await_verdict(tab)
  expect tab.texts(css(".tally dd")) == ["0 g", "1 of 7", "0", "60"]
  expect becomes_true(15s, () => tab.texts(css(".tally dd")) == ["0 g", "1 of 7", "38", "22"])
}

test "a reload in flight keeps the swoop before it, and the morning's replay has all seven" {
  set_time_limit(120s)
  tab = take_up(after_a_barge())
  hold(tab, "down", 1s)
  reload_and_continue(tab, morning: 2)
  expect tab.texts(css(".tally :is(p, dd)"))
    == ["Morning 2 of 5 · Needs 80 g", "16 g", "2 of 7", "40", "20"]
  expect tab.texts(css(".gauges dd")) == ["9.3 m/s", "12.5 m"]
  expect tab.stored(:local, "season") == json.encode(Save(after_a_barge()))

  splash(tab, 6)
  expect tab.texts(css(".review > section tbody td:last-child"))
    == ["16 g"] + List<Text>.filled(6, "0 g")
}

test "a reload just after a crash, before its card shows, doesn't undo it" {
  set_time_limit(120s)
  tab = take_wing()
  expect becomes_true(20s, () => tab.count(css(".pads")) == 0) and tab.count(css(".verdict")) == 0
  reload_and_continue(tab)
  hold(tab, "down", 1400ms)
  wait(1s)
  expect tab.texts(css(".tally dd")) == ["0 g", "2 of 7", "0", "60"]
  expect tab.has_text(css(".cue"), "Free, wary:")
}

test "a new season replaces the saved one, and opens with 38 perched after any wait at the title" {
  set_time_limit(120s)
  tab = open_with(json.encode(Save(after_a_barge())))
  wait(10s)
  tab.click("New season")
  tab.click("Start a new season")
  opening: List<Text> = ["Morning 1 of 5 · Needs 40 g", "0 g", "1 of 7", "38", "22"]
  expect tab.texts(css(".tally :is(p, dd)")) == opening
  reload_and_continue(tab)
  expect tab.texts(css(".tally :is(p, dd)")) == opening
}

test "a damaged save gives way to a new season, and spares an old best morning and the mute" {
  text = json.encode(Save(after_a_barge()))
  tab = open_with(
    each(
      text.first_bytes(900),
      text.replace(`"middle":8`, `"middle":13`),
      text.replace(`"middle":8`, `"middle":9`),
    )
  )
  tab.store(:local, "best", `{"grams":112}`)
  tab.store(:local, "preferences", `{"shows_guide":true,"has_sound":false}`)
  tab.reload()
  expect tab.texts(css(".title button")) == ["Take wing", "How to land"]
  expect tab.is_visible("Your best morning is 112 g of clay.")
  tab.click("Take wing")
  expect tab.is_visible("Morning 1 of 5 · Needs 40 g")
  expect tab.attribute("Sound", "aria-pressed") == "false"
  expect tab.stored(:local, "best") == `{"grams":112}`
}

test "with storage full, play goes on under the notice, and is all saved once there's room" {
  set_time_limit(120s)
  tab = take_wing()
  tab.set_storage_full(true)
  splash(tab, 1)
  expect tab.is_visible("Your changes couldn't be saved on this device.")
    and tab.is_visible("2 of 7")
  tab.set_storage_full(false)
  splash(tab, 1)
  reload_and_continue(tab)
  expect tab.is_visible("3 of 7")
}

test "two tabs take turns at one season, and neither undoes the other's swoops" {
  set_time_limit(120s)
  first = take_wing()
  second = open_tab("/")
  second.resize(390, 700)
  second.set_frame_rate(10)
  splash(first, 1)
  for (tab, other) in [(second, first), (first, second)] {
    tab.click("Continue morning 1")
    splash(tab, 1)
    expect other.count(css(".title")) == 1
  }

  expect first.is_visible("4 of 7")
}

test "a season from before she could lean keeps its 24 g, and her next landing has its taste" {
  set_time_limit(120s)
  tab = continue_an_old_season()
  expect tab.texts(css(".tally dd"))[..2] == ["24 g", "2 of 7"]
  take_aim(tab, beside_the_first_seam)
  expect last_cue_of_a_flare(tab, "Flare now!") == "Hold it… Free: ochre clay Perfect 32 g"
  expect tab.texts(css(".verdict header, .grams")) == ["56 g", "Perfect +32 g"]
  reload_and_continue(tab)
  expect tab.texts(css(".tally dd"))[..2] == ["56 g", "3 of 7"]
  splash(tab, 5)
  expect tab.texts(css(".review > section tbody td:last-child"))[..3] == ["24 g", "32 g", "0 g"]
}

const question = "Give up this season?"

test "a new season is asked about first, and declining keeps the saved one" {
  set_time_limit(120s)
  save = json.encode(Save(after_a_barge()))
  tab = open_with(save)
  tab.click("New season")
  expect tab.is_visible(question) and tab.is_focused("Keep it")
  expect tab.has_text(css("dialog"), "She’s on morning 2, with 56 g in all.")
  if each(true, false) { tab.click("Keep it") } else { tab.press("escape") }
  expect tab.count(css("dialog")) == 0 and tab.stored(:local, "season") == save

  tab.click("Continue morning 2")
  expect tab.texts(css(".tally dd"))[..2] == ["16 g", "2 of 7"]
  reload_and_continue(tab, morning: 2)
  expect tab.texts(css(".tally dd"))[..2] == ["16 g", "2 of 7"]
}

test "agreeing to a new season starts morning 1, and the one given up isn't her best" {
  set_time_limit(120s)
  tab = open_with(json.encode(Save(after_a_barge())))
  tab.store(:local, "best", `{"grams":40,"season_grams":12}`)
  tab.click("New season")
  for (width, height) in phones {
    tab.resize(width, height)
    expect is_on_screen(tab.bounding_box("Start a new season"), width, height)
  }

  tab.click("Start a new season")
  expect tab.is_visible("Morning 1 of 5 · Needs 40 g")
  expect tab.stored(:local, "best") == `{"grams":40,"season_grams":12}`
  tab.key_down("down")
  expect tab.attribute("Dive", "aria-pressed") == "true"
}

type Stage = unflown | one_splash | at_dawn | won | lost

fn season_at(stage: Stage) -> Season {
  var played = match stage {
    :at_dawn => season_of([[36, 4]])
    :won => about_to_win()
    else => Season(usual_seams, 1)
  }

  played.pass_night(1)
  if stage is :one_splash | :won { fly(edit played, :splash) }
  if stage == :lost {
    for _ in 0..7 { fly(edit played, :splash) }
  }

  played
}

test "nothing is asked if the saved season is won or lost, or none of its swoops has ended" {
  set_time_limit(120s)
  stage = each(Stage.all)
  tab = open_with(json.encode(Save(season_at(stage))))
  tab.click("New season")
  is_asked = stage is :one_splash | :at_dawn
  expect tab.is_visible(question) == is_asked
  expect tab.is_visible("Morning 1 of 5 · Needs 40 g") == not is_asked
}

test "while one tab asks about a new season, another plays on, and declining keeps its swoops" {
  set_time_limit(120s)
  playing = take_up(after_a_barge())
  asking = open_tab("/")
  asking.resize(390, 700)
  asking.set_frame_rate(10)
  asking.click("New season")
  splash(playing, 1)
  asking.click("Keep it")
  asking.click("Continue morning 2")
  expect asking.is_visible("3 of 7")
}

test "damaged best scores and settings spare the season" {
  tab = open_with(json.encode(Save(after_a_barge())))
  tab.store(:local, "best", "\{")
  tab.store(:local, "preferences", "[1]")
  tab.reload()
  expect tab.is_visible("Continue morning 2") and not tab.has_text(css(".title"), "Your best")
  expect tab.attribute("Sound", "aria-pressed") == "true"
}

test "another tab's damaged season leaves this one at its card, and is then saved over" {
  set_time_limit(120s)
  tab = take_wing()
  splash(tab, 2)
  await_verdict(tab)
  tab.store(:local, "season", "\{")
  wait(1s)
  expect tab.count(css(".verdict")) == 1 and tab.is_visible("3 of 7")
  tab.click("Come round again")
  reload_and_continue(tab)
  expect tab.is_visible("4 of 7")
}
