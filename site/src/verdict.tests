import test_tabs { becomes_true, css, wait }
import ./rules/season { Season }
import ./seeds { Seeds }
import ./support/pilot { fly }
import ./support/player {
  await_verdict, cue_becomes, flare_at, free_red_earth, hold, last_cue_of_a_flare, take_up_among,
  take_wing, take_wing_among,
}
import ./support/seating { ChosenSeeds, one_on_the_way, row }
import ./support/setups { usual_seams }

with test_tabs, Seeds = ChosenSeeds {}

test "a flare on cue lands gently, and letting go of Space doesn't dismiss the card" {
  set_time_limit(120s)

  // These are the times of the cue, and of her landing and its card.
  tab = take_wing_among([free_red_earth, one_on_the_way(6.4s, 6.8s), one_on_the_way(9.6s, 10.8s)])
  hold(tab, "down", 1400ms)
  expect cue_becomes(tab, "Flare now!") and tab.texts(css(".tally dd"))[2..] == ["37", "23"]
  flare_at(tab, "Flare now!")
  expect tab.texts(css(".verdict header")) == ["Perfect +12 g"]
  expect tab.is_visible("12 bites of red earth, at 1 g each")
  expect tab.texts(css(".verdict dd")) == ["2.2 m/s", "11°"]
  expect tab.texts(css(".tally dd")) == ["12 g", "1 of 7", "38", "22"]

  tab.press("enter")
  expect tab.count(css(".verdict")) == 0 and tab.is_visible("2 of 7")
  expect tab.attribute("Flare", "aria-pressed") == "false"
}

test "a later flare is firm" {
  set_time_limit(120s)
  tab = take_wing()
  hold(tab, "down", 1200ms)
  flare_at(tab, "Flare now to barge in!")
  expect tab.texts(css(".verdict header")) == ["Firm +4 g"]
}

test "a flare just after she hits neither saves the crash nor skips its card" {
  set_time_limit(120s)

  // That's from the last cue until she hits.
  tab = take_wing_among([one_on_the_way(11s, 12.6s)])
  expect cue_becomes(tab, "Too late!") and tab.texts(css(".tally dd"))[2..] == ["37", "23"]
  expect becomes_true(20s, () => tab.count(css(".pads")) == 0)
  tab.press("space")
  await_verdict(tab)
  expect tab.texts(css(".verdict header")) == ["Crash No clay"]

  // Her glide holds the speed that she set out with, and slopes down by three degrees.
  expect tab.texts(css(".verdict dd")) == ["9.0 m/s", "93°"]
  expect tab.attribute(css(".verdict dl > :first-child circle"), "cx") == "90"
  expect tab.attribute(css(".verdict dl > :last-child circle"), "cx") == "93"
  expect tab.has_text(css(".verdict p"), "37 birds fled the bank.")
}

test "a swoop that never reaches the cliff has no speed or angle to show" {
  set_time_limit(120s)
  tab = take_wing()
  flare_at(tab, "Dive and bank to aim the ring")
  expect tab.texts(css(".verdict header")) == ["Fell short No clay"]
  expect tab.count(css(".verdict dd")) == 0
}

test "a flare just after she hits doesn't press the button that was last clicked" {
  set_time_limit(120s)
  tab = take_wing()
  tab.click("Sound")
  expect becomes_true(20s, () => tab.count(css(".pads")) == 0)
  tab.press("space")
  expect tab.attribute("Sound", "aria-pressed") == "false"
}

test "after a pause just as she hits, the card still gets the focus" {
  set_time_limit(120s)
  tab = take_wing()
  expect becomes_true(20s, () => tab.count(css(".pads")) == 0)
  tab.press("escape")
  wait(2s)
  tab.press("escape")
  await_verdict(tab)
  expect tab.is_focused("Come round again")
}

test "wherever the focus was, late flares and pauses change nothing, and Enter then goes on" {
  set_time_limit(120s)
  tab = take_wing()
  tab.focus(each("Sound", "Pause and help"))
  does_pause = each(false, true)
  tab.key_down("down")
  expect becomes_true(20s, () => tab.count(css(".pads")) == 0)
  tab.key_up("down")
  for _ in 0..3 {
    tab.press("space")
    expect tab.count(css(".help")) == 0 and tab.attribute("Sound", "aria-pressed") == "true"
    if does_pause {
      tab.press("escape")
      wait(1s)
      tab.press("escape")
    }

    wait(200ms)
  }

  await_verdict(tab)
  tab.press("enter")
  expect tab.is_visible("2 of 7")
}

test "after a crash, the cue and the card both halve her bites" {
  set_time_limit(120s)
  tab = take_wing()
  await_verdict(tab)
  expect tab.is_visible("Every ledge is wary for her next swoop.")

  // This lets the flock come back.
  wait(8s)
  tab.click("Come round again")
  hold(tab, "down", 1400ms)
  expect last_cue_of_a_flare(tab, "Flare now!").contains(", wary: ")
  expect tab.has_text(css(".verdict .wary"), "A wary ledge: half her bites.")
}

test "after a crash, a squeeze beside the white clay gets half a meal and half a taste" {
  set_time_limit(120s)
  var season = Season(usual_seams, 1)
  fly(edit season, :crash)

  // The flock is back by the time that she reaches step 3, whose nearest opening is ochre.
  tab = take_up_among(season, [row(3, "??##.??", from: 9s, to: 10s)])
  hold(tab, "down", 1400ms)
  expect last_cue_of_a_flare(tab, "Flare now!")
    == "Hold it… Taken, wary: red earth Gentle 10 g · Firm 2 g"
  expect tab.texts(css(".verdict :is(header, small)")) == [
    "Squeezed in +10 g",
    "3 bites of ochre clay, at 2 g each",
    "A taste: 1 bite of white clay, at 4 g",
    "A wary ledge: half her bites.",
  ]
}

test "with both dive and flare held, the flare wins, and she falls short" {
  set_time_limit(120s)
  tab = take_wing()
  for key in each(["down", "up"], ["up", "down"]) { tab.key_down(key) }
  expect ["Dive", "Flare"].all(pad => tab.attribute(pad, "aria-pressed") == "true")
  expect tab.texts(css(".cue strong")) == ["Too early. Let go!"]
  await_verdict(tab)
  expect tab.texts(css(".verdict :is(h2, p)"))
    == ["Fell short", "She ran out of speed before she got there. Flare later."]
}

test "a dive that's held is warned of the river, and ends in a splash" {
  set_time_limit(120s)
  tab = take_wing()
  tab.key_down("down")
  expect cue_becomes(tab, "Mind the river!")
  await_verdict(tab)
  expect tab.texts(css(".verdict :is(h2, p)"))
    == ["Splash", "She hit the river. Pull out of the dive sooner."]
}

test "a gentle touch on bare clay gets no foothold, and its card still has her speed and angle" {
  set_time_limit(120s)
  tab = take_wing()
  flare_at(tab, "Flare now!")
  expect tab.texts(css(".verdict :is(header, p)")) == [
    "No foothold No clay",
    "There was nothing to grip. Aim at a ledge. A late flare arrives lower.",
  ]
  expect tab.texts(css(".verdict dd")) == ["2.1 m/s", "11°"]
}
