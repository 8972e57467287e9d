// What a player does at the page, for the page tests to share.
import json
import test_tabs { BrowserTab, becomes_true, css, open_blank_tab, wait }
import ../rules/bank { Foothold }
import ../rules/flight { Bank }
import ../rules/save { Save }
import ../rules/season { Season }
import ./pilot { fly }
import ./seating { Need, choose_seating, row }
import ./setups { after_barges, save_from_before_tastes, uneaten, usual_seams }

pub const unsaved = "Your changes couldn't be saved on this device."

// A small window and a low frame rate keep the tests quick.
pub fn open_with(save: Str) -> BrowserTab {
  tab = open_blank_tab()
  tab.resize(390, 700)
  tab.store(:local, "season", save)
  tab.visit("/")
  tab.set_frame_rate(10)
  tab
}

pub fn continue_from(save: Save) -> BrowserTab {
  tab = open_with(json.encode(save))
  tab.click("Continue morning {save.past.size + 1}")
  tab
}

pub fn take_up(season: Season) -> BrowserTab { continue_from(Save(season)) }

// A season whose seams the tests know, with its first swoop from the right of the middle.
const unflown = Save { lick: uneaten, past: [], swoops: [], side: :right }

pub fn take_wing() -> BrowserTab { continue_from(unflown) }

pub fn take_wing_among(needs: [Need]) -> BrowserTab {
  choose_seating(unflown, needs)
  take_wing()
}

// Her next swoop is from the right, and the neighbors sit as they're needed.
pub fn take_up_among(season: Season, needs: [Need]) -> BrowserTab {
  save = Save { ..Save(season), side: :right }
  choose_seating(save, needs)
  continue_from(save)
}

pub fn reload_and_continue(tab: BrowserTab, morning: Int = 1) {
  tab.reload()
  tab.set_frame_rate(10)
  tab.click("Continue morning {morning}")
}

pub fn cue_becomes(tab: BrowserTab, cue: Str) -> Bool {
  becomes_true(15s, () => tab.texts(css(".cue strong")) == [cue])
}

// Glides until the cue, flares, and holds that until the verdict shows.
pub fn flare_at(tab: BrowserTab, cue: Str) {
  expect cue_becomes(tab, cue)
  tab.key_down("space")
  await_verdict(tab)
  tab.key_repeat("space")
  tab.key_up("space")
}

// The neighbors go on moving while she flares, so only the cue's last reading has to come true.
pub fn last_cue_of_a_flare(tab: BrowserTab, cue: Str) -> Text {
  expect cue_becomes(tab, cue)
  tab.key_down("up")
  var reading = ""
  while tab.texts(css(".cue")) is [shown] {
    reading = shown
    wait(100ms)
  }

  tab.key_up("up")
  await_verdict(tab)
  reading
}

pub fn await_verdict(tab: BrowserTab) {
  expect becomes_true(20s, () => tab.count(css(".verdict")) == 1)
}

pub fn hold(tab: BrowserTab, key: Str, time: Duration) {
  tab.key_down(key)
  wait(time)
  tab.key_up(key)
}

// A dive of 1400 ms from her first start puts the ring on this red earth.
pub const free_red_earth = row(3, "??.????")

// Lands perfectly on `free_red_earth`, for 12 g, and then dives into the river six times.
pub fn fly_a_morning(tab: BrowserTab) {
  hold(tab, "down", 1400ms)
  flare_at(tab, "Flare now!")
  expect tab.texts(css(".verdict header")) == ["Perfect +12 g"]
  tab.click("Come round again")
  splash(tab, 6)
}

pub fn splash(tab: BrowserTab, times: Int) {
  for _ in 0..times {
    tab.key_down("down")
    await_verdict(tab)
    tab.key_up("down")
    tab.press("enter")
  }
}

// She dives from the swoop's start, and then banks.
pub data Aim { dive_for: Duration, bank: Bank, bank_for: Duration }

pub fn take_aim(tab: BrowserTab, aim: Aim) {
  hold(tab, "down", aim.dive_for)
  hold(tab, aim.bank.name, aim.bank_for)
}

// On her first swoop, this puts the ring on the white clay at step 2 of ledge 5.
pub const at_the_right_seam = Aim { dive_for: 1000ms, bank: :right, bank_for: 600ms }

// That white clay is taken, and its nearest opening is the red earth at step 0.
pub const taken_right_seam = row(5, ".###???")

// On her fifth swoop, this puts the ring on the white clay of the top left ledge.
pub const at_the_top_left_seam = Aim { dive_for: 500ms, bank: :left, bank_for: 2600ms }
pub const top_left_seam = Foothold { ledge: 6, step: 3 }
pub const full_top_left_ledge = row(6, "#######")

// A ledge is seldom full before the fifth swoop. This one is, and it's calm and uneaten.
pub fn before_a_full_ledge() -> BrowserTab {
  var season = Season(usual_seams, 1)
  for _ in 0..4 { fly(edit season, :splash) }
  take_up_among(season, [full_top_left_ledge])
}

// The top left seam has two bites left, and its ledge is wary.
pub fn after_four_barges(needs: [Need]) -> BrowserTab {
  take_up_among(after_barges(4, top_left_seam), needs)
}

// On her second swoop, this puts the ring on the ochre to the right of the first ledge's seam.
pub const beside_the_first_seam = Aim { dive_for: 2000ms, bank: :left, bank_for: 1300ms }

// That ochre is free.
pub fn continue_an_old_season() -> BrowserTab {
  text = save_from_before_tastes()
  choose_seating(json.decode<Save>(text), [row(0, "???.???")])
  tab = open_with(text)
  tab.click("Continue morning 1")
  tab
}

// She squeezes onto a full and wary ledge, for the last of the ochre to the right of its white
// clay.
pub fn with_the_longest_card() -> BrowserTab {
  ochre = Foothold { ..top_left_seam, step: 4 }
  tab = take_up_among(after_barges(4, ochre), [full_top_left_ledge])
  take_aim(tab, Aim { ..at_the_top_left_seam, bank_for: 2400ms })
  flare_at(tab, "Flare now!")
  tab
}
