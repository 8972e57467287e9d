// What a player does at the page, for the page tests to share.
import json
import test_tabs { BrowserTab, becomes_true, css, open_blank_tab, wait }
import ../rules/bank { Foothold }
import ../rules/save { Save }
import ../rules/season { Season }
import ./setups { after_barges, save_from_before_tastes, uneaten, usual_seams }

pub const unsaved = "Your changes couldn't be saved on this device."

// A small window and a low frame rate keep the tests quick.
pub fn open_with(save: Str) -> BrowserTab {
  tab = open_blank_tab()
  tab.resize(390, 700)
  tab.store(:local, "season", save)
  tab.visit("/")
  tab.set_frame_rate(10)
  tab
}

pub fn take_up(season: Season) -> BrowserTab {
  tab = open_with(json.encode(Save(season)))
  tab.click("Continue morning {season.morning_number()}")
  tab
}

// Starts a season whose seams the tests know, from the right of the middle.
pub fn take_wing() -> BrowserTab {
  tab = open_with(json.encode(Save { lick: uneaten, past: [], swoops: [], side: :right }))
  tab.click("Continue morning 1")
  tab
}

pub fn reload_and_continue(tab: BrowserTab, morning: Int = 1) {
  tab.reload()
  tab.set_frame_rate(10)
  tab.click("Continue morning {morning}")
}

pub fn cue_becomes(tab: BrowserTab, cue: Str) -> Bool {
  becomes_true(15s, () => tab.texts(css(".cue strong")) == [cue])
}

// Glides until the cue, flares, and holds that until the verdict shows.
pub fn flare_at(tab: BrowserTab, cue: Str) {
  expect cue_becomes(tab, cue)
  tab.key_down("space")
  await_verdict(tab)
  tab.key_repeat("space")
  tab.key_up("space")
}

// The neighbors go on moving while she flares, so only the cue's last reading has to come true.
pub fn last_cue_of_a_flare(tab: BrowserTab, cue: Str) -> Text {
  expect cue_becomes(tab, cue)
  tab.key_down("up")
  var reading = ""
  while tab.texts(css(".cue")) is [shown] {
    reading = shown
    wait(100ms)
  }

  tab.key_up("up")
  await_verdict(tab)
  reading
}

pub fn await_verdict(tab: BrowserTab) {
  expect becomes_true(20s, () => tab.count(css(".verdict")) == 1)
}

pub fn hold(tab: BrowserTab, key: Str, time: Duration) {
  tab.key_down(key)
  wait(time)
  tab.key_up(key)
}

// Lands perfectly on red earth, for 12 g, and then dives into the river six times.
pub fn fly_a_morning(tab: BrowserTab) {
  hold(tab, "down", 1400ms)
  flare_at(tab, "Flare now!")
  tab.click("Come round again")
  splash(tab, 6)
}

pub fn splash(tab: BrowserTab, times: Int) {
  for _ in 0..times {
    tab.key_down("down")
    await_verdict(tab)
    tab.key_up("down")
    tab.press("enter")
  }
}

// The nearest opening to this foothold is red earth.
pub fn aim_at_taken_white_clay(tab: BrowserTab) {
  hold(tab, "down", 1000ms)
  hold(tab, "right", 600ms)
}

// It takes until the fifth swoop for a ledge to fill. This leaves the ring on its white clay.
pub fn aim_at_a_full_ledge(tab: BrowserTab) {
  splash(tab, 4)
  aim_at_the_top_left_seam(tab)
}

// Four barges have left this foothold with two bites of white clay, and its ledge wary.
pub const barged = Foothold { ledge: 6, step: 3 }

// The second reload happens to seat the neighbors so that they fill that ledge.
pub fn after_four_barges(at: Foothold = barged) -> BrowserTab {
  tab = open_with(json.encode(Save { ..Save(after_barges(4, at)), side: :right }))
  tab.reload()
  reload_and_continue(tab)
  tab
}

pub fn aim_at_the_top_left_seam(tab: BrowserTab) {
  hold(tab, "down", 500ms)
  hold(tab, "left", 2600ms)
}

// The seventh reload happens to leave the first ledge's right-hand ochre free when she gets there.
pub fn continue_an_old_season() -> BrowserTab {
  tab = open_with(save_from_before_tastes())
  for _ in 0..6 { tab.reload() }
  reload_and_continue(tab)
  tab
}

pub fn aim_beside_the_first_seam(tab: BrowserTab) {
  hold(tab, "down", 2000ms)
  hold(tab, "left", 1300ms)
}

// She squeezes onto a full and wary ledge, for the last of the ochre to the right of its white
// clay.
pub fn with_the_longest_card() -> BrowserTab {
  tab = after_four_barges(at: Foothold { ..barged, step: 4 })
  hold(tab, "down", 500ms)
  hold(tab, "left", 2400ms)
  flare_at(tab, "Flare now!")
  tab
}
