// What a player does at the page, for the page tests to share.
import test_tabs { BrowserTab, becomes_true, css, open_blank_tab }

// A small window and a low frame rate keep the tests quick.
pub fn take_wing() -> BrowserTab {
  tab = open_blank_tab()
  tab.resize(390, 700)
  tab.visit("/")
  tab.set_frame_rate(10)
  tab.click("Take wing")
  tab
}

pub fn cue_becomes(tab: BrowserTab, cue: Str) -> Bool {
  becomes_true(15s, () => tab.texts(css(".cue strong")) == [cue])
}
