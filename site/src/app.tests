import test_tabs { css, open_tab, wait }

with test_tabs

test "the first screen shows red clay under a blue sky" {
  tab = open_tab("/")
  wait(100ms)
  sky = tab.color_at(css(".stage"), 1270.0, 4.0)
  clay = tab.color_at(css(".stage"), 700.0, 560.0)
  expect sky.b > sky.r and clay.r > clay.g > clay.b
}
