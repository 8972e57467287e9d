import test_tabs { becomes_true, css, wait }
import ./player { await_verdict, take_wing }

with test_tabs

// She sinks 0.45 m a second, and this far from the cliff, time runs at 0.7 of life's speed.
test "a second's glide loses the same height on a slow screen and a fast one" {
  set_time_limit(120s)
  tab = take_wing()
  tab.set_frame_rate(each(10, 40, 144))
  wait(1050ms)
  expect tab.texts(css(".gauges dd")) == ["9.0 m/s", "12.2 m"]
}

test "a frame that hangs for a second costs her only a tenth of one" {
  tab = take_wing()
  tab.set_frame_rate(1)
  wait(10500ms)
  expect tab.texts(css(".gauges dd")) == ["9.0 m/s", "12.2 m"]
}

test "the flock comes back while the verdict of a crash still shows" {
  set_time_limit(120s)
  tab = take_wing()
  await_verdict(tab)
  expect tab.texts(css(".tally dd")) == ["0 g", "1 of 7", "0", "60"]
  expect becomes_true(15s, () => tab.texts(css(".tally dd")) == ["0 g", "1 of 7", "38", "22"])
}
