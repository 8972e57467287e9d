import test_tabs { BrowserTab, TestColor, css, wait }
import ./player { fly_a_morning, take_wing }
import ./replay/plate { Plate, shortened }
import ./rules/vector { Vector }

with test_tabs

fn color_at(tab: BrowserTab, place: Vector) -> TestColor {
  box = tab.bounding_box(css("#plate"))
  degrees = tab.value("Turn the view").to_float() else panic("the slider has no number")
  at = Plate { width: box.width, height: box.height, turn: degrees.to_radians() }.project(
    shortened(place)
  )
  tab.color_at(css("#plate"), at.x, at.y)
}

// The first swoop sets out from here, and its shapes are red.
fn shows_first_swoop(tab: BrowserTab) -> Bool {
  color = color_at(tab, Vector { x: 1.5, y: 12.5, z: -52.0 })
  color.r > 60 and color.r > color.g + 30
}

test "a morning ends in a replay that can be turned, rewound and saved, and then another begins" {
  set_time_limit(120s)
  tab = take_wing()
  fly_a_morning(tab)
  tab.resize(1280, 800)
  expect tab.texts(css("h1")) == ["This morning she ate 12 g of clay"]
  wait(1s)
  expect shows_first_swoop(tab)

  tab.point_at(css("#plate"), 300.0, 300.0)
  tab.pointer_down()
  tab.point_at(css("#plate"), 200.0, 300.0)
  tab.pointer_up()
  wait(200ms)
  expect tab.value("Turn the view") == "80" and shows_first_swoop(tab)

  tab.click("Replay")
  tab.click("Save picture")
  wait(2s)
  expect tab.downloads().map(file => file.name) == ["clay-lick.png"]

  tab.click("Fly another morning")
  expect tab.texts(css(".tally dd")) == ["0 g", "1 of 7", "38", "22"]
}
