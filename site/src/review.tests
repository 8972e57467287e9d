import test_tabs { BrowserTab, TestColor, css, wait }
import ./replay/plate { Plate, shortened }
import ./rules/bank { Foothold }
import ./rules/vector { Vector }
import ./seeds { Seeds }
import ./support/player {
  fly_a_morning, free_red_earth, reload_and_continue, splash, take_up, take_wing, take_wing_among,
}
import ./support/seating { ChosenSeeds }
import ./support/setups { about_to_win, after_barges }

with test_tabs, Seeds = ChosenSeeds {}

fn color_at(tab: BrowserTab, place: Vector) -> TestColor {
  box = tab.bounding_box(css("#plate"))
  degrees = tab.value("Turn the view").to_float() else panic("the slider has no number")
  at = Plate { width: box.width, height: box.height, turn: degrees.to_radians() }.project(
    shortened(place)
  )
  tab.color_at(css("#plate"), at.x, at.y)
}

// The first swoop ends here, where she's drawn in scarlet.
fn shows_first_swoop(tab: BrowserTab) -> Bool {
  color = color_at(tab, Vector { x: 1.5, y: 8.8 })
  color.r > 200 and color.g < 80
}

test "a morning ends in a replay that can be filtered, turned and saved, and then a new season begins" {
  set_time_limit(120s)
  tab = take_wing_among([free_red_earth])
  fly_a_morning(tab)
  tab.resize(1280, 800)
  expect tab.texts(css("h1")) == ["This morning she ate 12 g of clay"]
  wait(2s)
  expect shows_first_swoop(tab) and tab.is_visible("That’s your best morning yet.")
  expect tab.stored(:local, "best") == `{"grams":12,"season_grams":12}`
  rows = tab.texts(css(".review > section tbody tr"))
  expect rows == ["1 Perfect 2.2 m/s 11° 12 g"] + [2, 3, 4, 5, 6, 7].map(n => "{n} Splash – – 0 g")

  tab.click(css(".review > section tbody tr:last-child input"))
  wait(2s)
  expect not shows_first_swoop(tab)
  tab.click(css(".review > section tbody tr:first-child input"))
  wait(2s)
  expect shows_first_swoop(tab)

  tab.point_at(css("#plate"), 300.0, 300.0)
  tab.pointer_down()
  tab.point_at(css("#plate"), 200.0, 300.0)
  tab.pointer_up()
  wait(200ms)
  expect tab.value("Turn the view") == "80" and shows_first_swoop(tab)

  tab.click("Replay")
  tab.click("Save picture")
  wait(2s)
  expect tab.downloads().map(file => file.name) == ["clay-lick.png"]

  expect tab.is_visible("She fell 28 g short. Morning 1 of 5 needed 40 g.")
  expect tab.texts(css(".finale :is(h2, tbody tr, p)"))
    == ["The season is lost, with 12 g in all", "1 40 g 12 g", "That’s your best season yet."]
  tab.click("Start a new season")
  expect tab.is_visible("Morning 1 of 5 · Needs 40 g")
  expect tab.texts(css(".tally dd")) == ["0 g", "1 of 7", "38", "22"]
}

test "a poor morning leaves the best one standing, even if another tab flew it" {
  set_time_limit(120s)
  tab = take_wing()
  tab.store(:local, "best", `{"grams":90}`)
  splash(tab, 7)
  expect tab.texts(css("h1")) == ["This morning she ate 0 g of clay"]
  expect tab.is_visible("Your best is 90 g.")
  expect tab.stored(:local, "best") == `{"grams":90}`
  expect not tab.overflows_horizontally(css(".review, .review section > div"))
}

test "a first morning with no clay isn't called her best" {
  set_time_limit(120s)
  tab = take_wing()
  splash(tab, 7)
  expect tab.has_text(css(".review > header"), "She went hungry.")
}

test "the replay is still there after any change to its window's size or sharpness" {
  set_time_limit(120s)
  tab = take_wing_among([free_red_earth])
  fly_a_morning(tab)
  tab.resize(1280, 800)
  wait(2s)
  expect shows_first_swoop(tab)
  for (width, height) in [(1280, 800), (1280, 700), (1400, 700)] {
    for ratio in [1.0, 2.0, 3.0, 1.25, 1.0] {
      tab.resize(width, height, pixel_ratio: ratio)
      wait(200ms)
      expect shows_first_swoop(tab) and tab.color_at(css("#plate"), 30.0, 30.0).a == 255
    }
  }
}

fn has_white_lump(tab: BrowserTab, at: Foothold) -> Bool {
  color_at(tab, at.position() + Vector { y: -0.45 }).b > 200
}

test "a reload comes back to the replay, which shows the clay that's left, and then a night passes" {
  set_time_limit(120s)
  eaten = Foothold { ledge: 5, step: 2 }
  tab = take_up(after_barges(7, eaten))
  reload_and_continue(tab)
  tab.resize(1280, 800)
  wait(300ms)
  expect tab.is_visible("She ate enough. Morning 1 of 5 needed 40 g.")
  expect tab.count(css(".finale")) == 0 and tab.count(css("tbody tr")) == 7
  expect has_white_lump(tab, Foothold { ledge: 7, step: 4 }) and not has_white_lump(tab, eaten)
  expect tab.stored(:local, "best") == `{"grams":52,"season_grams":0}`

  tab.click("Fly the next morning")
  reload_and_continue(tab, morning: 2)
  expect tab.texts(css(".tally :is(p, dd)"))
    == ["Morning 2 of 5 · Needs 80 g", "0 g", "1 of 7", "38", "22"]
}

test "a season that's won lists its five mornings, and its total is kept beside the best morning" {
  set_time_limit(120s)
  tab = take_up(about_to_win())
  tab.store(:local, "best", `{"grams":200,"season_grams":279}`)
  splash(tab, 1)
  expect tab.texts(css(".finale :is(h2, tbody tr, p)")) == [
    "The season is won, with 560 g in all", "1 40 g 40 g", "2 80 g 80 g", "3 120 g 120 g",
    "4 140 g 140 g", "5 160 g 180 g", "That’s your best season yet.",
  ]
  expect not tab.overflows_horizontally(css(".review, .finale > div"))
  tab.resize(1280, 800)
  controls = tab.bounding_box("Save picture")
  expect controls.y + controls.height <= 800.0
  tab.reload()
  expect tab.is_visible("Your best morning is 200 g, and your best season 560 g.")
}

test "a drag turns the view from 55, and stops at 170 and at 10" {
  set_time_limit(120s)
  tab = take_wing()
  splash(tab, 7)
  tab.resize(1280, 800)
  expect tab.value("Turn the view") == "55"
  for (from, to, degrees) in [(720.0, 20.0, "170"), (20.0, 720.0, "10")] {
    tab.point_at(css("#plate"), from, 300.0)
    tab.pointer_down()
    tab.point_at(css("#plate"), to, 300.0)
    tab.pointer_up()
    expect tab.value("Turn the view") == degrees
  }
}
