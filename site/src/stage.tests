import test_tabs { BoundingBox, BrowserTab, css, wait }
import ./rules/bank { Foothold, Ledge, Step, footholds }
import ./rules/flight { Controls, Flight }
import ./rules/morning { set_out }
import ./rules/vector { Vector }
import ./scene/camera { Camera, Point, eye_behind }
import ./seeds { Seeds }
import ./support/player {
  Aim, after_four_barges, at_the_right_seam, at_the_top_left_seam, await_verdict,
  before_a_full_ledge, beside_the_first_seam, continue_an_old_season, cue_becomes, flare_at,
  full_top_left_ledge, hold, take_aim, take_wing, take_wing_among, taken_right_seam, top_left_seam,
}
import ./support/screen { Color, phones, scarlet, stage_color }
import ./support/seating { ChosenSeeds, row, ticks_in }
import ./support/setups { uneaten }

with test_tabs, Seeds = ChosenSeeds {}

const ring_green = Color { red: 109, green: 255, blue: 156 }
const ring_amber = Color { red: 255, green: 194, blue: 51 }
const arrow_pink = Color { red: 255, green: 110, blue: 240 }
const alarm_yellow = Color { red: 255, green: 244, blue: 92 }
const wing_yellow = Color { red: 255, green: 203, blue: 31 }
const tail_red = Color { red: 224, green: 40, blue: 32 }
const white_clay = Color { red: 252, green: 246, blue: 230 }
const ochre_clay = Color { red: 232, green: 172, blue: 68 }

// The lumps of clay lie this far below their foothold, in meters.
const lump_height = -0.45

// Looks down the middle of the picture, where the ring and her foothold are if she flies straight.
fn middle_has(tab: BrowserTab, color: Color) -> Bool {
  for y in 150..330 by 4 {
    if stage_color(tab, Point { x: 195.0, y: F64(y) }) == color { return true }
  }

  false
}

fn camera_at(tab: BrowserTab, eye: Vector) -> Camera {
  stage = tab.bounding_box(css(".stage"))
  Camera { eye, width: stage.width, height: stage.height }
}

fn camera_behind(tab: BrowserTab, flight: Flight) -> Camera { camera_at(tab, eye_behind(flight)) }

// Once she has landed, the camera should settle this many meters from her. The tests keep their own
// figure, so that they notice a change to the camera's.
const close_up_meters = 8.5

// This measures from her foothold.
fn close_up(tab: BrowserTab) -> Camera { camera_at(tab, Vector { z: -close_up_meters }) }

fn color_of(tab: BrowserTab, camera: Camera, place: Vector) -> Color {
  stage_color(tab, camera.project(place))
}

test "the ring turns green with the cue to flare, and amber with the cue to barge in" {
  set_time_limit(120s)
  tab = take_wing()
  expect cue_becomes(tab, "Get ready to flare…") and not middle_has(tab, ring_green)
  expect cue_becomes(tab, "Flare now!") and middle_has(tab, ring_green)
  expect cue_becomes(tab, "Flare now to barge in!") and middle_has(tab, ring_amber)
}

test "she squeezes in beside a taken foothold, and the camera finds the yellow of her wing" {
  set_time_limit(120s)
  tab = take_wing_among([row(3, ".#?????")])
  hold(tab, "down", 1400ms)
  hold(tab, "left", 200ms)
  expect cue_becomes(tab, "Flare now!") and tab.is_visible("Taken: red earth")
  flare_at(tab, "Flare now!")
  wait(2s)
  expect tab.texts(css(".verdict header")) == ["Squeezed in +6 g"]
  expect middle_has(tab, wing_yellow)
  expect not is_seen_leaning(tab, -0.25) and not is_seen_leaning(tab, 0.25)
}

// Her flight once she has taken that aim from the right, and then glided for a while.
fn flight_after(swoops_done: Int, aim: Aim, glide: Duration = 0s) -> Flight {
  var swoop = set_out(swoops_done, :right)
  for _ in 0..ticks_in(aim.dive_for) { swoop.tick(Controls { wings: :diving }) }
  for _ in 0..ticks_in(aim.bank_for) { swoop.tick(Controls { bank: aim.bank }) }
  for _ in 0..ticks_in(glide) { swoop.tick(Controls {}) }
  swoop.flight()
}

// The steps of a ledge that have the arrow over them, as they're seen from behind that flight.
fn marked_steps(tab: BrowserTab, flight: Flight, ledge: Ledge) -> List<Step> {
  // If the page has flown her differently, this would look in the wrong places.
  expect tab.texts(css(".gauges dd"))
    == ["{flight.speed.to_fixed(1)} m/s", "{flight.position.y.to_fixed(1)} m"]

  camera = camera_behind(tab, flight)
  footholds
    .filter(at => at.ledge == ledge)
    .filter(at => color_of(tab, camera, at.position() + Vector { y: 0.1 }) == arrow_pink)
    .map(at => at.step)
}

test "an arrow marks the opening where she'd squeeze in, unless the ring is turned off" {
  set_time_limit(120s)
  tab = take_wing_among([taken_right_seam])
  take_aim(tab, at_the_right_seam)
  shows_ring = each(true, false)
  wait(3800ms)
  if not shows_ring { tab.press("g") }
  wait(100ms)
  flight = flight_after(0, at_the_right_seam, glide: 3900ms)
  expect marked_steps(tab, flight, 5) == if shows_ring { [0] } else { [] }
  expect tab.count(css(".cue b")) == if shows_ring { 1 } else { 0 }
}

test "no arrow marks a full ledge" {
  set_time_limit(120s)
  tab = before_a_full_ledge()
  take_aim(tab, at_the_top_left_seam)
  expect tab.is_visible("Ledge full: white clay")
  expect marked_steps(tab, flight_after(4, at_the_top_left_seam), top_left_seam.ledge) == []
}

test "a finger that's still on a pad as the swoop ends holds nothing in the next" {
  set_time_limit(120s)
  tab = take_wing()
  tab.finger_down("Dive", 30.0, 30.0)
  await_verdict(tab)
  tab.finger_up()
  tab.tap("Come round again")
  expect tab.attribute("Dive", "aria-pressed") == "false"
}

test "pressing things at random breaks nothing" {
  set_time_limit(120s)
  take_wing().run_random_steps(30)
}

test "from her very start, the cliff shows which ledge is wary, and the clay under a perched bird" {
  set_time_limit(120s)
  tab = after_four_barges([full_top_left_ledge, row(4, "?#?????")])
  tab.press("escape")
  tab.resize(1280, 800, pixel_ratio: 2.0)
  wait(300ms)
  camera = camera_behind(tab, set_out(4, :right).flight())
  wary = footholds.filter(
    at => color_of(tab, camera, at.position() + Vector { y: 0.95 }) == alarm_yellow
  )
  expect wary.has(top_left_seam) and wary.all(at => at.ledge == top_left_seam.ledge)
  expect white_lumps(tab, camera, top_left_seam) == 1
  expect white_lumps(tab, camera, Foothold { ledge: 4, step: 1 }) == 3
}

fn white_lumps(tab: BrowserTab, camera: Camera, foothold: Foothold) -> Int {
  [-0.225, 0.0, 0.225].count(
    x => color_of(tab, camera, foothold.position() + Vector { x, y: lump_height }) == white_clay
  )
}

// Whether her shoulder is that many meters to the right of her foothold, and clear of the card.
fn is_seen_leaning(tab: BrowserTab, meters: F64) -> Bool {
  at = close_up(tab).clear_of_the_card(1.0).project(Vector { x: meters, y: 0.1 })
  around = BoundingBox { x: at.x - 30.0, y: at.y - 30.0, width: 60.0, height: 60.0 }
  stage_color(tab, at) == scarlet and not around.overlaps(tab.bounding_box(css(".verdict")))
}

test "from the left of the white clay she's seen to lean to the right, on any phone" {
  set_time_limit(120s)
  tab = take_wing_among([row(0, "?.?????")])
  hold(tab, "down", 2000ms)
  hold(tab, "left", 1600ms)
  flare_at(tab, "Flare now!")
  expect tab.texts(css(".verdict :is(header, small)")) == [
    "Perfect +32 g",
    "12 bites of ochre clay, at 2 g each",
    "A taste: 2 bites of white clay, at 4 g each",
  ]

  wait(2s)
  for (width, height) in phones {
    tab.resize(width, height)
    wait(200ms)
    expect is_seen_leaning(tab, 0.25) and not is_seen_leaning(tab, -0.25)
  }
}

test "from the right of the white clay she's seen to lean to the left" {
  set_time_limit(120s)
  tab = continue_an_old_season()
  take_aim(tab, beside_the_first_seam)
  flare_at(tab, "Flare now!")
  wait(2s)
  expect is_seen_leaning(tab, -0.25) and not is_seen_leaning(tab, 0.25)
}

test "up close, her tail hangs in front of the hollows that she's left, which are lit from above" {
  set_time_limit(120s)
  tab = after_four_barges([full_top_left_ledge])
  take_aim(tab, at_the_top_left_seam)
  flare_at(tab, "Flare now!")
  wait(2s)
  tab.resize(1280, 800)
  wait(100ms)
  camera = close_up(tab)
  expect color_of(tab, camera, Vector { x: 0.18, y: lump_height }) == tail_red
  expect color_of(tab, camera, Vector { x: 0.525, y: lump_height }) == ochre_clay
  roof = color_of(tab, camera, Vector { x: -0.225, y: lump_height + 0.05 })
  floor = color_of(tab, camera, Vector { x: -0.225, y: lump_height - 0.05 })
  expect 100 < roof.red < floor.red - 40
}

test "at 740 by 360, the ledges are drawn enlarged from her very start" {
  set_time_limit(120s)
  tab = take_wing()
  tab.press("escape")
  tab.resize(740, 360, pixel_ratio: 2.0)
  wait(300ms)
  start = set_out(0, :right).flight()
  camera = camera_behind(tab, start).aiming_from(start.distance())
  for seam in footholds.filter(at => uneaten.own_clay(at) == :white) {
    expect color_of(tab, camera, seam.position() + Vector { y: lump_height }) == white_clay
  }
}

test "the camera and the style sheets agree on the heights at which a screen is short" {
  set_time_limit(120s)
  tab = take_wing()
  start = set_out(0, :right).flight()
  for height in [544, 545] {
    tab.resize(740, height)
    camera = camera_behind(tab, start)
    has_small_cue = tab.bounding_box(css(".cue")).height < 50.0
    expect has_small_cue == (height == 544)
    expect has_small_cue == (camera.aiming_from(start.distance()) != camera)
  }

  await_verdict(tab)
  for height in [640, 641] {
    tab.resize(740, height)
    has_side_card = tab.bounding_box(css(".verdict")).x > 740.0 / 2.0
    expect has_side_card == (height == 640)
    expect has_side_card == (close_up(tab).clear_of_the_card(1.0) != close_up(tab))
  }
}
