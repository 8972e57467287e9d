import test_tabs { BoundingBox, BrowserTab, css, wait }
import ./rules/bank { Foothold, footholds }
import ./rules/morning { set_out }
import ./rules/vector { Vector }
import ./scene/camera { Camera, eye_behind }
import ./support/player {
  after_four_barges, aim_at_a_full_ledge, aim_at_taken_white_clay, aim_at_the_top_left_seam,
  aim_beside_the_first_seam, await_verdict, barged, continue_an_old_season, phones, cue_becomes,
  flare_at, hold, take_wing,
}
import ./support/setups { uneaten }

with test_tabs

// Looks down the middle of the picture, where the ring and her foothold are if she flies straight.
fn middle_has(tab: BrowserTab, red: Int, green: Int, blue: Int) -> Bool {
  for y in 150..330 by 4 {
    color = tab.color_at(css(".stage"), 195.0, F64(y))
    if (color.r, color.g, color.b) == (red, green, blue) { return true }
  }

  false
}

test "the ring turns green with the cue to flare, and amber with the cue to barge in" {
  set_time_limit(120s)
  tab = take_wing()
  expect cue_becomes(tab, "Get ready to flare…") and not middle_has(tab, 109, 255, 156)
  expect cue_becomes(tab, "Flare now!") and middle_has(tab, 109, 255, 156)
  expect cue_becomes(tab, "Flare now to barge in!") and middle_has(tab, 255, 194, 51)
}

test "she squeezes in beside a taken foothold, and the camera finds the yellow of her wing" {
  set_time_limit(120s)
  tab = take_wing()
  hold(tab, "down", 1400ms)
  hold(tab, "left", 200ms)
  expect cue_becomes(tab, "Flare now!") and tab.is_visible("Taken: red earth")
  flare_at(tab, "Flare now!")
  wait(2s)
  expect tab.texts(css(".verdict header")) == ["Squeezed in +6 g"]
  expect middle_has(tab, 255, 203, 31)
  expect not is_seen_leaning(tab, -0.25) and not is_seen_leaning(tab, 0.25)
}

// The steps that show the arrow's pink, of a ledge whose first step is at `left` and `y`, in
// pixels.
fn marked_steps(tab: BrowserTab, left: F64, y: F64, spacing: F64) -> List<Int> {
  [0, 1, 2, 3, 4, 5, 6].filter(step => {
    color = tab.color_at(css(".stage"), left + F64(step) * spacing, y)
    (color.r, color.g, color.b) == (255, 110, 240)
  })
}

// The ring is on step 2, in the middle of the picture, and steps 1 to 3 are held.
test "an arrow marks the opening where she'd squeeze in, unless the ring is turned off" {
  set_time_limit(120s)
  tab = take_wing()
  aim_at_taken_white_clay(tab)
  shows_ring = each(true, false)
  wait(3800ms)
  if not shows_ring { tab.press("g") }
  wait(100ms)
  expect marked_steps(tab, 135.0, 248.0, 30.0) == if shows_ring { [0] } else { [] }
  expect tab.count(css(".cue b")) == if shows_ring { 1 } else { 0 }
}

test "no arrow marks a full ledge" {
  set_time_limit(120s)
  tab = take_wing()
  aim_at_a_full_ledge(tab)
  expect tab.is_visible("Ledge full: white clay") and marked_steps(tab, 96.0, 291.0, 20.3) == []
}

test "a finger that's still on a pad as the swoop ends holds nothing in the next" {
  set_time_limit(120s)
  tab = take_wing()
  tab.finger_down("Dive", 30.0, 30.0)
  await_verdict(tab)
  tab.finger_up()
  tab.tap("Come round again")
  expect tab.attribute("Dive", "aria-pressed") == "false"
}

test "pressing things at random breaks nothing" {
  set_time_limit(120s)
  take_wing().run_random_steps(30)
}

test "from her very start, the cliff shows which ledge is wary, and the clay under a perched bird" {
  set_time_limit(120s)
  tab = after_four_barges()
  tab.press("escape")
  tab.resize(1280, 800, pixel_ratio: 2.0)
  wait(300ms)
  wary = footholds.filter(at => color_by(tab, at, Vector { y: 0.95 }) == (255, 244, 92))
  expect wary.has(barged) and wary.all(at => at.ledge == barged.ledge)
  expect white_lumps(tab, barged) == 1 and white_lumps(tab, Foothold { ledge: 4, step: 1 }) == 3
}

// The color that far from a foothold, as her fifth swoop starts.
fn color_by(tab: BrowserTab, foothold: Foothold, offset: Vector) -> (Int, Int, Int) {
  camera = Camera { eye: eye_behind(set_out(4, :right).flight()), width: 1280.0, height: 800.0 }
  at = camera.project(foothold.position() + offset)
  color = tab.color_at(css(".stage"), at.x, at.y)
  (color.r, color.g, color.b)
}

fn white_lumps(tab: BrowserTab, foothold: Foothold) -> Int {
  [-0.225, 0.0, 0.225].count(
    x => color_by(tab, foothold, Vector { x, y: -0.45 }) == (252, 246, 230)
  )
}

// Whether her shoulder is that many meters to the right of her foothold, and clear of the card.
fn is_seen_leaning(tab: BrowserTab, meters: F64) -> Bool {
  stage = tab.bounding_box(css(".stage"))
  camera = Camera { eye: Vector { z: -8.5 }, width: stage.width, height: stage.height }
  at = camera.clear_of_the_card(1.0).project(Vector { x: meters, y: 0.1 })
  color = tab.color_at(css(".stage"), at.x, at.y)
  around = BoundingBox { x: at.x - 30.0, y: at.y - 30.0, width: 60.0, height: 60.0 }
  (color.r, color.g, color.b) == (232, 40, 30)
    and not around.overlaps(tab.bounding_box(css(".verdict")))
}

test "from the left of the white clay she's seen to lean to the right, on any phone" {
  set_time_limit(120s)
  tab = take_wing()
  hold(tab, "down", 2000ms)
  hold(tab, "left", 1600ms)
  flare_at(tab, "Flare now!")
  expect tab.texts(css(".verdict :is(header, small)")) == [
    "Perfect +32 g",
    "12 bites of ochre clay, at 2 g each",
    "A taste: 2 bites of white clay, at 4 g each",
  ]

  wait(2s)
  for (width, height) in phones {
    tab.resize(width, height)
    wait(200ms)
    expect is_seen_leaning(tab, 0.25) and not is_seen_leaning(tab, -0.25)
  }
}

test "from the right of the white clay she's seen to lean to the left" {
  set_time_limit(120s)
  tab = continue_an_old_season()
  aim_beside_the_first_seam(tab)
  flare_at(tab, "Flare now!")
  wait(2s)
  expect is_seen_leaning(tab, -0.25) and not is_seen_leaning(tab, 0.25)
}

test "up close, her tail hangs in front of the hollows that she's left, which are lit from above" {
  set_time_limit(120s)
  tab = after_four_barges()
  aim_at_the_top_left_seam(tab)
  flare_at(tab, "Flare now!")
  wait(2s)
  tab.resize(1280, 800)
  wait(100ms)
  (tail, lump) = (color_near_her(tab, 0.18, -0.45), color_near_her(tab, 0.525, -0.45))
  expect tail == (224, 40, 32) and lump == (232, 172, 68)
  (roof, floor) = (color_near_her(tab, -0.225, -0.4), color_near_her(tab, -0.225, -0.5))
  expect 100 < roof.0 < floor.0 - 40
}

// The color that many meters from her foothold, once the camera has settled on it.
fn color_near_her(tab: BrowserTab, x: F64, y: F64) -> (Int, Int, Int) {
  at = Camera { eye: Vector { z: -8.5 }, width: 1280.0, height: 800.0 }.project(Vector { x, y })
  color = tab.color_at(css(".stage"), at.x, at.y)
  (color.r, color.g, color.b)
}

test "at 740 by 360, the ledges are drawn enlarged from her very start" {
  set_time_limit(120s)
  tab = take_wing()
  tab.press("escape")
  tab.resize(740, 360, pixel_ratio: 2.0)
  wait(300ms)
  start = set_out(0, :right).flight()
  camera =
    Camera { eye: eye_behind(start), width: 740.0, height: 360.0 }.aiming_from(start.distance())
  for seam in footholds.filter(at => uneaten.own_clay(at) == :white) {
    at = camera.project(seam.position() + Vector { y: -0.45 })
    color = tab.color_at(css(".stage"), at.x, at.y)
    expect (color.r, color.g, color.b) == (252, 246, 230)
  }
}
