import test_tabs { BoundingBox, BrowserTab, becomes_true, css, wait }
import ./rules/bank { Foothold, footholds }
import ./rules/morning { Side, set_out }
import ./scene/camera { Camera, eye_behind }
import ./seeds { Seeds }
import ./support/pilot { steer }
import ./support/player {
  after_four_barges, at_the_right_seam, at_the_top_left_seam, before_a_full_ledge, cue_becomes,
  flare_at, free_red_earth, full_top_left_ledge, hold, take_aim, take_up, take_wing,
  take_wing_among, taken_right_seam,
}
import ./support/screen { is_on_screen, phones }
import ./support/seating { ChosenSeeds, row }
import ./support/setups { about_to_win }

with test_tabs, Seeds = ChosenSeeds {}

test "the gauges show a dive trading height for speed" {
  tab = take_wing()
  expect tab.texts(css(".gauges dd")) == ["9.0 m/s", "12.5 m"]
  tab.key_down("down")
  wait(1500ms)
  [speed, height] = tab.texts(css(".gauges dd")).filter_map(text => text.cut(' ').0.to_float())
    else panic("a gauge has no figure")

  // A stone that set out at her speed and fell as far would be a little faster, for want of drag.
  stone = (9.0 * 9.0 + 2.0 * 9.8 * (12.5 - height)).sqrt()
  expect 7.0 < height < 8.5 and stone - 0.6 < speed < stone
}

test "the cue counts down to the flare, and on past it" {
  set_time_limit(120s)
  tab = take_wing()
  for cue in [
    "Dive and bank to aim the ring",
    "Get ready to flare…",
    "Flare now!",
    "Flare now to barge in!",
    "Too late!",
  ] {
    expect cue_becomes(tab, cue)
  }
}

// She starts right of the middle, where this dive puts the ring on red earth.
test "a bank takes the ring across the bank or off its right side, and both ways at once cancel" {
  set_time_limit(120s)
  (keys, place) =
    each(("left", "ochre clay"), ("right", "No foothold"), ("left right", "red earth"))
  tab = take_wing()
  hold(tab, "down", 1400ms)
  for key in keys.words() { tab.key_down(key) }
  wait(1600ms)
  expect tab.has_text(css(".cue span"), place)
}

test "a crash moves the whole flock from perched to flying" {
  set_time_limit(120s)
  tab = take_wing()
  expect tab.texts(css(".tally dd")) == ["0 g", "1 of 7", "38", "22"]
  expect becomes_true(15s, () => tab.texts(css(".tally dd")) == ["0 g", "1 of 7", "0", "60"])
}

test "she's told to let go of a flare that's too early" {
  tab = take_wing()
  tab.key_down("space")
  expect tab.is_visible("Too early. Let go!")
}

fn expect_to_fit_phones(tab: BrowserTab) {
  for (width, height) in phones {
    tab.resize(width, height)
    boxes = tab.bounding_boxes(css(".tally, .gauges, .cue, .tools, .pads button, .notices"))
    for i, box in boxes {
      expect is_on_screen(box, width, height)
      expect not boxes[..i].any(other => other.overlaps(box))
    }

    // The cue takes two lines at most.
    expect not tab.overflows_horizontally(css(".cue"))
      and tab.bounding_box(css(".cue")).height < 65.0
  }
}

test "on a small phone, either way up, nothing covers anything else" {
  expect_to_fit_phones(take_wing())
}

test "the cue gives the grams for a taken foothold, and a squeeze then pays them" {
  set_time_limit(120s)
  tab = take_wing_among([taken_right_seam])
  take_aim(tab, at_the_right_seam)
  expect cue_becomes(tab, "Flare now!")
  expect tab.texts(css(".cue")) == ["Flare now! Taken: white clay Gentle 6 g · Firm 16 g"]
  flare_at(tab, "Flare now!")
  expect tab.texts(css(".verdict header")) == ["Squeezed in +6 g"]
}

test "the cue gives no grams for bare clay, and a perfect landing's for a free foothold" {
  set_time_limit(120s)
  tab = take_wing_among([free_red_earth])
  expect tab.texts(css(".cue")) == ["Dive and bank to aim the ring No foothold there"]
  hold(tab, "down", 1400ms)
  expect cue_becomes(tab, "Flare now!")
  expect tab.texts(css(".cue")) == ["Flare now! Free: red earth Perfect 12 g"]
}

test "the longest cue is for a full ledge, and it fits a phone, even with a notice showing" {
  set_time_limit(120s)
  tab = before_a_full_ledge()
  tab.set_storage_full(true)
  tab.press("m")
  take_aim(tab, at_the_top_left_seam)
  expect tab.texts(css(".cue > *"))
    == ["Dive and bank to aim the ring", "Ledge full: white clay", "Gentle 24 g · Firm 16 g"]
  expect tab.is_visible(css(".notices"))
  expect_to_fit_phones(tab)
}

test "the cue for a full and wary ledge fits a phone too" {
  set_time_limit(120s)
  tab = after_four_barges([full_top_left_ledge])
  take_aim(tab, at_the_top_left_seam)
  expect tab.texts(css(".cue :is(span, b)")) == ["Full, wary: white clay", "Gentle 9 g · Firm 8 g"]
  expect_to_fit_phones(tab)
}

test "the cue for a taken foothold on a wary ledge fits a phone too" {
  set_time_limit(120s)
  tab = after_four_barges([row(6, "??.#???")])
  take_aim(tab, at_the_top_left_seam)
  expect tab.is_visible("Taken, wary: white clay")
  expect_to_fit_phones(tab)
}

test "the tally fits a phone with three figures eaten and three needed" {
  set_time_limit(120s)
  tab = take_up(about_to_win())
  expect tab.texts(css(".tally :is(p, .grams)")) == ["Morning 5 of 5 · Needs 160 g", "180 g"]
  expect_to_fit_phones(tab)
}

test "at 1280 by 800, the gauges hide no bird above the lowest ledges, wherever she flares for" {
  tab = take_wing()
  tab.resize(1280, 800)
  gauges = tab.bounding_box(css(".gauges"))
  expect not tab.bounding_boxes(css(".tally, .cue, .pads button")).any(box => box.overlaps(gauges))
  for target in footholds {
    var swoop = set_out(0, :right)
    while swoop.flight().flare == 0.0 {
      swoop.tick(steer(swoop.flight(), target.position(), :gentle))
    }

    camera = Camera { eye: eye_behind(swoop.flight()), width: 1280.0, height: 800.0 }
    meter = camera.scale_at(0.0)
    for foothold in footholds.filter(at => at.ledge >= 2) {
      at = camera.project(foothold.position())
      bird = BoundingBox {
        x: at.x - 0.5 * meter,
        y: at.y - 0.5 * meter,
        width: meter,
        height: meter,
      }

      expect not bird.overlaps(gauges)
    }
  }
}

test "at 740 by 360, the footholds span over a third of the width as she aims, and hers is in sight" {
  set_time_limit(120s)
  tab = take_wing()
  tab.resize(740, 360)
  panels = tab.bounding_boxes(css(".tally, .gauges, .cue, .tools, .pads button"))
  (leftmost, rightmost) = (Foothold { ledge: 2, step: 0 }, Foothold { ledge: 5, step: 6 })
  (done, side) = (each(0, 6), each(Side.all))
  for target in footholds.filter(at => at.step is 0 | 6) {
    var swoop = set_out(done, side)
    while swoop.flight().flare == 0.0 {
      flight = swoop.flight()
      camera = Camera { eye: eye_behind(flight), width: 740.0, height: 360.0 }.aiming_from(
        flight.distance()
      )
      expect camera.project(rightmost.position()).x - camera.project(leftmost.position()).x
        > 740.0 / 3.0

      at = camera.project(target.position())
      gap = BoundingBox { x: at.x - 4.0, y: at.y - 4.0, width: 8.0, height: 8.0 }
      expect gap.y > 0.0 and not panels.any(panel => panel.overlaps(gap))
      swoop.tick(steer(flight, target.position(), :gentle))
    }
  }
}
