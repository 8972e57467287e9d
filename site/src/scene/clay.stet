// Draws what's left of a foothold's white or ochre clay. The pen is in meters from the foothold.
import browser
import math { tau }
import ../rules/bank { Clay, Foothold }
import ../rules/lick { Lick, most_bites }
import ./brush { Pen, wobble }

const bites_a_lump = 4
const lump_count = most_bites / bites_a_lump
const lump_height = -0.45

table color_of(clay: Clay) -> Str {
  :red   => "#7d3a26"
  :ochre => "#e8ac44"
  :white => "#fcf6e6"
}

// The patch at the back of the ledge shrinks as she eats it.
pub fn draw_patch(pen: Pen, lick: Lick, at: Foothold) {
  size = (F64(lick.bites_left(at)) / F64(most_bites)).sqrt()
  pen.fill_style = color_of(lick.own_clay(at))
  pen.global_alpha = 0.5
  for radius in [0.45, 0.39, 0.3] {
    trace_lump(pen, 0.0, 0.12, radius * size, quirk_of(at) + 40.0 * radius)
    pen.fill()
  }

  pen.global_alpha = 1
}

// A lump leaves a hollow in the shelf's edge as it's eaten. That's the shelf's own color, with
// shade under its roof and light on its floor.
pub fn draw_hollows(pen: Pen, lick: Lick, at: Foothold) {
  if lick.bites_left(at) == most_bites { return }
  depth = pen.create_linear_gradient(0, lump_height + 0.1, 0, lump_height - 0.11)
  depth.add_color_stop(0, "#63301d")
  depth.add_color_stop(0.5, "#8f4c2e")
  depth.add_color_stop(0.85, "#bd7a50")
  depth.add_color_stop(1, "#dba274")
  pen.fill_style = depth
  for lump in lick.bites_left(at) / bites_a_lump..lump_count {
    trace_lump(pen, middle_of(lump), lump_height, 0.11, quirk_of(at) + F64(lump))
    pen.fill()
  }
}

// A bird would hide a small patch, so the shelf's edge has a lump for every four bites.
pub fn draw_lumps(pen: Pen, lick: Lick, at: Foothold) {
  for lump in 0..lump_count {
    bites = (lick.bites_left(at) - lump * bites_a_lump).clamp(0, bites_a_lump)
    if bites == 0 { continue }
    radius = 0.11 * (F64(bites) / F64(bites_a_lump)).sqrt()
    for (color, drop) in [("rgb(60 20 12 / 0.5)", 0.025), (color_of(lick.own_clay(at)), 0.0)] {
      pen.fill_style = color
      trace_lump(pen, middle_of(lump), lump_height - drop, radius, quirk_of(at) + F64(lump))
      pen.fill()
    }
  }
}

fn middle_of(lump: Int) -> F64 { 0.225 * F64(lump - 1) }
fn quirk_of(at: Foothold) -> F64 { 5.3 * F64(at.ledge) + 3.7 * F64(at.step) }

fn trace_lump(pen: Pen, x: F64, y: F64, radius: F64, quirk: F64) {
  pen.begin_path()
  for corner in 0..20 {
    turn = F64(corner) / 20.0 * tau
    out = radius * (1.0 + 0.16 * wobble(3.0 * turn + quirk))
    pen.line_to(x + out * turn.cos(), y + 0.82 * out * turn.sin())
  }
}
