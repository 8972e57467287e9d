// Draws what's left of a foothold's white or ochre clay. The pen is in meters from the foothold.
import browser
import math { tau }
import ../rules/bank { Clay, Foothold }
import ../rules/lick { Lick, most_bites }
import ./brush { Pen, oval, wobble }

const bites_a_lump = 4

table color_of(clay: Clay) -> Str {
  :red   => "#7d3a26"
  :ochre => "#e8ac44"
  :white => "#fcf6e6"
}

// The patch at the back of the ledge shrinks as she eats it.
pub fn draw_patch(pen: Pen, lick: Lick, at: Foothold) {
  size = (F64(lick.bites_left(at)) / F64(most_bites)).sqrt()
  pen.fill_style = color_of(lick.own_clay(at))
  pen.global_alpha = 0.5
  for radius in [0.45, 0.39, 0.3] {
    trace_lump(pen, 0.0, 0.12, radius * size, quirk_of(at) + 40.0 * radius)
    pen.fill()
  }

  pen.global_alpha = 1
}

// A bird would hide a small patch, so the shelf's edge has a lump for every four bites, and a pit
// for each lump that has gone.
pub fn draw_lumps(pen: Pen, lick: Lick, at: Foothold) {
  for lump in 0..most_bites / bites_a_lump {
    bites = (lick.bites_left(at) - lump * bites_a_lump).clamp(0, bites_a_lump)
    x = 0.21 * F64(lump - 1)
    pen.fill_style = "#4a2116"
    oval(pen, x, -0.47, 0.125, 0.115)
    pen.fill_style = color_of(lick.own_clay(at))
    size = (F64(bites) / F64(bites_a_lump)).sqrt()
    trace_lump(pen, x, -0.45, 0.115 * size, quirk_of(at) + F64(lump))
    pen.fill()
  }
}

fn quirk_of(at: Foothold) -> F64 { 5.3 * F64(at.ledge) + 3.7 * F64(at.step) }

fn trace_lump(pen: Pen, x: F64, y: F64, radius: F64, quirk: F64) {
  pen.begin_path()
  for corner in 0..20 {
    turn = F64(corner) / 20.0 * tau
    out = radius * (1.0 + 0.16 * wobble(3.0 * turn + quirk))
    pen.line_to(x + out * turn.cos(), y + 0.82 * out * turn.sin())
  }
}
