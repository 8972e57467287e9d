// Paints the clay: its beds, its weathering and its ledges. The pen is in meters.
import browser
import random { Rng }
import ../rules/bank { ledge_count }
import ./brush { Pen, between, hsl, oval, wobble }
import ./shelf

pub const half_width = 56.0

// The river has cut furthest into the middle of the hill, so the bare face is tallest there. The
// rules' cliff has no edge, so the hill has to be wider than she can bank.
pub fn rim(x: F64) -> F64 {
  1.6 + 12.9 * (-(x / 26.0).powi(6)).exp() + 0.45 * wobble(x * 0.5)
}

pub fn paint(pen: Pen, edit rng: Rng) {
  pen.save()
  trace_below(pen, x => rim(x))
  pen.clip()
  paint_beds(pen, edit rng)
  paint_gullies(pen, edit rng)
  paint_grain(pen, edit rng)
  paint_shade(pen)
  pen.restore()

  for ledge in 0..ledge_count {
    middle = shelf.middle_of(ledge)
    pen.save()
    pen.translate(middle.x, middle.y)
    shelf.paint(pen, ledge)
    pen.restore()
  }
}

fn trace_below(pen: Pen, height_at: fn(F64) -> F64) {
  pen.begin_path()
  pen.move_to(-half_width, 0)
  for i in 0..=448 {
    x = F64(i) / 4.0 - half_width
    pen.line_to(x, height_at(x))
  }

  pen.line_to(half_width, 0)
}

fn paint_beds(pen: Pen, edit rng: Rng) {
  var top = 16.0
  while top > 0.0 {
    paleness = rng.float()
    pen.fill_style = hsl(15.0 + 9.0 * paleness, 46.0, 43.0 + 12.0 * paleness)
    trace_below(pen, x => top + 0.025 * x + 0.16 * wobble(x * 0.55 + top * 2.0))
    pen.fill()
    top -= between(edit rng, 0.2, 0.9)
  }
}

// Rain has run down the face, and each of its gullies has a side in shadow and a side in the sun.
fn paint_gullies(pen: Pen, edit rng: Rng) {
  for _ in 0..260 {
    (x, y) = (between(edit rng, -30.0, 30.0), between(edit rng, 0.0, 15.0))
    (across, up) = (between(edit rng, 0.03, 0.3), between(edit rng, 0.6, 3.2))
    pen.fill_style = "rgb(70 25 18 / 0.1)"
    oval(pen, x, y, across, up)
    pen.fill_style = "rgb(255 205 150 / 0.08)"
    oval(pen, x + across * 1.6, y, across * 0.8, up)
  }
}

fn paint_grain(pen: Pen, edit rng: Rng) {
  for _ in 0..2600 {
    (x, y) = (rng.normal() * 9.0, between(edit rng, 0.0, 15.0))
    size = 0.015 + 0.1 * rng.float().powi(4)
    pen.fill_style = "rgb(60 20 12 / 0.22)"
    oval(pen, x, y, size * 1.7, size * 0.8)
    pen.fill_style = "rgb(245 190 140 / 0.3)"
    oval(pen, x - size * 0.3, y + size * 0.6, size * 1.6, size * 0.6)
  }
}

// The foot of the cliff is wet, and the top is under the trees.
fn paint_shade(pen: Pen) {
  shade = pen.create_linear_gradient(0, 0, 0, 15)
  shade.add_color_stop(0, "rgb(35 22 18 / 0.75)")
  shade.add_color_stop(0.08, "rgb(60 30 30 / 0.3)")
  shade.add_color_stop(0.45, "rgb(60 30 30 / 0)")
  shade.add_color_stop(0.82, "rgb(30 25 20 / 0)")
  shade.add_color_stop(1, "rgb(30 25 20 / 0.65)")
  pen.fill_style = shade
  pen.fill_rect(-half_width, 0, 2.0 * half_width, 16)
}
