// Paints the rain forest on top of the cliff. The pen is in meters.
import browser
import math { pi, tau }
import random { Rng }
import ./brush { Pen, between, hsl, oval, wobble }
import ./cliff { half_width, rim }

pub fn paint_trees(pen: Pen, edit rng: Rng) {
  for i in 0..13 {
    x = F64(i) * 8.7 - half_width + between(edit rng, 0.0, 5.0)
    top = rim(x) + between(edit rng, 7.0, 10.0)
    if i % 2 == 0 { paint_palm(pen, x, top - 1.0) } else { paint_tall_tree(pen, x, top, edit rng) }
  }

  for rise in [4.0, 2.4, 0.7] {
    for i in 0..56 {
      x = F64(i) * 2.0 - half_width + rng.float()
      y = rim(x) + rise * between(edit rng, 0.7, 1.1)
      paint_clump(pen, x, y, between(edit rng, 1.5, 2.2), edit rng)
    }
  }
}

// Bushes and vines spill over the rim, in front of the clay.
pub fn paint_fringe(pen: Pen, edit rng: Rng) {
  for _ in 0..70 {
    x = between(edit rng, -28.0, 28.0)
    longest = if x.abs() < 7.5 { 1.9 } else { min(6.0, rim(x) - 0.5) }
    paint_vine(pen, x, longest * between(edit rng, 0.4, 1.0), edit rng)
  }

  for i in 0..150 {
    x = F64(i) * 0.75 - half_width
    paint_clump(pen, x, rim(x) + 0.2, between(edit rng, 0.5, 1.0), edit rng)
  }
}

// The sun is low on the left, so the leaves on that side are brighter and yellower.
fn paint_clump(pen: Pen, x: F64, y: F64, radius: F64, edit rng: Rng) {
  hue = between(edit rng, 115.0, 160.0)
  pen.fill_style = hsl(hue + 10.0, 42.0, 13.0)
  oval(pen, x, y, radius * 0.88, radius * 0.64)
  for layer in 0..4 {
    light = F64(layer) / 3.0
    pen.fill_style = hsl(hue - 52.0 * light, 42.0, 18.0 + 24.0 * light)
    for _ in 0..(radius * 11.0).to_int_clamped() {
      (turn, out) = (rng.float() * tau, radius * rng.float().sqrt() * (1.05 - 0.4 * light))
      leaf_x = x + out * turn.cos() - 0.2 * radius * light
      leaf_y = y + 0.7 * out * turn.sin() + 0.35 * radius * light
      size = (0.12 + 0.11 * radius) * between(edit rng, 0.7, 1.3)
      oval(pen, leaf_x, leaf_y, size, size * 0.48, tilt: between(edit rng, -0.7, 0.7))
    }
  }
}

fn paint_trunk(pen: Pen, root: F64, x: F64, top: F64) {
  pen.stroke_style = "#5d5642"
  pen.line_width = 0.22
  pen.begin_path()
  pen.move_to(root, rim(root))
  pen.quadratic_curve_to(root, top - 1.5, x, top)
  pen.stroke()
}

fn paint_tall_tree(pen: Pen, x: F64, top: F64, edit rng: Rng) {
  for out in [-2.6, 2.6, -1.3, 1.3, 0.0] {
    y = top - 0.13 * out * out
    paint_trunk(pen, x, x + out, y)
    paint_clump(pen, x + out, y, 1.25, edit rng)
  }
}

fn paint_palm(pen: Pen, x: F64, top: F64) {
  paint_trunk(pen, x - 0.7, x, top)
  for frond in 0..9 {
    turn = F64(frond) / 8.0 * (pi + 0.5) - 0.25
    pen.fill_style = hsl(135.0 - 6.0 * F64(frond), 40.0, 20.0 + 2.0 * F64(frond))
    for leaflet in 1..=16 {
      out = F64(leaflet) * 0.15
      y = top + out * turn.sin() - 0.17 * out * out
      oval(
        pen,
        x + out * turn.cos(),
        y,
        0.07,
        0.48 - 0.13 * out,
        tilt: turn - 0.3 * out * turn.cos(),
      )
    }
  }
}

fn paint_vine(pen: Pen, x: F64, length: F64, edit rng: Rng) {
  pen.fill_style = hsl(between(edit rng, 85.0, 140.0), 40.0, between(edit rng, 19.0, 33.0))
  for i in 0..(length / 0.11).to_int_clamped() {
    y = rim(x) - F64(i) * 0.11
    side = if i % 2 == 0 { -1.0 } else { 1.0 }
    oval(pen, x + 0.1 * wobble(y + x) + 0.07 * side, y, 0.12, 0.05, tilt: -0.7 * side)
  }
}
