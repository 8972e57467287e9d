// Paints a ledge as a worn shelf of the bank. The pen is in meters from the ledge's middle step.
import browser
import random { Rng }
import ../rules/bank { Foothold, Ledge, ledge_length }
import ../rules/vector { Vector }
import ./brush { Pen, between, oval, wobble }

// A shelf runs on past its last footholds, and dwindles into the face.
const half_length = 2.95

pub fn middle_of(ledge: Ledge) -> Vector { Foothold { ledge, step: ledge_length / 2 }.position() }

// The heights of a shelf's edges at one place along it, from the roof of its recess down.
data Section { x: F64, roof: F64, back: F64, brink: F64, foot: F64 }

fn section_at(ledge: Ledge, x: F64) -> Section {
  bulk = 1.0 - (x / half_length).powi(8)
  along = x + 17.3 * F64(ledge)
  Section {
    x,
    roof: -0.26 + bulk * (0.8 + 0.1 * wobble(1.9 * along)),
    back: -0.26 + bulk * (0.1 + 0.035 * wobble(2.7 * along + 3.0)),
    brink: -0.26 - bulk * (0.06 + 0.06 * wobble(3.4 * along + 7.0)),
    foot: -0.26 - bulk * (0.45 + 0.22 * wobble(1.7 * along + 5.0) + 0.1 * wobble(6.1 * along)),
  }
}

pub fn paint(pen: Pen, ledge: Ledge) {
  sections = List.filled_by(91, i => section_at(ledge, half_length * (F64(i) / 45.0 - 1.0)))

  // Generations of beaks have dug a recess behind it.
  pen.fill_style = "rgb(60 20 14 / 0.1)"
  for depth in [1.15, 1.05, 0.95, 0.82, 0.65] {
    fill_between(pen, sections, at => at.back + depth * (at.roof - at.back), at => at.brink)
  }

  // Under its brink, it slumps back into the bank.
  shade(pen, -0.35, "rgb(60 20 14 / 0.3)", -1.0, "rgb(60 20 14 / 0)")
  for depth in [0.7, 1.0, 1.4] {
    fill_between(pen, sections, at => at.brink, at => at.brink + depth * (at.foot - at.brink))
  }

  shade(pen, -0.3, "#b8704a", -0.6, "#96502f")
  fill_between(pen, sections, at => at.back, at => at.brink + 0.5 * (at.foot - at.brink))
  shade(pen, -0.14, "#a9633f", -0.36, "#d39566")
  fill_between(pen, sections, at => at.back, at => at.brink)

  var rng = random.new(ledge)
  for _ in 0..10 {
    paint_wear(pen, section_at(ledge, between(edit rng, -2.8, 2.8)), edit rng)
  }
}

fn shade(pen: Pen, top: F64, top_color: Str, bottom: F64, bottom_color: Str) {
  gradient = pen.create_linear_gradient(0, top, 0, bottom)
  gradient.add_color_stop(0, top_color)
  gradient.add_color_stop(1, bottom_color)
  pen.fill_style = gradient
}

fn fill_between(
  pen: Pen,
  sections: [Section],
  top: fn(Section) -> F64,
  bottom: fn(Section) -> F64,
) {
  pen.begin_path()
  for section in sections { pen.line_to(section.x, top(section)) }
  for section in reverse sections { pen.line_to(section.x, bottom(section)) }
  pen.fill()
}

// Rain has cut a notch down from the brink, and crumbs lie beside it.
fn paint_wear(pen: Pen, at: Section, edit rng: Rng) {
  width = between(edit rng, 0.05, 0.16)
  tip = at.brink + (at.foot - at.brink) * between(edit rng, 0.5, 1.0)
  for (color, side) in [("rgb(60 20 12 / 0.2)", -1.0), ("rgb(235 175 125 / 0.16)", 1.4)] {
    pen.fill_style = color
    pen.begin_path()
    pen.move_to(at.x, at.brink + 0.05)
    pen.line_to(at.x + side * width, at.brink)
    pen.quadratic_curve_to(at.x + 0.3 * side * width, at.brink - 0.1, at.x + 0.02, tip)
    pen.fill()
    oval(pen, at.x + 0.2 * side, between(edit rng, at.foot, at.back), 0.5 * width, 0.25 * width)
  }
}
