// Draws a macaw in flight.
import browser
import math { tau }
import ../rules/vector { Vector }
import ./brush { Pen }
import ./camera { Point }
import ./plumage { Species }
import ./wings { Feather, Pose, Tract }

// The birds are drawn this much larger than life.
pub const size = 1.25

// How a bird lies on the canvas: where her middle is, and where a meter to her right, above her and
// ahead of her are from there. She's small enough to need no perspective of her own.
pub type Stance { middle: Point, right: Point, up: Point, ahead: Point, scale: F64 }

pub fn Stance.new(pose: Pose, scale: F64, project: fn(Vector) -> Point) -> Stance {
  middle = project(pose.position)
  Stance {
    middle,
    right: project(pose.place(Vector { x: size })) - middle,
    up: project(pose.place(Vector { y: size })) - middle,
    ahead: project(pose.place(Vector { z: size })) - middle,
    scale: scale * size,
  }
}

fn Stance.at(self, point: Vector) -> Point {
  @middle + @right * point.x + @up * point.y + @ahead * point.z
}

pub fn draw(pen: Pen, stance: Stance, feathers: [Feather], species: Species) {
  pen.stroke_style = "rgb(30 10 30 / 0.28)"
  pen.line_width = 0.7
  for feather in feathers {
    pen.fill_style = color_of(feather.tract, species)
    trace_feather(pen, stance, feather)
    pen.fill()
    if stance.scale > 80.0 { pen.stroke() }
  }

  fill(pen, "#f7ecdc", () => trace_face(pen, stance))
  fill(pen, species.head, () => trace_head(pen, stance))
  fill(pen, species.body, () => trace_trunk(pen, stance))
}

fn fill(pen: Pen, color: Str, outline: fn()) {
  pen.fill_style = color
  pen.begin_path()
  outline()
  pen.fill()
}

// Draws just her shape, in the pen's own color. If that's faint, her overlapping quills show.
pub fn draw_ghost(pen: Pen, stance: Stance, feathers: [Feather]) {
  for feather in feathers {
    if feather.tract is :band | :shoulder { continue }
    trace_feather(pen, stance, feather)
    pen.fill()
  }

  pen.begin_path()
  trace_head(pen, stance)
  trace_trunk(pen, stance)
  pen.fill()
}

fn color_of(tract: Tract, species: Species) -> Str {
  match tract {
    :quills => species.quills
    :band => species.band
    :shoulder => species.body
    :tail => species.tail
  }
}

fn trace_feather(pen: Pen, stance: Stance, feather: Feather) {
  (root, tip) = (stance.at(feather.root), stance.at(feather.tip))
  (left, right) = (stance.at(feather.left), stance.at(feather.right))
  back = (root - tip) * 0.75
  pen.begin_path()
  pen.move_to(root.x, root.y)
  pen.bezier_curve_to(left.x + back.x, left.y + back.y, left.x, left.y, tip.x, tip.y)
  pen.bezier_curve_to(right.x, right.y, right.x + back.x, right.y + back.y, root.x, root.y)
}

fn trace_face(pen: Pen, stance: Stance) {
  trace_ball(pen, stance, Vector { y: -0.01, z: 0.345 }, 0.036)
  for x in [-0.032, 0.032] { trace_ball(pen, stance, Vector { x, z: 0.29 }, 0.046) }
}

fn trace_head(pen: Pen, stance: Stance) {
  trace_ball(pen, stance, Vector { y: 0.02, z: 0.26 }, 0.07)
}

fn trace_trunk(pen: Pen, stance: Stance) {
  for i in -5..=5 {
    along = F64(i) / 5.0
    trace_ball(pen, stance, Vector { z: 0.03 + 0.17 * along }, 0.088 - 0.035 * along * along)
  }
}

fn trace_ball(pen: Pen, stance: Stance, middle: Vector, radius: F64) {
  at = stance.at(middle)
  pen.move_to(at.x, at.y)
  pen.arc(at.x, at.y, radius * stance.scale, 0, tau)
}
