// Draws a macaw in flight.
import browser
import ../rules/vector { Vector }
import ./brush { Pen, oval }
import ./camera { Point }
import ./plumage { Species }
import ./wings { Feather, Pose, Tract }

// How a bird lies on the canvas: where her middle is, and where a meter to her right, above her and
// ahead of her are from there. She's small enough to need no perspective of her own.
pub type Stance { middle: Point, right: Point, up: Point, ahead: Point, scale: F64 }

pub fn Stance.new(pose: Pose, scale: F64, project: fn(Vector) -> Point) -> Stance {
  middle = project(pose.position)
  Stance {
    middle,
    right: project(pose.place(Vector { x: 1.0 })) - middle,
    up: project(pose.place(Vector { y: 1.0 })) - middle,
    ahead: project(pose.place(Vector { z: 1.0 })) - middle,
    scale,
  }
}

fn Stance.at(self, point: Vector) -> Point {
  @middle + @right * point.x + @up * point.y + @ahead * point.z
}

pub fn draw(pen: Pen, stance: Stance, feathers: [Feather], species: Species) {
  pen.stroke_style = "rgb(30 10 30 / 0.28)"
  pen.line_width = 0.7
  for feather in feathers {
    pen.fill_style = color_of(feather.tract, species)
    trace_feather(pen, stance, feather)
    pen.fill()
    if stance.scale > 80.0 { pen.stroke() }
  }

  pen.fill_style = "#f7ecdc"
  fill_ball(pen, stance, Vector { y: -0.01, z: 0.345 }, 0.036)
  for x in [-0.032, 0.032] { fill_ball(pen, stance, Vector { x, z: 0.29 }, 0.046) }
  pen.fill_style = species.head
  fill_head(pen, stance)
  pen.fill_style = species.body
  fill_trunk(pen, stance)
}

fn color_of(tract: Tract, species: Species) -> Str {
  match tract {
    :quills => species.quills
    :band => species.band
    :shoulder => species.body
    :tail => species.tail
  }
}

fn trace_feather(pen: Pen, stance: Stance, feather: Feather) {
  (root, tip) = (stance.at(feather.root), stance.at(feather.tip))
  (left, right) = (stance.at(feather.left), stance.at(feather.right))
  back = (root - tip) * 0.75
  pen.begin_path()
  pen.move_to(root.x, root.y)
  pen.bezier_curve_to(left.x + back.x, left.y + back.y, left.x, left.y, tip.x, tip.y)
  pen.bezier_curve_to(right.x, right.y, right.x + back.x, right.y + back.y, root.x, root.y)
}

fn fill_head(pen: Pen, stance: Stance) { fill_ball(pen, stance, Vector { y: 0.02, z: 0.26 }, 0.07) }

fn fill_trunk(pen: Pen, stance: Stance) {
  for i in -5..=5 {
    along = F64(i) / 5.0
    fill_ball(pen, stance, Vector { z: 0.03 + 0.17 * along }, 0.088 - 0.035 * along * along)
  }
}

fn fill_ball(pen: Pen, stance: Stance, middle: Vector, radius: F64) {
  at = stance.at(middle)
  oval(pen, at.x, at.y, radius * stance.scale, radius * stance.scale)
}
