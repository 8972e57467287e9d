// What shows how fast she's going and how near she is: the trails of her wings, and her shadow.
import browser
import ../rules/flight { Flight }
import ../rules/vector { Vector }
import ./brush { Pen }
import ./camera { Camera }
import ./cliff
import ./flier { Stance }
import ./wings { Pose, pose_of }

const trail_ticks = 30
const shadow_meters = 9.0

pub fn draw_trails(pen: Pen, camera: Camera, path: [Flight]) {
  recent = path[max(path.size - trail_ticks, 0)..]
  pen.line_width = 2
  for side in [-1.0, 1.0] {
    tips = recent.map(flight => camera.project(wing_tip(flight, side)))
    for i in 1..tips.size {
      strength = F64(i) / F64(tips.size) * ((recent[i].speed - 4.0) / 14.0).clamp(0.0, 1.0)
      pen.stroke_style = "rgb(255 250 235 / {strength.to_fixed(2)})"
      pen.begin_path()
      pen.move_to(tips[i - 1].x, tips[i - 1].y)
      pen.line_to(tips[i].x, tips[i].y)
      pen.stroke()
    }
  }
}

fn wing_tip(flight: Flight, side: F64) -> Vector {
  tip = Vector {
    x: side * (0.92 - 0.52 * flight.tuck),
    z: 0.35 * flight.flare - 0.45 * flight.tuck,
  }

  pose_of(flight).tipped_up().place(tip * flier.size)
}

// Her shadow comes in from the right, and meets her as she touches.
pub fn draw_shadow(pen: Pen, camera: Camera, pose: Pose) {
  nearness = 1.0 + pose.position.z / shadow_meters
  middle = shadow_of(pose.position)
  if nearness <= 0.0 or not (0.5 < middle.y < cliff.rim(middle.x)) { return }

  stance = Stance(pose, camera.scale_at(0.0), place => camera.project(shadow_of(place)))
  pen.fill_style = "rgb(40 12 8 / {(0.16 * nearness).to_fixed(3)})"
  flier.draw_ghost(pen, stance, pose.feathers(12))
}

fn shadow_of(place: Vector) -> Vector {
  Vector { x: place.x + 0.08 - 0.35 * place.z, y: place.y - 0.08 + 0.05 * place.z }
}
