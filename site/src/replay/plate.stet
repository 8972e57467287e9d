// Draws the replay: every exposure on one dark plate, where the wing shapes brighten as they
// overlap.
import browser
import ../rules/bank { footholds, ledge_count }
import ../rules/lick { Lick }
import ../rules/vector { Vector }
import ../scene/brush { Pen, hsl, wobble }
import ../scene/camera { Point }
import ../scene/clay
import ../scene/flier { Stance }
import ../scene/shelf
import ../scene/wings { Pose, pose_of }
import ./exposures { Exposure }

// The eye circles this place at a distance in meters, and looks down on it by an angle in radians.
const pivot = Vector { y: 7.8, z: -7.0 }
const distance = 44.0
const dip = 0.22

// The birds are drawn this much larger than they are in the game.
const enlargement = 1.45

pub table color_of(swoop: Int) -> Literal {
  1    => "#ff4a36"
  2    => "#ff8c2b"
  3    => "#ffd23d"
  4    => "#63d863"
  5    => "#2bd0c8"
  6    => "#3d8bff"
  else => "#a97bff"
}

// `turn` is how far round the eye has gone from straight behind her, in radians.
pub data Plate { width: F64, height: F64, turn: F64 }

// A place as the eye sees it, with z for its distance.
fn Plate.seen(self, place: Vector) -> Vector {
  off = place - pivot
  across = off.x * @turn.cos() + off.z * @turn.sin()
  away = off.z * @turn.cos() - off.x * @turn.sin()
  Vector {
    x: across,
    y: off.y * dip.cos() + away * dip.sin(),
    z: distance + away * dip.cos() - off.y * dip.sin(),
  }
}

fn Plate.scale_at(self, place: Vector) -> F64 {
  min(@width * 1.5, @height * 2.5) / max(@seen(place).z, 1.0)
}

pub fn Plate.project(self, place: Vector) -> Point {
  seen = @seen(place) * @scale_at(place)
  Point { x: @width * (0.5 + 0.07 * @turn.sin()) + seen.x, y: @height * 0.5 - seen.y }
}

// Wipes the plate, and draws the river and the cliff, with the clay that the morning left.
pub fn Plate.clear(self, pen: Pen, lick: Lick, caption: Str) {
  dusk = pen.create_linear_gradient(0, 0, @width, @height)
  dusk.add_color_stop(0, "#060d14")
  dusk.add_color_stop(1, "#14201f")
  pen.fill_style = dusk
  pen.fill_rect(0, 0, @width, @height)

  for i in 0..14 {
    @rule(pen, Vector { z: -1.5 * F64(i) }, 7.5, 0.02, "rgb(90 190 200 / 0.16)")
  }

  @draw_face(pen)
  @draw_ledges(pen, lick)

  pen.font = "italic {(@width / 50.0).clamp(12.0, 20.0).round()}px Georgia, serif"
  pen.fill_style = "#d9cdb4"
  pen.fill_text(caption, 16, @height - 16.0)
}

// The beds are dark, so that the wing shapes stand out against them.
fn Plate.draw_face(self, pen: Pen) {
  for bed in reverse 1..=14 {
    top = F64(bed)
    pen.fill_style = hsl(17.0, 42.0, 10.0 + 0.7 * top + 2.5 * wobble(2.1 * top))
    crest = List.filled_by(33, i => {
      x = 0.5 * F64(i) - 8.0
      Vector { x, y: top - 0.4 + 0.2 * wobble(0.6 * x + 2.0 * top) }
    })

    pen.begin_path()
    for corner in crest + [Vector { x: 8.0 }, Vector { x: -8.0 }] {
      at = @project(corner)
      pen.line_to(at.x, at.y)
    }

    pen.fill()
  }
}

fn Plate.draw_ledges(self, pen: Pen, lick: Lick) {
  for ledge in 0..ledge_count {
    @on_face(pen, shelf.middle_of(ledge), () => shelf.paint(pen, ledge))
  }

  for at in footholds {
    if lick.own_clay(at) == :red { continue }
    @on_face(pen, at.position(), () => {
      clay.draw_patch(pen, lick, at)
      clay.draw_hollows(pen, lick, at)
      clay.draw_lumps(pen, lick, at)
    })
  }
}

// Draws on the cliff in meters from `origin`. A ledge is too small to need perspective of its own.
fn Plate.on_face(self, pen: Pen, origin: Vector, draw: fn()) {
  at = @project(origin)
  (right, up) =
    (@project(origin + Vector { x: 1.0 }) - at, @project(origin + Vector { y: 1.0 }) - at)
  pen.save()
  pen.transform(right.x, right.y, up.x, up.y, at.x, at.y)
  draw()
  pen.restore()
}

// Draws a line along the bank, reaching `half` meters to each side of `middle`.
fn Plate.rule(self, pen: Pen, middle: Vector, half: F64, thickness: F64, color: Str) {
  (from, to) = (@project(middle - Vector { x: half }), @project(middle + Vector { x: half }))
  pen.stroke_style = color
  pen.line_width = max(thickness * @scale_at(middle), 1.0)
  pen.begin_path()
  pen.move_to(from.x, from.y)
  pen.line_to(to.x, to.y)
  pen.stroke()
}

// The long glide over the river is shortened, to leave room for the flare.
pub fn shortened(place: Vector) -> Vector {
  Vector { ..place, z: -12.0 * (1.0 - place.z / 12.0).ln() }
}

// The last shape of a swoop is in her own colors, and the rest are ghosts in the swoop's.
pub fn Plate.expose(self, pen: Pen, exposure: Exposure) {
  flown = pose_of(exposure.flight)
  middle = shortened(flown.position)

  // She leans toward the eye, which would otherwise see her level wings edge on.
  pose = Pose { ..flown, position: Vector {}, roll: flown.roll + 0.6 * @turn.sin() }
  stance =
    Stance(pose, @scale_at(middle) * enlargement, point => @project(middle + point * enlargement))
  if exposure.is_last { return flier.draw(pen, stance, pose.feathers(14), :scarlet) }
  pen.save()
  pen.global_composite_operation = :screen
  pen.global_alpha = 0.3
  pen.fill_style = color_of(exposure.swoop)
  flier.draw_ghost(pen, stance, pose.feathers(11))
  pen.restore()
}
