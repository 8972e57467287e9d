// The camera always faces the cliff squarely, so anything flat at one depth only needs scaling.
import ../rules/flight { Flight }
import ../rules/vector { Vector }

// These follow the style sheets, in CSS pixels at 16 to the rem. Up to the first height, hud.css
// makes the cue small. Up to the second, verdict.css moves the card aside, where it takes that
// width with its margin.
const small_cue_height = 34.0 * 16.0
const side_card_height = 40.0 * 16.0
const side_card_width = 19.5 * 16.0

// How far the eye is from her when she's at rest, in meters.
const close_up_distance = 8.5

// The ledges are enlarged from the middle of the bottom left one, so that they grow away from her
// and from the gauges.
const foot_of_the_lick = Vector { x: -2.75, y: 6.5 }

// A place on the canvas, in CSS pixels.
pub data Point { x: F64, y: F64 }
pub Point is vector

// `zoom` lengthens its lens, and `shift` slides the whole picture across the canvas.
pub data Camera {
  eye: Vector,
  width: F64,
  height: F64,
  zoom: F64 = 1.0,
  shift: Point = Point { x: 0.0, y: 0.0 },
}

// The eye rides above her to see past her, and comes down level with her as she lands. The
// faster she goes, the higher she can climb, so the further back it has to be to show her goal.
pub fn eye_behind(flight: Flight) -> Vector {
  above = 0.1 + (0.9 + 0.14 * flight.speed) * (flight.distance() / 7.0).clamp(0.0, 1.0)
  flight.position + Vector { y: above, z: -close_up_distance - 0.35 * flight.speed }
}

pub fn eye_close_to(place: Vector) -> Vector { place + Vector { z: -close_up_distance } }

pub fn Camera.horizon(self) -> F64 { @height * 0.4 + @shift.y }

// How many pixels a meter covers at a depth.
pub fn Camera.scale_at(self, z: F64) -> F64 {
  focal_length = (@height * 1.75).clamp(@width * 0.7, @width * 2.6)
  @zoom * focal_length / max(z - @eye.z, 0.5)
}

pub fn Camera.project(self, place: Vector) -> Point {
  scale = @scale_at(place.z)
  Point {
    x: @width / 2.0 + @shift.x + (place.x - @eye.x) * scale,
    y: @horizon() - (place.y - @eye.y) * scale,
  }
}

// Whether a bird at this place could show on the canvas.
pub fn Camera.can_see(self, place: Vector) -> Bool {
  (at, margin) = (@project(place), @scale_at(place.z))
  place.z > @eye.z + 2.0 and -margin < at.x < @width + margin and -margin < at.y < @height + margin
}

// Whether the canvas is wider than it's tall, and no taller than that.
fn Camera.is_wide_within(self, tallest: F64) -> Bool { @height < @width and @height <= tallest }

// On a phone that's on its side, the ledges would be too small to aim at from afar. So the eye
// backs away from them with a longer lens, which enlarges them while she keeps her size and her
// place. She's `distance` meters from the cliff.
pub fn Camera.aiming_from(self, distance: F64) -> Camera {
  if not @is_wide_within(small_cue_height) { return self }
  zoom = 1.0 + distance / 25.0
  retreat = (zoom - 1.0) * (1.0 + distance / @eye.z)
  backed = Camera { ..self, eye: @eye + (@eye - foot_of_the_lick) * retreat, zoom }
  Camera { ..backed, shift: @project(foot_of_the_lick) - backed.project(foot_of_the_lick) }
}

// On a short screen the card lies to her right, and would hide her leaning. This goes a `share` of
// the way to having a meter clear on that side.
pub fn Camera.clear_of_the_card(self, share: F64) -> Camera {
  if not @is_wide_within(side_card_height) { return self }
  clearance = (@width / 2.0 - side_card_width) / @scale_at(0.0)
  Camera { ..self, eye: @eye + Vector { x: share * max(1.0 - clearance, 0.0) } }
}

test "a place twice as far away is half as far from the middle" {
  camera = Camera { eye: Vector { y: 5.0, z: -10.0 }, width: 1280.0, height: 800.0 }
  expect camera.project(Vector { x: 1.0, y: 6.0 }) == Point { x: 780.0, y: 180.0 }
  expect camera.project(Vector { x: 1.0, y: 6.0, z: 10.0 }) == Point { x: 710.0, y: 250.0 }
}

test "aiming enlarges the cliff on a phone that's on its side, and leaves her as she was" {
  flight = Flight { position: Vector { x: 4.0, y: 12.5, z: each(-52.0, -20.0) }, speed: 9.0 }
  phone = Camera { eye: eye_behind(flight), width: 740.0, height: 360.0 }
  aiming = phone.aiming_from(flight.distance())
  expect aiming.scale_at(0.0) > 1.3 * phone.scale_at(0.0)
  for place in [flight.position, flight.position + Vector { x: 1.0 }] {
    moved = aiming.project(place) - phone.project(place)
    expect moved.x.abs() < 0.01 and moved.y.abs() < 0.01
  }

  for (width, height) in [(1280.0, 800.0), (390.0, 700.0)] {
    other = Camera { ..phone, width, height }
    expect other.aiming_from(flight.distance()) == other
  }
}
