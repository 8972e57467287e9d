// The camera always faces the cliff squarely, so anything flat at one depth only needs scaling.
import ../rules/flight { Flight }
import ../rules/vector { Vector }

// In CSS pixels, with its margin, as verdict.css has it on a short screen.
const card_width = 312.0

// A place on the canvas, in CSS pixels.
pub data Point { x: F64, y: F64 }
pub Point is vector

pub data Camera { eye: Vector, width: F64, height: F64 }

// The eye rides above her to see past her, and comes down level with her as she lands. The
// faster she goes, the higher she can climb, so the further back it has to be to show her goal.
pub fn eye_behind(flight: Flight) -> Vector {
  above = 0.1 + (0.9 + 0.14 * flight.speed) * (flight.distance() / 7.0).clamp(0.0, 1.0)
  flight.position + Vector { y: above, z: -8.5 - 0.35 * flight.speed }
}

pub fn Camera.horizon(self) -> F64 { @height * 0.4 }

// How many pixels a meter covers at a depth.
pub fn Camera.scale_at(self, z: F64) -> F64 {
  focal_length = (@height * 1.75).clamp(@width * 0.7, @width * 2.6)
  focal_length / max(z - @eye.z, 0.5)
}

pub fn Camera.project(self, place: Vector) -> Point {
  scale = @scale_at(place.z)
  Point { x: @width / 2.0 + (place.x - @eye.x) * scale, y: @horizon() - (place.y - @eye.y) * scale }
}

// Whether a bird at this place could show on the canvas.
pub fn Camera.can_see(self, place: Vector) -> Bool {
  (at, margin) = (@project(place), @scale_at(place.z))
  place.z > @eye.z + 2.0 and -margin < at.x < @width + margin and -margin < at.y < @height + margin
}

// On a short screen the card lies to her right, and would hide her leaning. This goes a `share` of
// the way to having a meter clear on that side.
pub fn Camera.clear_of_the_card(self, share: F64) -> Camera {
  if @height > 640.0 or @height >= @width { return self }
  clearance = (@width / 2.0 - card_width) / @scale_at(0.0)
  Camera { ..self, eye: @eye + Vector { x: share * max(1.0 - clearance, 0.0) } }
}

test "a place twice as far away is half as far from the middle" {
  camera = Camera { eye: Vector { y: 5.0, z: -10.0 }, width: 1280.0, height: 800.0 }
  expect camera.project(Vector { x: 1.0, y: 6.0 }) == Point { x: 780.0, y: 180.0 }
  expect camera.project(Vector { x: 1.0, y: 6.0, z: 10.0 }) == Point { x: 710.0, y: 250.0 }
}
