// The shape of a flying macaw, feather by feather, in three dimensions.
import ../rules/flight { Flight }
import ../rules/vector { Vector }

// `beat` is how far her wings are raised, in radians. The rest are as in a Flight.
pub data Pose {
  position: Vector,
  pitch: F64 = 0.0,
  heading: F64 = 0.0,
  roll: F64 = 0.0,
  flare: F64 = 0.0,
  tuck: F64 = 0.0,
  beat: F64 = 0.0,
}

pub type Tract = quills | band | shoulder | tail

// A feather's outline runs from its root out past `left` to its tip, and back past `right`.
pub data Feather { tract: Tract, root: Vector, left: Vector, tip: Vector, right: Vector }

pub fn pose_of(flight: Flight) -> Pose {
  Flight { position, heading, roll, flare, tuck, .. } = flight
  Pose { position, pitch: flight.pitch(), heading, roll, flare, tuck, beat: 0.1 + 0.25 * flare }
}

// From straight behind, level wings are only a line. Tipping her up shows her back.
pub fn Pose.tipped_up(self) -> Pose { Pose { ..self, pitch: 0.62 + 0.55 * @pitch } }

// Where a point of her body is in the world. On her body, x is to her right and z toward her beak.
pub fn Pose.place(self, point: Vector) -> Vector {
  (x, y) = turned(point.x, point.y, -@roll)
  (z, up) = turned(point.z, y, @pitch)
  (ahead, across) = turned(z, x, @heading)
  @position + Vector { x: across, y: up, z: ahead }
}

fn turned(a: F64, b: F64, angle: F64) -> (F64, F64) {
  (sine, cosine) = (angle.sin(), angle.cos())
  (a * cosine - b * sine, a * sine + b * cosine)
}

// Her feathers on her body, lowest first. A distant bird makes do with a few broad `quills` a wing.
pub fn Pose.feathers(self, quills: Int) -> List<Feather> {
  var feathers = List<Feather>()
  for fan in [-3.0, 3.0, -2.0, 2.0, -1.0, 1.0, 0.0] { feathers.push(@tail_feather(fan)) }
  for (tract, share) in [(Tract.quills, 1.0), (Tract.band, 0.66), (Tract.shoulder, 0.38)] {
    for i in reverse 0..quills {
      flat = @wing_feather(tract, F64(i) / F64(quills - 1), share, 0.78 / F64(quills))
      feathers.push(flat.moved(point => @raised(point, -1.0)))
      feathers.push(flat.moved(point => @raised(point, 1.0)))
    }
  }

  feathers
}

// `fan` counts feathers out from the middle one, which is the longest.
fn Pose.tail_feather(self, fan: F64) -> Feather {
  tract: Tract = if fan.abs() > 1.5 { :quills } else { :tail }
  splay = fan * (0.07 + 0.17 * @flare - 0.04 * @tuck)
  flat_feather(tract, Vector { z: -0.1 }, splay, 0.72 - 0.11 * fan.abs(), 0.04)
}

// `out` goes from 0 at her shoulder to 1 at the wing's tip. A dive sweeps the wing back and closes
// it, and a flare reaches it forward and opens it like a hand.
fn Pose.wing_feather(self, tract: Tract, out: F64, share: F64, width: F64) -> Feather {
  wrist = 0.42 * out * (1.0 - out)
  root = Vector {
    x: 0.05 + out * (0.5 - 0.29 * @tuck),
    z: 0.1 + wrist + out * out * (0.03 + 0.12 * @flare - 0.24 * @tuck),
  }

  splay = out * out * (1.45 + 0.5 * @flare - 1.1 * @tuck)
  flat_feather(tract, root, splay, (0.3 + 0.12 * out) * share, width)
}

// `splay` is its angle from straight back.
fn flat_feather(tract: Tract, root: Vector, splay: F64, length: F64, width: F64) -> Feather {
  shaft = Vector { x: splay.sin(), z: -splay.cos() } * length
  vane = Vector { x: splay.cos(), z: splay.sin() } * width
  broadest = root + shaft * 0.7
  Feather { tract, root, left: broadest - vane, tip: root + shaft, right: broadest + vane }
}

// Bends a point of the flat right wing by the beat, and puts it on one side of her.
fn Pose.raised(self, point: Vector, side: F64) -> Vector {
  bend = @beat * (0.7 + 0.6 * point.x) + 0.16 - 0.26 * point.x
  Vector { x: side * point.x * bend.cos(), y: point.x * bend.sin(), z: point.z }
}

fn Feather.moved(self, move: fn(Vector) -> Vector) -> Feather {
  Feather {
    tract: @tract,
    root: move(@root),
    left: move(@left),
    tip: move(@tip),
    right: move(@right),
  }
}
