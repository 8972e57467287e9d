// The riverbank: where its footholds are, and the kinds of clay that it has.
import ./vector { Vector }

must only panic explicitly

pub const ledge_count = 8
pub const ledge_length = 7

// How far apart the footholds on a ledge are, and how far she can stretch for one, in meters.
pub const spacing = 0.75
pub const reach = 0.7

pub type Ledge = Int where 0 <= it < ledge_count
pub type Step = Int where 0 <= it < ledge_length

// The steps of a ledge are counted from its left end.
pub data Foothold { ledge: Ledge, step: Step }

pub table Clay | grams_a_bite: Int | label: Str {
  red          | 1                 | "red earth"
  ochre        | 2                 | "ochre clay"
  white        | 4                 | "white clay"
}

data Shelf { left: F64, height: F64 }

const shelves = [
  Shelf { left: -5.0, height: 6.5 },
  Shelf { left: 1.3, height: 6.7 },
  Shelf { left: -6.0, height: 8.2 },
  Shelf { left: 0.2, height: 8.4 },
  Shelf { left: -4.4, height: 9.9 },
  Shelf { left: 1.8, height: 10.1 },
  Shelf { left: -5.6, height: 11.6 },
  Shelf { left: 0.7, height: 11.8 },
]

pub const footholds: List<Foothold> = list_footholds()

fn list_footholds() -> List<Foothold> {
  var all = List<Foothold>()
  for ledge in 0..ledge_count {
    for step in 0..ledge_length { all.push(Foothold { ledge, step }) }
  }

  all
}

pub fn Foothold.position(self) -> Vector {
  shelf = shelves[@ledge]
  Vector { x: shelf.left + F64(@step) * spacing, y: shelf.height }
}

// The foothold that many steps to the right, unless that's past an end of the ledge.
pub fn Foothold.along(self, steps: Int) -> Foothold? {
  Foothold { ledge: @ledge, step: try Step.of(try steps.checked_add(@step)) }
}

// The foothold that a bird who touches the cliff here would grab, if any is within her reach.
pub fn foothold_near(point: Vector) -> Foothold? {
  claim if result is some(grabbed) { meters_between(grabbed, point) <= 0.7 }
  claim every foothold in footholds {
    if meters_between(foothold, point) <= 0.7 {
      result is some(grabbed) and meters_between(grabbed, point) <= meters_between(foothold, point)
    }
  }

  nearest = try footholds.min_by(foothold => (foothold.position() - point).length_on_face())
  if (nearest.position() - point).length_on_face() <= reach { nearest } else { none }
}

// Reach is measured across the face, however far into it her last tick has carried her.
spec fn meters_between(foothold: Foothold, point: Vector) -> F64 {
  at = foothold.position()
  (x, y) = (at.x - point.x, at.y - point.y)
  (x * x + y * y).sqrt()
}

pub proof fn every_foothold_is_listed(foothold: Foothold) { claim footholds.has(foothold) }
