// Where each bird is drawn. The flock says where she belongs, and her figure hurries after that.
import ../rules/bank { spacing }
import ../rules/flight { Flight }
import ../rules/flock { Bird, Flock, flock_size, player }
import ../rules/vector { Vector }
import ./wings { Pose }

const top_speed = 13.0

// In meters. This is a step, with some to spare for a figure that hasn't finished the last one.
const longest_walk = 1.8 * spacing

// A figure `has_landed` from when it reaches its foothold, until it has further to go than a walk.
pub data Figure { position: Vector, velocity: Vector = Vector {}, has_landed: Bool }
pub type Crowd { pub readonly figures: List<Figure> }

pub fn Crowd.new(flock: Flock) -> Crowd {
  Crowd {
    figures: List.filled_by(flock_size, bird => Figure {
      position: goal(flock, bird, 0.0),
      has_landed: flock.perches[bird] is not none,
    }),
  }
}

// A bird with no foothold circles over the river, at a height and a pace of her own.
fn goal(flock: Flock, bird: Bird, clock: F64) -> Vector {
  if flock.perches[bird] is some(foothold) { return foothold.position() }
  quirk = (F64(bird) * 0.618).floor_mod(1.0)
  turn = F64(bird) * 1.1 + clock * (0.5 - 0.2 * quirk)
  Vector {
    x: (11.0 + 12.0 * quirk) * turn.cos(),
    y: 15.0 + F64(bird % 8) + (2.0 * turn).sin(),
    z: -3.0 + 2.5 * turn.sin(),
  }
}

// `clock` is the time in seconds, and `seconds` is how much of it has passed since the last frame.
pub fn Crowd.follow(edit self, flock: Flock, clock: F64, seconds: F64) {
  for bird in 0..flock_size {
    edit figure = @figures[bird]
    way = goal(flock, bird, clock) - figure.position
    wanted = way * min(4.5, top_speed / max(way.length(), 0.01))
    agility = if way.length() < 4.0 { 16.0 } else { 2.0 }
    figure.velocity += (wanted - figure.velocity) * min(agility * seconds, 1.0)
    figure.position += figure.velocity * seconds
    near_enough = if figure.has_landed { longest_walk } else { 0.12 }
    figure.has_landed = flock.perches[bird] is not none and way.length() < near_enough
  }
}

// While the player flies, her figure is exactly where her flight is.
pub fn Crowd.pin_player(edit self, flight: Flight) {
  @figures[player] = Figure { position: flight.position, has_landed: false }
}

// The slower she goes, the more she stands up to the cliff, as she must to land or to take off.
pub fn Figure.pose(self, bird: Bird, clock: F64) -> Pose {
  flare = (1.2 - @velocity.length() / 5.0).clamp(0.0, 1.0)
  nearness = (1.0 + @position.z).clamp(0.0, 1.0)
  standing = flare * nearness
  heading = @velocity.x.atan2(@velocity.z + 8.0 * standing)
  Pose {
    position: @position,
    pitch: 0.2 + 1.1 * standing + 0.05 * @velocity.y,
    heading,
    roll: 0.5 * heading.sin(),
    flare: standing,
    beat: 0.15 + 0.7 * (clock * 15.0 + F64(bird)).sin(),
  }
}
