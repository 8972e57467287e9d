// Where each bird is drawn. The flock says where she belongs, and her figure hurries after that.
import ../rules/flight { Flight }
import ../rules/flock { Approach, Bird, Flock, flock_size, player, ticks_to_fly_in }
import ../rules/swoop { tick_seconds }
import ../rules/vector { Vector }
import ./wings { Pose }

// These are in meters a second.
const top_speed = 13.0
const walking_speed = 3.5

// A figure `has_landed` for just as long as her bird holds a foothold.
pub data Figure { position: Vector, velocity: Vector = Vector {}, has_landed: Bool }
pub type Crowd { pub readonly figures: List<Figure> }

pub fn Crowd.new(flock: Flock) -> Crowd {
  Crowd {
    figures: List.filled_by(flock_size, bird => Figure {
      position: goal(flock, bird, 0.0),
      has_landed: flock.perches[bird] is not none,
    }),
  }
}

// A bird with no foothold circles over the river, at a height and a pace of her own.
fn goal(flock: Flock, bird: Bird, clock: F64) -> Vector {
  if flock.perches[bird] is some(foothold) { return foothold.position() }
  quirk = (F64(bird) * 0.618).floor_mod(1.0)
  turn = F64(bird) * 1.1 + clock * (0.5 - 0.2 * quirk)
  Vector {
    x: (11.0 + 12.0 * quirk) * turn.cos(),
    y: 15.0 + F64(bird % 8) + (2.0 * turn).sin(),
    z: -3.0 + 2.5 * turn.sin(),
  }
}

// `clock` is the time in seconds, and `seconds` is how much of it has passed since the last frame.
pub fn Crowd.follow(edit self, flock: Flock, clock: F64, seconds: F64) {
  for bird in 0..flock_size {
    edit figure = @figures[bird]
    figure.has_landed = flock.perches[bird] is not none
    if flock.approaches[bird] is some(approach) and not figure.is_still_leaving(approach) {
      figure.close_in(approach, seconds)
    } else {
      figure.chase(goal(flock, bird, clock), seconds)
    }
  }
}

fn Figure.chase(edit self, place: Vector, seconds: F64) {
  way = place - @position
  speed = if @has_landed { walking_speed } else { top_speed }
  wanted = way * min(4.5, speed / max(way.length(), 0.01))
  agility = if @has_landed or way.length() < 4.0 { 16.0 } else { 2.0 }
  @velocity += (wanted - @velocity) * min(agility * seconds, 1.0)
  @position += @velocity * seconds
}

// A bird who has only just left the bank flies clear of it, before she turns for her next foothold.
fn Figure.is_still_leaving(self, approach: Approach) -> Bool {
  approach.ticks_left > ticks_to_fly_in * 2 / 3
    and (approach.foothold.position() - @position).length() < 8.0
}

// Follows the cubic curve that brings her to rest on the foothold, at the tick when she's due.
fn Figure.close_in(edit self, approach: Approach, seconds: F64) {
  way = approach.foothold.position() - @position
  time = seconds + F64(approach.ticks_left) * tick_seconds
  (done, left) = (seconds / time, 1.0 - seconds / time)
  @position += way * (done * done * (3.0 - 2.0 * done)) + @velocity * (seconds * left * left)
  @velocity = way * (6.0 * done * left / time) + @velocity * (left * (1.0 - 3.0 * done))
}

// While the player flies, her figure is exactly where her flight is.
pub fn Crowd.pin_player(edit self, flight: Flight) {
  @figures[player] = Figure { position: flight.position, has_landed: false }
}

// The slower she goes, the more she stands up to the cliff, as she must to land or to take off.
pub fn Figure.pose(self, bird: Bird, clock: F64) -> Pose {
  flare = (1.2 - @velocity.length() / 5.0).clamp(0.0, 1.0)
  nearness = (1.0 + @position.z).clamp(0.0, 1.0)
  standing = flare * nearness
  heading = @velocity.x.atan2(@velocity.z + 8.0 * standing)
  Pose {
    position: @position,
    pitch: 0.2 + 1.1 * standing + 0.05 * @velocity.y,
    heading,
    roll: 0.5 * heading.sin(),
    flare: standing,
    beat: 0.15 + 0.7 * (clock * 15.0 + F64(bird)).sin(),
  }
}
