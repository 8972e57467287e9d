// How a macaw glides. She never flaps on the way in, so all she can do is trade height for speed
// and back again, while the air takes a share of both.
import math { pi }
import ./judging { Angle, Contact, Speed }
import ./vector { Vector }

must only panic explicitly

const gravity = 9.8

// These slopes and angles are in radians.
const glide_slope = -0.05
const dive_slope = -0.6
const flare_slope = 0.75
const flare_pitch = 1.38
const widest_heading = 0.36
const steepest_roll = 0.75

// A flare bends her path round a circle of about this radius, in meters.
const flare_radius = 3.6

// Below this speed, in meters a second, her wings no longer carry all of her weight.
const stall_speed = 4.8

pub type Bank = left | level | right
pub type Wings = gliding | diving | flaring
pub data Controls { bank: Bank = :level, wings: Wings = :gliding }

// `slope` is how steeply her path climbs, and `heading` is how far it turns to the right of
// straight at the cliff. `flare` and `tuck` go from 0 to 1 as she spreads or folds her wings.
pub data Flight {
  position: Vector,
  speed: F64,
  slope: F64 = glide_slope,
  heading: F64 = 0.0,
  roll: F64 = 0.0,
  flare: F64 = 0.0,
  tuck: F64 = 0.0,
}

pub fn Flight.distance(self) -> F64 { -@position.z }

// How far her beak points above the horizon. In a flare she stands on her tail, whatever her path.
pub fn Flight.pitch(self) -> F64 { @slope + (flare_pitch - @slope) * @flare }

// Her speed and angle as they'd be judged, if she touched the cliff right now.
pub fn Flight.contact(self) -> Contact {
  claim if 0.0 <= @speed <= 1000.0 { (F64(result.speed) / 10.0 - @speed).abs() <= 0.050001 }

  squareness = @pitch().sin() * @heading.cos()
  speed: Speed = (@speed * 10.0).round().to_int_clamped(0)
  angle: Angle = squareness.acos().to_degrees().round().to_int_clamped(0, 180)
  Contact { speed, angle }
}

// She has flared past the top of her swoop, and is dropping with nothing left to trade.
pub fn Flight.has_stalled(self) -> Bool { @flare > 0.9 and @speed < stall_speed and @slope < -0.65 }

pub fn Flight.after(self, seconds: F64, controls: Controls) -> Flight {
  turn = side_of(controls.bank)
  speed = max(@speed - (gravity * @slope.sin() + @drag()) * seconds, 0.5)
  Flight {
    // Moving at her mean speed makes the trade between height and speed exact.
    position: @position + @direction() * ((@speed + speed) / 2.0 * seconds),
    speed,
    slope: (@slope + @slope_change(controls.wings) * seconds).clamp(-pi / 2.5, flare_slope),
    heading: eased(@heading, turn * widest_heading, 3.5 * seconds),
    roll: eased(@roll, turn * steepest_roll, 8.0 * seconds),
    flare: eased(@flare, if controls.wings == :flaring { 1.0 } else { 0.0 }, 6.0 * seconds),
    tuck: eased(@tuck, if controls.wings == :diving { 1.0 } else { 0.0 }, 8.0 * seconds),
  }
}

table side_of(bank: Bank) -> F64 {
  :left  => -1.0
  :level => 0.0
  :right => 1.0
}

fn Flight.direction(self) -> Vector {
  Vector { x: @slope.cos() * @heading.sin(), y: @slope.sin(), z: @slope.cos() * @heading.cos() }
}

fn Flight.drag(self) -> F64 { (0.006 - 0.002 * @tuck + 0.06 * @flare) * @speed * @speed }

// Her wings steer her only as far as they carry her. The rest of her weight pulls her path down.
fn Flight.slope_change(self, wings: Wings) -> F64 {
  steering = match wings {
    :gliding => (glide_slope - @slope) * 4.5
    :diving => (dive_slope - @slope) * 3.5
    :flaring => @flare * @speed / flare_radius
  }

  carried = min((@speed / stall_speed).powi(2), 1.0)
  steering * carried - (1.0 - carried) * gravity * @slope.cos() / @speed
}

// Moves a value a share of the way to its target.
pub fn eased(value: F64, target: F64, share: F64) -> F64 {
  value + (target - value) * min(share, 1.0)
}
