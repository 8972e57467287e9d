// How a perched bird holds herself from one moment to the next.
import ../rules/flock { Bird, player }

// `facing` is -1 for the left and 1 for the right. `tilt` tips her whole body to the left, and
// `peck` bows her head, both in radians.
pub data Posture { facing: F64, tilt: F64, peck: F64 }

// A neighbor pecks in bursts, unless she's wary. `pace` is her speed along the ledge.
pub fn of_neighbor(bird: Bird, clock: F64, pace: F64, is_wary: Bool) -> Posture {
  time = own_time(bird, clock)
  appetite = if is_wary { 0.0 } else { (2.0 * (time * 0.8).sin()).clamp(0.0, 1.0) }
  eating(time, idle_facing(time), appetite, pace)
}

// The player eats without a break. `leaning` goes to -1 or 1 as she reaches over for a taste.
pub fn of_player(clock: F64, pace: F64, leaning: F64) -> Posture {
  time = own_time(player, clock)
  facing = if leaning == 0.0 { idle_facing(time) } else { side_of(leaning) }
  upright = eating(time, facing, 1.0, pace)
  Posture { ..upright, tilt: upright.tilt - 0.7 * leaning }
}

// This keeps the birds from moving in step.
fn own_time(bird: Bird, clock: F64) -> F64 { clock + F64(bird) * 12.9 }

// She turns round now and then.
fn idle_facing(time: F64) -> F64 { side_of((time * 0.3).sin()) }

fn side_of(way: F64) -> F64 {
  if way < 0.0 { -1.0 } else { 1.0 }
}

// She tips forward as she pecks, and waddles as she steps along.
fn eating(time: F64, facing: F64, appetite: F64, pace: F64) -> Posture {
  peck = appetite * (0.45 + 0.3 * (time * 9.0).sin())
  waddle = pace * (0.12 + 0.06 * (time * 25.0).sin())
  Posture { facing, tilt: waddle - 0.15 * facing * peck, peck }
}
