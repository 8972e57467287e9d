// The crumbs, feathers and spray that a landing throws up.
import browser
import math { tau }
import random
import ../rules/landing { Outcome }
import ../rules/vector { Vector }
import ./brush { Pen, between, in_meters, oval }
import ./camera { Camera }

const seconds_of_life = 1.8

table Burst | count: Int | spread: F64 | size: F64 | weight: F64 {
  crumbs    | 12         | 0.5         | 0.025     | 2.5
  clods     | 26         | 1.1         | 0.05      | 3.0
  feathers  | 40         | 2.6         | 0.16      | 0.4
  spray     | 60         | 1.8         | 0.09      | 2.0
}

table burst_of(outcome: Outcome) -> Burst? {
  :perfect or :gentle or :squeezed => :crumbs
  :firm or :slipped                => :clods
  :crashed                         => :feathers
  :splashed                        => :spray
  :stalled                         => none
}

table color_of(burst: Burst, shade: Int) -> Str {
  :feathers | 0 => "#e8281e"
  :feathers | 1 => "#ffcb1f"
  :feathers | _ => "#1f63d6"
  :spray    | _ => "#e4f6f2"
  _         | 0 => "#8a4a30"
  _         | _ => "#ecc08f"
}

// Each piece's place follows from the burst's `age` in seconds, so there's nothing to keep.
pub fn draw(pen: Pen, camera: Camera, outcome: Outcome, from: Vector, age: F64) {
  burst = burst_of(outcome) else return
  if age >= seconds_of_life { return }

  var rng = random.new(5)
  in_meters(pen, camera, from, () => {
    pen.global_alpha = min(seconds_of_life - age, 1.0)
    for piece in 0..burst.count {
      turn = rng.float() * tau
      out = burst.spread * between(edit rng, 0.3, 1.0) * (1.0 - (-5.0 * age).exp())
      y = out * (turn.sin() + 0.4) - burst.weight * age * age - 0.2
      pen.fill_style = color_of(burst, piece % 3)
      oval(pen, out * turn.cos(), y, burst.size, burst.size * 0.4, tilt: turn + 4.0 * age)
    }
  })
}
