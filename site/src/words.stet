// What the page says about a swoop.
import ./rules/bank { foothold_near }
import ./rules/flight { Wings }
import ./rules/flock { Flock }
import ./rules/forecast { Prospect }
import ./rules/judging { Speed }
import ./rules/vector { Vector }

pub fn speed_text(speed: Speed) -> Text { "{speed / 10}.{speed % 10} m/s" }

pub fn cue(prospect: Prospect, wings: Wings) -> Str {
  match prospect {
    :splashes => "Mind the river!"
    :too_early(_) if wings == :flaring => "Too early. Let go!"
    :too_early(meters) => if meters > 6.0 {
      "Dive and bank to aim the ring"
    } else {
      "Get ready to flare…"
    }
    :arrives(_) if wings == :flaring => "Hold it…"
    :arrives(:gentle) => "Flare now!"
    :arrives(:firm) => "Flare now to barge in!"
    :arrives(:crash) => "Too late!"
  }
}

pub fn target(aim: Vector, flock: Flock) -> Text {
  foothold = foothold_near(aim) else return "No foothold there"
  "{if flock.is_free(foothold) { "Free" } else { "Taken" }}: {foothold.clay().label}"
}
