// Draws a macaw on a ledge, in profile.
import browser
import ./brush { Pen, oval }
import ./plumage { Species }
import ./posture { Posture }

// Her outlines are in centimeters from her feet, with y pointing up, and she faces right.
pub type Sitter {
  tail: Path2D,
  under_tail: Path2D,
  body: Path2D,
  quills: Path2D,
  band: Path2D,
  shoulder: Path2D,
  beak: Path2D,
  raised_wing: Path2D,
  alarm: Path2D,
}

pub fn Sitter.new() -> Sitter {
  Sitter {
    tail: Path2D("M-12 12Q-22-20-27-58Q-12-26-1 6Z"),
    under_tail: Path2D("M-13 10Q-25-10-28-34L-14-14L-13-38Q-3-14 1 6Z"),
    body: Path2D("M-3 50C-18 38-18 12-10 0C6-2 21 18 15 46Z"),
    quills: Path2D("M-2 44C-22 40-21 10-21-12C-4 0 16 30-2 44Z"),
    band: Path2D("M-2 44Q-20 40-19 13L-14 17L-11 11L-7 17L-2 14L0 20L4 20Q11 38-2 44Z"),
    shoulder: Path2D("M-2 45Q-16 43-18 27L-13 29L-10 24L-6 28L-1 25L2 29L7 28Q8 42-2 45Z"),
    beak: Path2D("M11 16C23 17 27 4 19-5Q19 3 11 5Z"),
    raised_wing: Path2D("M0 42Q-14 52-20 82L-27 66L-32 70L-31 54L-36 54L-29 41Q-20 22 0 24Z"),
    alarm: Path2D("M-4 0H4V8H-4ZM-3 14H3L6 40H-6Z"),
  }
}

// A wary bird holds her wings up. This goes behind the rest of her, with the same pen.
pub fn Sitter.draw_raised_wings(self, pen: Pen, species: Species) {
  pen.fill_style = species.quills
  for side in [-1.0, 1.0] {
    pen.save()
    pen.transform(0.012 * side, 0, 0, 0.012, 0, -0.24)
    pen.fill(@raised_wing)
    pen.restore()
  }
}

// She also has an exclamation mark over her head, which stays ten pixels tall from any distance.
pub fn Sitter.draw_alarm(self, pen: Pen, pixels_a_meter: F64) {
  size = max(0.012, 0.25 / pixels_a_meter)
  pen.transform(size, 0, 0, size, 0, 0.6)
  pen.stroke_style = "#0e1c1e"
  pen.line_width = 6
  pen.stroke(@alarm)
  pen.fill_style = "#fff45c"
  pen.fill(@alarm)
}

// The pen is in meters from her foothold.
pub fn Sitter.draw(self, pen: Pen, species: Species, posture: Posture) {
  Posture { facing, tilt, peck } = posture
  pen.translate(0, -0.24)
  pen.rotate(tilt)
  pen.scale(0.012 * facing, 0.012)
  pen.fill_style = "rgb(40 12 8 / 0.25)"
  oval(pen, 7.0 * facing, 25.0, 17.0, 28.0)
  for (outline, color) in [
    (@under_tail, species.quills),
    (@tail, species.tail),
    (@body, species.head),
    (@quills, species.quills),
    (@band, species.band),
    (@shoulder, species.body),
  ] {
    pen.fill_style = color
    pen.fill(outline)
  }

  pen.fill_style = "#3b3335"
  oval(pen, 3.0, 1.0, 6.5, 2.5)
  @draw_head(pen, species, peck)
}

fn Sitter.draw_head(self, pen: Pen, species: Species, peck: F64) {
  pen.translate(4, 42)
  pen.rotate(-peck)
  pen.fill_style = species.head
  oval(pen, 2.0, 8.0, 13.0, 12.0)
  pen.fill_style = "#fbf3e8"
  oval(pen, 8.0, 8.0, 6.0, 7.0)
  pen.fill_style = "#241d20"
  oval(pen, 13.0, 2.0, 5.0, 4.5)
  oval(pen, 7.0, 11.0, 1.7, 1.7)
  pen.fill_style = if species is :scarlet | :red_and_green { "#efdfc4" } else { "#332b2e" }
  pen.fill(@beak)
}
