// Draws the ring on the cliff that shows where a flare would take her, and how hard she'd arrive.
import browser
import math { tau }
import ../rules/bank { Foothold, foothold_near }
import ../rules/forecast { Forecast, Prospect }
import ./brush { Pen, in_meters, oval }
import ./camera { Camera }

const ring_radius = 0.48

const arrow = [
  (0.0, -0.2), (0.3, 0.2), (0.12, 0.2), (0.12, 0.55), (-0.12, 0.55), (-0.12, 0.2), (-0.3, 0.2),
]

fn color_of(prospect: Prospect) -> Str {
  match prospect {
    :too_early(_) => "#ffffff"
    :arrives(:gentle) => "#6dff9c"
    :arrives(:firm) => "#ffc233"
    :arrives(:crash) | :splashes => "#ff4d4d"
  }
}

pub fn draw(pen: Pen, camera: Camera, forecast: Forecast) {
  color = color_of(forecast.prospect)
  if foothold_near(forecast.aim) is some(foothold) {
    pen.fill_style = color
    in_meters(pen, camera, foothold.position(), () => oval(pen, 0.0, -0.28, 0.36, 0.06))
  }

  pixel = 1.0 / camera.scale_at(0.0)
  in_meters(pen, camera, forecast.aim, () => {
    if forecast.prospect is :too_early(meters) {
      // An outer ring closes in, so that the moment can be seen coming.
      pen.global_alpha = (1.2 - meters / 14.0).clamp(0.0, 1.0)
      stroke_ring(pen, ring_radius + 0.08 + 0.2 * meters, 2.0 * pixel, color)
      pen.global_alpha = 1
      stroke_ring(pen, ring_radius, 3.0 * pixel, color)
    } else {
      stroke_ring(pen, ring_radius, 7.0 * pixel, color)
    }
  })
}

// Points at the opening where she'd squeeze in. No bird or other mark has its shape or its color.
pub fn draw_arrow(pen: Pen, camera: Camera, opening: Foothold) {
  in_meters(pen, camera, opening.position(), () => {
    pen.begin_path()
    for (x, y) in arrow { pen.line_to(x, y) }
    pen.close_path()
    pen.stroke_style = "#0e1c1e"
    pen.line_width = 3.0 / camera.scale_at(0.0)
    pen.stroke()
    pen.fill_style = "#ff6ef0"
    pen.fill()
  })
}

// A dark edge keeps the ring clear against white clay.
fn stroke_ring(pen: Pen, radius: F64, width: F64, color: Str) {
  pen.begin_path()
  pen.arc(0, 0, radius, 0, tau)
  pen.stroke_style = "rgb(14 28 30 / 0.6)"
  pen.line_width = width * 1.8
  pen.stroke()
  pen.stroke_style = color
  pen.line_width = width
  pen.stroke()
}
