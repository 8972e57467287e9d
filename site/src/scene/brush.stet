// Strokes that all the drawings share.
import browser
import math { tau }
import random { Rng }
import ../rules/vector { Vector }
import ./camera { Camera }

pub type Pen = CanvasRenderingContext2D

// A pen on a canvas that isn't in the page. One that's in memory draws without the graphics card.
pub fn new_pen(across: Int, down: Int, is_in_memory: Bool = false) -> Pen? {
  canvas = try document.create_element("canvas").as<HTMLCanvasElement>()
  canvas.width = across
  canvas.height = down
  canvas.get_context("2d", will_read_frequently: is_in_memory)
}

// Draws in meters from `origin`, with y pointing up.
pub fn in_meters(pen: Pen, camera: Camera, origin: Vector, draw: fn()) {
  at = camera.project(origin)
  scale = camera.scale_at(origin.z)
  pen.save()
  pen.transform(scale, 0, 0, -scale, at.x, at.y)
  draw()
  pen.restore()
}

pub fn oval(pen: Pen, x: F64, y: F64, across: F64, up: F64, tilt: F64 = 0.0) {
  pen.begin_path()
  pen.ellipse(x, y, across, up, tilt, 0, tau)
  pen.fill()
}

pub fn hsl(hue: F64, saturation: F64, lightness: F64, alpha: F64 = 1.0) -> Text {
  "hsl({hue.round()} {saturation.round()}% {lightness.round()}% / {alpha.to_fixed(2)})"
}

pub fn between(edit rng: Rng, low: F64, high: F64) -> F64 { low + (high - low) * rng.float() }

// Wanders smoothly between -1 and 1, and doesn't visibly repeat.
pub fn wobble(x: F64) -> F64 {
  0.55 * x.sin() + 0.3 * (2.3 * x + 1.7).sin() + 0.15 * (5.9 * x + 0.4).sin()
}

// Matches the canvas's pixels to the size of `shown` on the screen, and has the pen draw in CSS
// pixels.
pub fn fit(pen: Pen, shown: HTMLCanvasElement) -> (F64, F64) {
  canvas = pen.canvas
  (width, height) = (F64(shown.client_width), F64(shown.client_height))
  ratio = min(window.device_pixel_ratio, 2.0)
  across = (width * ratio).to_int_clamped(1, 8192)
  down = (height * ratio).to_int_clamped(1, 8192)
  if canvas.width != across or canvas.height != down {
    canvas.width = across
    canvas.height = down
  }

  pen.set_transform(ratio, 0, 0, ratio, 0, 0)
  (width, height)
}
