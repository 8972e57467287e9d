// Everything behind the birds: the sky, the hills, the bank and the river.
import browser
import random
import ../rules/vector { Vector }
import ./brush { Pen, hsl, in_meters, oval, wobble }
import ./camera { Camera }
import ./cliff
import ./forest

// A painting of the bank, centered on the lick and standing on the waterline. Sizes are in meters.
data Painting { canvas: HTMLCanvasElement, width: F64, height: F64 }

// The bank takes tens of thousands of strokes, so it's painted just twice: all of it coarsely, and
// the lick finely enough to land on.
pub type Backdrop { whole: Painting, close_up: Painting }

const coarse_pixels = 32.0
const fine_pixels = 120.0
const close_up_width = 28.0

pub fn Backdrop.new() -> Backdrop? {
  whole = try paint_bank(2.0 * cliff.half_width, 27.0, coarse_pixels)
  Backdrop { whole, close_up: try paint_bank(close_up_width, 19.0, fine_pixels) }
}

// A browser wipes its canvases when its graphics restart, and then this one paints itself again.
fn paint_bank(width: F64, height: F64, pixels_a_meter: F64) -> Painting? {
  across = (width * pixels_a_meter).to_int_clamped()
  pen = try brush.new_pen(across, (height * pixels_a_meter).to_int_clamped())
  pen.canvas.on_contextrestored(_ => paint(pen, width, pixels_a_meter))
  paint(pen, width, pixels_a_meter)
  Painting { canvas: pen.canvas, width, height }
}

// So many strokes can take a slow graphics process half a minute, so it's only handed the result.
fn paint(pen: Pen, width: F64, pixels_a_meter: F64) {
  draft = brush.new_pen(pen.canvas.width, pen.canvas.height, is_in_memory: true) else return
  draft.scale(pixels_a_meter, pixels_a_meter)
  draft.translate(width / 2.0, 0)

  var rng = random.new(11)
  forest.paint_trees(draft, edit rng)
  cliff.paint(draft, edit rng)
  forest.paint_fringe(draft, edit rng)
  pen.draw_image(draft.canvas, 0, 0)

  // This frees the draft's pixels at once.
  draft.canvas.width = 0
}

fn Painting.draw(self, pen: Pen) { pen.draw_image(@canvas, -@width / 2.0, 0, @width, @height) }

// `daylight` goes from 0 at dawn to 1 at the end of the morning.
pub fn Backdrop.draw(self, pen: Pen, camera: Camera, seconds: F64, daylight: F64) {
  if is_all_lick(camera) {
    return in_meters(pen, camera, Vector {}, () => @close_up.draw(pen))
  }

  draw_sky(pen, camera, daylight)
  draw_hills(pen, camera, 260.0, 34.0, "#a3b5b4")
  draw_hills(pen, camera, 90.0, 19.0, "#6a9790")
  draw_hills(pen, camera, 30.0, 10.0, "#3f7565")
  in_meters(pen, camera, Vector {}, () => {
    @whole.draw(pen)
    if camera.scale_at(0.0) > coarse_pixels { @close_up.draw(pen) }

    // This is its reflection.
    pen.scale(1, -1)
    @whole.draw(pen)
  })

  draw_river(pen, camera, seconds)
}

// Close in, the fine painting hides everything else, and that's when smooth frames matter most.
fn is_all_lick(camera: Camera) -> Bool {
  scale = camera.scale_at(0.0)
  edge = camera.eye.x.abs() + (camera.width / 2.0 + camera.shift.x.abs()) / scale
  top = camera.eye.y + camera.horizon() / scale
  edge < close_up_width / 2.0 and top < cliff.rim(edge) and top > camera.height / scale
}

fn draw_sky(pen: Pen, camera: Camera, daylight: F64) {
  sky = pen.create_linear_gradient(0, 0, 0, camera.horizon())
  sky.add_color_stop(0, hsl(215.0 - 15.0 * daylight, 38.0 + 25.0 * daylight, 62.0))
  sky.add_color_stop(0.8, hsl(28.0 + 22.0 * daylight, 90.0, 80.0 + 8.0 * daylight))
  pen.fill_style = sky
  pen.fill_rect(0, 0, camera.width, camera.height)

  (x, y) = (camera.width * 0.12, camera.horizon() * (0.62 - 0.45 * daylight))
  radius = camera.height * 0.4
  sun = pen.create_radial_gradient(x, y, 0, x, y, radius)
  sun.add_color_stop(0.09, "rgb(255 252 235)")
  sun.add_color_stop(0.11, "rgb(255 236 180 / 0.7)")
  sun.add_color_stop(1, "rgb(255 220 160 / 0)")
  pen.fill_style = sun
  oval(pen, x, y, radius, radius)
}

fn draw_hills(pen: Pen, camera: Camera, z: F64, height: F64, color: Str) {
  in_meters(pen, camera, Vector { z }, () => {
    mist = pen.create_linear_gradient(0, height, 0, -0.5 * height)
    mist.add_color_stop(0, color)
    mist.add_color_stop(1, "#ecdfc4")
    pen.fill_style = mist
    pen.begin_path()
    pen.move_to(-8.0 * height, -height)
    for i in -120..=120 {
      along = F64(i) / 15.0
      treetops = 0.025 * (along * 13.0).sin().abs()
      pen.line_to(along * height, height * (1.0 + 0.2 * wobble(along + z) + treetops))
    }

    pen.line_to(8.0 * height, -height)
    pen.fill()
  })
}

fn draw_river(pen: Pen, camera: Camera, seconds: F64) {
  shore = camera.project(Vector {}).y
  if shore >= camera.height { return }

  water = pen.create_linear_gradient(0, shore, 0, shore + camera.height * 0.5)
  water.add_color_stop(0, "rgb(70 130 125 / 0.5)")
  water.add_color_stop(1, "rgb(16 78 88 / 0.92)")
  pen.fill_style = water
  pen.fill_rect(0, shore, camera.width, camera.height - shore)

  // The ripples lie on the water in perspective, so they rush by when she's low and fast.
  pen.fill_style = "rgb(255 238 205 / 0.2)"
  for i in 0..420 {
    n = F64(i)
    ripple = Vector {
      x: (n * n * 0.731 + seconds * 0.5).floor_mod(64.0) - 32.0,
      z: -0.3 - n * 0.09,
    }

    if ripple.z < camera.eye.z + 2.0 { break }
    (at, scale) = (camera.project(ripple), camera.scale_at(ripple.z))
    if at.y > camera.height { break }
    oval(pen, at.x, at.y, scale * (0.8 + 0.5 * (seconds + n).sin()), scale * 0.025)
  }
}
