// The canvas that the game is played on, and the loop that draws its frames.
import browser
import ./rules/vector { Vector }
import ./scene/backdrop { Backdrop }
import ./scene/brush
import ./scene/camera { Camera }

fn animate(canvas: HTMLCanvasElement) {
  pen = canvas.get_context("2d") else return
  backdrop = Backdrop.new() else return
  loop {
    now = await Window.next_frame()
    (width, height) = brush.fit(pen)
    camera = Camera { eye: Vector { y: 13.0, z: -62.0 }, width, height }
    backdrop.draw(pen, camera, now / 1000.0, 0.0)
  }
}

pub view Stage() {
  <canvas
    class="stage"
    role="img"
    aria-label="The clay lick"
    on.mount={await animate(element)}
  ></canvas>
}
