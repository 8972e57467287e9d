// The canvas that the game is played on, and the loop that draws its frames.
import browser
import ./game
import ./scene/scene { Scene, Shot }

fn animate(canvas: HTMLCanvasElement) {
  pen = canvas.get_context("2d", alpha: false) else return
  var scene = Scene.new(game.season.morning) else return
  var last_frame = await Window.next_frame()
  loop {
    now = await Window.next_frame()

    // A hidden tab gets no frames, so a long gap counts as a short one.
    seconds = if game.is_paused { 0.0 } else { min(now - last_frame, 100.0) / 1000.0 }
    last_frame = now
    game.advance(seconds)
    scene.advance(game.season.morning, shot(), seconds)
    scene.draw(pen, game.season.morning, game.guide, game.offer?.opening())
  }
}

fn shot() -> Shot {
  if game.phase == :title { return :portrait }
  if game.season.morning.is_flying() { :chase(game.flight) } else { :aftermath }
}

pub view Stage() {
  <canvas
    class="stage"
    role="img"
    aria-label="The clay lick"
    on.mount={await animate(element)}
  ></canvas>
}
