// The canvas that the game is played on, and the loop that draws its frames.
import browser
import ./game
import ./scene/backdrop { Backdrop }
import ./scene/brush
import ./scene/camera { Camera, eye_behind }
import ./scene/flier { Stance }
import ./scene/wings { pose_of }

fn animate(canvas: HTMLCanvasElement) {
  pen = canvas.get_context("2d") else return
  backdrop = Backdrop.new() else return
  var last_frame = await Window.next_frame()
  loop {
    now = await Window.next_frame()

    // A hidden tab gets no frames, so a long gap counts as a short one.
    game.advance(min(now - last_frame, 100.0) / 1000.0)
    last_frame = now

    (width, height) = brush.fit(pen)
    camera = Camera { eye: eye_behind(game.flight), width, height }
    backdrop.draw(pen, camera, now / 1000.0, 0.0)
    pose = pose_of(game.flight).tipped_up()
    stance = Stance(pose, camera.scale_at(pose.position.z), place => camera.project(place))
    flier.draw(pen, stance, pose.feathers(16), :scarlet)
  }
}

pub view Stage() {
  <canvas
    class="stage"
    role="img"
    aria-label="The clay lick"
    on.mount={await animate(element)}
  ></canvas>
}
