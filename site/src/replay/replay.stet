// The replay's canvas and its controls.
import browser
import icons { Icon }
import extra/gestures
import ../rules/lick { Lick }
import ../scene/brush
import ./exposures { Exposure }
import ./picture
import ./plate { Plate }

const exposures_a_second = 24.0
const least_turn = 10.0
const most_turn = 170.0

pub view Replay(exposures: List<Exposure>, lick: Lick, caption: Str) {
  var degrees = 55.0
  var pointers = gestures.Pointers.new()

  // How many exposures should show by now, and how many are on the canvas.
  var due = 0.0
  var drawn = 0

  fn rewind() {
    @due = 0.0
    @drawn = 0
  }

  task follow_choice {
    restart on exposures

    rewind()
  }

  // The paint builds up, so a frame only adds its new shapes. They're all drawn again if the plate
  // has moved, or if it's been wiped by a change in the canvas's pixels or a restart of the
  // graphics.
  fn develop(canvas: HTMLCanvasElement) {
    pen = canvas.get_context("2d") else return
    canvas.on_contextrestored(_ => @drawn = 0)
    var last_plate: Plate? = none
    var last_pixels = (canvas.width, canvas.height)
    var last_frame = await Window.next_frame()
    loop {
      now = await Window.next_frame()
      @due += min(now - last_frame, 100.0) / 1000.0 * exposures_a_second
      last_frame = now

      (width, height) = brush.fit(pen, canvas)
      plate = Plate { width, height, turn: @degrees.to_radians() }
      pixels = (canvas.width, canvas.height)
      if last_plate != plate or last_pixels != pixels { @drawn = 0 }
      if @drawn == 0 { plate.clear(pen, lick, caption) }
      for exposure in exposures[
        min(@drawn, exposures.size)..@due.to_int_clamped(0, exposures.size)
      ] {
        plate.expose(pen, exposure)
        @drawn += 1
      }

      last_plate = plate
      last_pixels = pixels
    }
  }

  fn finish_and_save() {
    @due = F64(exposures.size)
    picture.save(document.element("canvas#plate"), @degrees.to_radians(), exposures, lick, caption)
  }

  fn drag(event: PointerEvent) {
    motion = @pointers.move(event) else return
    @degrees = (@degrees - motion.dx * 0.25).clamp(least_turn, most_turn)
  }

  <div class="replay">
    <canvas
      id="plate"
      role="img"
      aria-label="The swoops, as overlapping wing shapes"
      on.mount={await develop(element)}
      on.pointerdown={@pointers.press(event)}
      on.pointermove={drag(event)}
      on.pointerup={_ = @pointers.lift(event)}
      on.pointercancel={@pointers.cancel(event)}
    ></canvas>
    <div class="row">
      <label>
        "Turn the view" <input type="range" min={least_turn} max={most_turn} value={edit @degrees}/>
      </label>
      <button class="ghost end" on.click={rewind()}><Icon name={icons.rotate_ccw}/>"Replay"</button>
      <button class="ghost" on.click={finish_and_save()}>
        <Icon name={icons.download}/>"Save picture"
      </button>
    </div>
  </div>
}
