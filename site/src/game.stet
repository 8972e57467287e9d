// The state of the game, the steps from one screen to the next, and the clock that moves it on.
// It also says when to save, and when the wind and the landings sound.
import ./best
import ./controls
import ./preferences
import ./progress
import ./rules/forecast { Forecast, forecast }
import ./rules/landing { Landing }
import ./rules/lick { draw_seams }
import ./rules/offer { Offer }
import ./rules/season { Season }
import ./rules/swoop { tick_seconds, ticked }
import ./seeds { Seeds }
import ./sound { Speakers }

// Without this wait, a flare that came a moment too late would press the verdict's button.
const ticks_before_verdict = 42

pub type Phase = title | playing | review

pub var phase = Phase.title
pub var is_paused = false

pub var season = progress.kept else new_season()

// Frames and ticks don't line up, so this much of a tick is carried over to the next frame.
var spare_ticks = 0.0
var ticks_since_landing = 0

pub live is_steering = @phase == :playing and @season.morning.is_flying()

// Her flight at this very frame, which may be between two ticks.
pub live flight = if @season.morning.is_flying() {
  ticked(@season.morning.swoop.flight(), controls.controls, share: @spare_ticks)
} else {
  @season.morning.swoop.flight()
}

pub live guide: Forecast? = if @is_steering and preferences.shows_guide {
  forecast(@season.morning.swoop.flight())
} else {
  none
}

// What the cue says of a foothold, and the arrow on the cliff, both come from this.
pub live offer: Offer? = if @guide is some(ahead) {
  @season.morning.offer_at(ahead.aim)
} else {
  none
}

live has_landed = @phase == :playing and not @season.morning.is_flying()

pub live awaits_verdict = @has_landed and @ticks_since_landing < ticks_before_verdict

// How her swoop was judged, from a moment after it ends until she comes round again.
pub live landing: Landing? = if @has_landed and not @awaits_verdict {
  @season.morning.visits.last()?.landing
} else {
  none
}

fn new_season() -> Season { Season(draw_seams(Seeds.draw()), Seeds.draw()) }

fn start() {
  Speakers.wake()
  progress.save(@season)
  @phase = :playing
}

pub fn start_over() {
  @season = new_season()
  start()
}

pub fn continue_season() {
  @season = progress.kept else return
  if not @season.morning.is_over() { return start() }
  best.record(@season)
  @phase = :review
}

pub fn return_to_title() {
  @phase = :title
  @is_paused = false
  controls.release_all()
}

pub fn go_on() {
  if @season.morning.is_over() {
    @phase = :review
  } else {
    @season.come_round()
    progress.save(@season)
  }
}

pub fn pass_night() {
  @season.pass_night(Seeds.draw())
  start()
}

// A key that's let go behind a dialog or in another window is never reported.
pub fn pause() {
  @is_paused = true
  controls.release_all()
}

pub fn resume() { @is_paused = false }

task pause_when_away {
  run while @is_steering and not @is_paused

  await Window.wait_for(["blur", "visibilitychange"])
  pause()
}

live wind_speed = if @is_steering and not @is_paused { @flight.speed.round_to(1) } else { 0.0 }

task blow_wind {
  restart on @wind_speed

  Speakers.blow(@wind_speed)
}

pub fn advance(seconds: F64) {
  @spare_ticks += seconds / tick_seconds
  while @spare_ticks >= 1.0 {
    @spare_ticks -= 1.0
    @ticks_since_landing += 1
    @season.tick_flock()
    if @phase == :playing and @season.tick_player(controls.controls) is some(ended) {
      end_swoop(ended)
    }
  }
}

fn end_swoop(ended: Landing) {
  @ticks_since_landing = 0
  Speakers.play(ended)
  controls.release_all()
  if @season.morning.is_over() { best.record(@season) }
  progress.save(@season)
}
