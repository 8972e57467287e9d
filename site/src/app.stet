// The page: its screens, the title, and the tools in the corner.
import icons { Icon }
import notices { Notices }
import widgets/dialog
import widgets/toasts
import widgets/tooltips
import ./best
import ./controls { Pads }
import ./game
import ./help { Help }
import ./hud { Cue, Gauges, Tally }
import ./keys
import ./preferences
import ./progress
import ./review { Review }
import ./rules/flock { Flock }
import ./rules/morning { Morning }
import ./rules/season { Season }
import ./seeds { RandomSeeds, Seeds }
import ./sound { Speakers }
import ./stage { Stage }
import ./synthesizer { Synthesizer }
import ./verdict { Verdict }

with Seeds = RandomSeeds {}
with Speakers = Synthesizer {}

// Whatever is added to the page, only her landings may flush or bump the flock.
claim never uses Flock.flush except [Morning.tick_player]
claim never uses Flock.barge_in except [Morning.tick_player]

view Page() {
  <main
    class="game dark"
    on.mount={keys.listen_for_escape()}
    on.keydown={keys.press(event)}
    on.keyup={controls.release_key(event.code)}
  >
    if game.phase == :review { <Review/> } else { <Riverbank/> }
    <dialog.ConfirmDialog/>
    <toasts.ToastList/>
  </main>
}

view Riverbank() {
  <Stage/>
  if game.phase == :title { <Title/> } else { <Tally/> }
  if game.guide is some(forecast) { <Cue forecast={forecast}/> }
  if game.is_steering {
    <Gauges/>
    <Pads/>
  }
  <div aria-live="polite">
    if game.landing is some(landing) { <Verdict landing={landing}/> }
  </div>
  <Tools/>

  // Each screen has a place for notices, or Stet would lay them over the foot of the window.
  if game.is_paused { <Help/> } else { <Notices status class="notices"/> }
}

view Tools() {
  <div class="tools">
    <button
      class="icon"
      aria-label="Sound"
      aria-pressed={preferences.has_sound}
      data-tip="Sound"
      data-tip-keys="M"
      on.click={preferences.toggle_sound()}
    >
      <Icon name={if preferences.has_sound { icons.volume_2 } else { icons.volume_x }}/>
    </button>
    <button
      class="icon"
      aria-label="Pause and help"
      data-tip="Pause and help"
      data-tip-keys="Esc"
      on.click={game.pause()}
    >
      <Icon name={icons.pause}/>
    </button>
  </div>
  <tooltips.Tooltips/>
}

action give_up(kept: Season) {
  skip if running

  if kept.is_under_way() {
    is_sure = await dialog.confirm(
      "Give up this season?",
      detail: "She’s on morning {kept.morning_number()}, with {kept.grams()} g in all. A new season replaces it, and it won’t count toward your best season.",
      accept: "Start a new season",
      decline: "Keep it",
      is_destructive: true,
    )
    if not is_sure { return }
  }

  game.start_over()
}

view Title() {
  <section class="title panel">
    <h1><small>"Landing at the "</small>"Clay Lick"</h1>
    <p>
      "Macaws crowd this riverbank at dawn to eat clay, and there’s never enough room. "
      "Dive for speed, then flare, so that you run out of it just at a free foothold."
    </p>
    <p>"Steer the ring onto a gap with ← ↓ →. When it turns green, hold ↑."</p>
    if best.season_grams > 0 {
      <p>"Your best morning is {best.grams} g, and your best season {best.season_grams} g."</p>
    } else if best.grams > 0 {
      <p>"Your best morning is {best.grams} g of clay."</p>
    }
    <div class="row">
      if progress.kept is some(season) {
        <button class="primary" autofocus on.click={game.continue_season()}>
          "Continue morning {season.morning_number()}"
        </button>
        <button class="ghost" on.click={give_up(season)}>"New season"</button>
      } else {
        <button class="primary" autofocus on.click={game.start_over()}>"Take wing"</button>
      }
      <button class="ghost" on.click={game.pause()}>"How to land"</button>
    </div>
  </section>
}
