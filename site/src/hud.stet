// The figures and cues that lie over the picture.
import ./controls
import ./game
import ./rules/forecast { Forecast }
import ./rules/morning { swoops_a_morning }
import ./rules/season { mornings_a_season }
import ./words

pub view Tally() {
  season = game.season
  morning = season.morning

  <div class="tally">
    <p>"Morning {season.morning_number()} of {mornings_a_season} · Needs {season.need()} g"</p>
    <dl>
      <div><dt>"Clay"</dt><dd class="grams">"{morning.grams()} g"</dd></div>
      <div><dt>"Swoop"</dt><dd>"{morning.swoop_number()} of {swoops_a_morning}"</dd></div>
      <div><dt>"Perched"</dt><dd>"{morning.flock.perched_count()}"</dd></div>
      <div><dt>"Flying"</dt><dd>"{morning.flock.flying_count()}"</dd></div>
    </dl>
  </div>
}

pub view Gauges() {
  flight = game.flight

  <dl class="gauges">
    <Gauge
      label="Speed"
      reading={words.speed_text(flight.contact().speed)}
      share={flight.speed / 17.0}
    />
    <Gauge
      label="Height"
      reading="{flight.position.y.to_fixed(1)} m"
      share={flight.position.y / 15.0}
    />
  </dl>
}

view Gauge(label: Str, reading: Str, share: F64) {
  <div>
    <dt>{label}</dt>
    <dd style.background-size="{(share * 100.0).round()}% 4px, 100% 4px">{reading}</dd>
  </div>
}

pub view Cue(forecast: Forecast) {
  <div
    class="cue"
    data-arrival={if forecast.prospect is :arrives(arrival) { arrival.name } else { "" }}
  >
    <strong>{words.cue(forecast.prospect, controls.controls.wings)}</strong>
    <span>{words.target(game.offer)}</span>
    if game.offer is some(offer) { <b>{words.pay(offer.pay)}</b> }
  </div>
}
