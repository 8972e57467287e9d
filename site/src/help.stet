// How to play. The game is paused for as long as this shows.
import notices { Notices }
import widgets/dialog
import widgets/shortcuts
import ./game
import ./keys
import ./preferences
import ./rules/arrival { perfect_speed }
import ./rules/bank { Clay }
import ./rules/judging { Contact, firm_limit, gentle_limit }
import ./rules/landing { Outcome, bites_a_taste }
import ./rules/lick { bites_a_night, most_bites }
import ./rules/morning { swoops_a_morning }
import ./rules/season { mornings_a_season, need_on }
import ./words { speed_text }

fn limit_text(limit: Contact) -> Text { "{speed_text(limit.speed)} and {limit.angle}°" }

pub view Help() {
  <dialog.Dialog
    class="help"
    aria-label="How to land"
    on.close={game.resume()}
    on.keydown={keys.press(event)}
  >
    <header>
      <h2>"How to land"</h2>
      <button class="primary" autofocus on.click={game.resume()}>
        if game.phase == :title { "Got it" } else { "Fly on" }
      </button>
    </header>
    <Notices status class="notices"/>
    <Steps/>
    <Scoring/>
    <Stakes/>
    <div class="columns">
      <div>
        <label>
          <input
            type="checkbox"
            role="switch"
            checked={preferences.shows_guide}
            on.change={preferences.toggle_guide()}
          />
          "Show the ring and cues"
        </label>
      </div>
      <shortcuts.Sheet class="wide-only" commands={keys.legend}/>
    </div>
  </dialog.Dialog>
}

view Steps() {
  <ol>
    <li>
      <b>"Dive"</b>
      " with ↓ or S, and "
      <b>"bank"</b>
      " with ← → or A D, until the ring is on a gap in a ledge. "
      "A dive lowers the ring for good, so take it a little at a time."
    </li>
    <li>
      "Wait as the outer ring closes in. When the ring turns green, "
      <b>"flare"</b>
      " with ↑, W or Space, and hold it until she lands."
    </li>
  </ol>
}

view Scoring() {
  <h3>"Her speed and angle at first contact decide the rest"</h3>
  <ul>
    <li>
      <b class="gentle">"Gentle"</b>
      " is up to {limit_text(gentle_limit)}. A free foothold gives {Outcome.gentle.bites} bites, "
      "or {Outcome.perfect.bites} at {speed_text(perfect_speed)} or less. "
      "If it’s taken, she squeezes in nearby for {Outcome.squeezed.bites}. A pink arrow shows where."
    </li>
    <li>
      <b class="firm">"Firm"</b>
      " is up to {limit_text(firm_limit)}. She takes any foothold, bumps the row along, "
      "and gets {Outcome.firm.bites} bites. Aim high, and flare on amber."
    </li>
    <li><b class="crash">"A crash"</b>" flushes the whole flock, and nobody eats."</li>
  </ul>
  <p>
    "A bite of white clay is {Clay.white.grams_a_bite} g, ochre {Clay.ochre.grams_a_bite} g "
    "and red earth {Clay.red.grams_a_bite} g."
  </p>
  <p>
    <b>"She leans over for a taste"</b>
    " if a perfect, gentle or squeezed landing leaves her right beside the white clay, even with a neighbor on it. "
    "That’s {bites_a_taste} bites of it while it lasts, for {bites_a_taste * Clay.white.grams_a_bite} g on top of her meal, "
    "or half that on a wary ledge. It upsets nobody. A firm landing gets no taste."
  </p>
}

view Stakes() {
  early_needs = List.filled_by(mornings_a_season - 1, index => "{need_on(index + 1)}").join(", ")

  <h3>"A season is {mornings_a_season} mornings of {swoops_a_morning} swoops"</h3>
  <ul>
    <li>
      <b>"She needs {early_needs} and {need_on(mornings_a_season)} g,"</b>
      " and no surplus carries over. Falling short ends the season, and meeting them all wins it. "
      "A reload keeps it."
    </li>
    <li>
      <b>"The clay runs out."</b>
      " A white or ochre foothold has {most_bites} bites, and after those it’s red earth. It regains "
      "{bites_a_night} overnight. The lumps on the ledge show what’s left."
    </li>
    <li>
      <b>"The flock remembers."</b>
      " If she moves or drives off a neighbor, that ledge is wary for the rest of the morning. "
      "After a crash, they all are for one swoop. On a wary ledge she gets half her bites. "
      "Its birds hold their wings up, under a “!”."
    </li>
  </ul>
}
