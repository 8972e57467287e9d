// The card that says how a swoop was judged.
import ./game
import ./rules/judging { firm_limit, gentle_limit }
import ./rules/landing { Landing }
import ./words

pub view Verdict(landing: Landing) {
  <section class="verdict panel">
    <header>
      <h2>{landing.outcome.title}</h2>
      <strong>
        if landing.grams() > 0 { "+{landing.grams()} g" } else { "No clay" }
      </strong>
    </header>
    <p>{words.story(landing)}</p>
    if words.meal(landing) is some(meal) { <small>{meal}</small> }
    if words.taste(landing) is some(taste) { <small>{taste}</small> }
    if words.wariness(landing, game.season.morning.is_over()) is some(warning) {
      <small class="wary">{warning}</small>
    }
    if landing.contact is some(contact) {
      <dl>
        <Scale
          label="Speed at contact"
          reading={words.speed_text(contact.speed)}
          amount={contact.speed}
          gentle={gentle_limit.speed}
          firm={firm_limit.speed}
        />
        <Scale
          label="Angle off square"
          reading="{contact.angle}°"
          amount={contact.angle}
          gentle={gentle_limit.angle}
          firm={firm_limit.angle}
        />
      </dl>
    }
    <button class="primary" autofocus on.click={game.go_on()}>
      if game.season.morning.is_over() { "See the morning" } else { "Come round again" }
    </button>
  </section>
}

// A bar of the gentle, firm and crashing ranges, with a mark where she came in.
view Scale(label: Str, reading: Str, amount: Int, gentle: Int, firm: Int) {
  <div>
    <dt>{label}</dt>
    <dd>
      {reading}
      <svg viewBox="0 0 110 10" aria-hidden="true">
        <rect y="3" width="110" height="4" fill="#ff7a70"/>
        <rect y="3" width={firm} height="4" fill="#ffc233"/>
        <rect y="3" width={gentle} height="4" fill="#6dff9c"/>
        <circle cx={amount.clamp(4, 106)} cy="5" r="4" fill="white" stroke="#0e1c1e"/>
      </svg>
    </dd>
  </div>
}
