// What the page says about a swoop and a morning.
import ./rules/bank { Clay }
import ./rules/flight { Wings }
import ./rules/forecast { Prospect }
import ./rules/judging { Speed }
import ./rules/landing { Landing }
import ./rules/offer { Offer, Pay }
import ./rules/season { Season, mornings_a_season }

pub fn speed_text(speed: Speed) -> Text { "{speed / 10}.{speed % 10} m/s" }

pub fn cue(prospect: Prospect, wings: Wings) -> Str {
  match prospect {
    :splashes => "Mind the river!"
    :too_early(_) if wings == :flaring => "Too early. Let go!"
    :too_early(meters) => if meters > 6.0 {
      "Dive and bank to aim the ring"
    } else {
      "Get ready to flare…"
    }
    :arrives(_) if wings == :flaring => "Hold it…"
    :arrives(:gentle) => "Flare now!"
    :arrives(:firm) => "Flare now to barge in!"
    :arrives(:crash) => "Too late!"
  }
}

pub fn target(offered: Offer?) -> Text {
  offer = offered else return "No foothold there"
  "{state_of(offer.pay, offer.is_wary)}: {offer.clay.label}"
}

// These are short enough to share a line of a phone with the clay and its grams.
table state_of(offered: Pay, is_wary: Bool) -> Str {
  :free(_)              | false => "Free"
  :free(_)              | true  => "Free, wary"
  :taken(_, _, some(_)) | false => "Taken"
  :taken(_, _, some(_)) | true  => "Taken, wary"
  :taken(_, _, none)    | false => "Ledge full"
  :taken(_, _, none)    | true  => "Full, wary"
}

pub fn pay(offered: Pay) -> Text {
  match offered {
    :free(perfect) => "Perfect {perfect} g"
    :taken(gentle, firm, _) => "Gentle {gentle} g · Firm {firm} g"
  }
}

// What happened, and what to do about it if it went wrong.
pub fn story(landing: Landing) -> Text {
  match landing.outcome {
    :perfect => "She ran out of speed just as her toes closed on the clay."
    :gentle => "She settled on a free foothold, and nobody looked up."
    :squeezed if landing.flown == 0 =>
      "That foothold was taken, so she sidled to the nearest opening."
    :squeezed => "The ledge was full, so it made room. {upset(landing)}"
    :firm if landing.bumped + landing.flown == 0 =>
      "She landed with a thump. Flare a moment sooner."
    :firm => "She barged in. {upset(landing)}"
    :crashed => "{landing.flown.with_noun("bird", "birds")} fled the bank. Flare sooner, and hold it until she lands."
    :slipped => "There was nothing to grip. Aim at a ledge. A late flare arrives lower."
    :stalled => "She ran out of speed before she got there. Flare later."
    :splashed => "She hit the river. Pull out of the dive sooner."
  }
}

fn upset(landing: Landing) -> Text {
  if landing.bumped == 0 { return "The bird at the end flew off." }
  ending = if landing.flown > 0 { ", and the last in the row flew off" } else { "" }
  "{landing.bumped.with_noun("neighbor", "neighbors")} moved along{ending}."
}

pub fn meal(landing: Landing) -> Text? {
  eaten = landing.meal
  parts = [(eaten.clay, eaten.clay_bites), (Clay.red, eaten.earth_bites)]
    .filter(((_, bites)) => bites > 0)
    .map(((clay, bites)) => helping(clay, bites))
  if parts.is_empty() { none } else { parts.join(", and ") }
}

pub fn taste(landing: Landing) -> Text? {
  landing.taste.map(taken => "A taste: {helping(:white, taken.bites)}")
}

fn helping(clay: Clay, bites: Int) -> Text {
  ending = if bites > 1 { " each" } else { "" }
  "{bites.with_noun("bite", "bites")} of {clay.label}, at {clay.grams_a_bite} g{ending}"
}

// What wariness cost this landing, and what it will cost any swoops that the morning has left.
pub fn wariness(landing: Landing, is_last: Bool) -> Str? {
  if landing.outcome == :crashed and not is_last {
    return "Every ledge is wary for her next swoop."
  }

  match (landing.was_wary, landing.upset_ledge() is not none) {
    (true, true) => "A wary ledge: half her bites. It stays wary."
    (true, false) => "A wary ledge: half her bites."
    (false, true) => "This ledge is now wary for the rest of the morning."
    (false, false) => none
  }
}

pub fn need(season: Season) -> Text {
  shortfall = season.need() - season.morning.grams()
  verdict: Text = if shortfall > 0 { "She fell {shortfall} g short." } else { "She ate enough." }
  "{verdict} Morning {season.morning_number()} of {mornings_a_season} needed {season.need()} g."
}
