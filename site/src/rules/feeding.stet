// What a landing takes from the bank: her meal where she ends up, and any taste from beside it.
import ./bank { Foothold }
import ./landing { Landing, Outcome, Taste, bites_a_taste }
import ./lick { Bites, Lick, Meal }
import ./wariness { is_wary_after }

must only panic explicitly

fn bites_for(outcome: Outcome, is_wary: Bool) -> Bites {
  if is_wary { outcome.bites / 2 } else { outcome.bites }
}

// Clay is never made, so a taste has no more bites than the white step has left.
fn taste_for(outcome: Outcome, lick: Lick, at: Foothold, is_wary: Bool) -> Taste? {
  if outcome is not :perfect | :gentle | :squeezed { return none }
  from = try lick.white_beside(at)
  bites: Bites = min(if is_wary { bites_a_taste / 2 } else { bites_a_taste }, lick.bites_left(from))
  if bites > 0 { Taste { from, bites } } else { none }
}

// What her meal and her taste would come to, if she ended up on that foothold.
pub fn grams_for(outcome: Outcome, lick: Lick, at: Foothold, is_wary: Bool) -> Int {
  lick.meal(at, bites_for(outcome, is_wary)).grams()
    + (taste_for(outcome, lick, at, is_wary)?.grams() else 0)
}

// Takes her meal out of the bank, and returns the landing with that meal in it.
pub fn eat_meal(edit lick: Lick, earlier: [Landing], landing: Landing) -> Landing {
  claim result == Landing { ..landing, was_wary: result.was_wary, meal: result.meal, taste: none }
  claim is_fair_meal(old lick, lick, earlier, result)

  at = landing.foothold
    else return Landing { ..landing, was_wary: false, meal: Meal {}, taste: none }
  was_wary = is_wary_after(earlier, at.ledge)
  meal = lick.eat(at, bites_for(landing.outcome, was_wary))
  Landing { ..landing, was_wary, meal, taste: none }
}

// The same, followed by any taste that's her due.
pub fn eat_meal_and_taste(edit lick: Lick, earlier: [Landing], landing: Landing) -> Landing {
  claim result
    == Landing { ..landing, was_wary: result.was_wary, meal: result.meal, taste: result.taste }
  claim is_fair_meal(old lick, lick, earlier, result) and is_fair_taste(old lick, result)

  fed = eat_meal(edit lick, earlier, landing)
  at = fed.foothold else return fed
  taste = taste_for(fed.outcome, lick, at, fed.was_wary) else return fed
  _ = lick.eat(taste.from, taste.bites)
  Landing { ..fed, taste }
}

// Her bites of a foothold's own white or ochre clay, whether she stood on it or leaned over.
pub spec fn bites_taken(landing: Landing, at: Foothold) -> Int {
  (if landing.foothold == at { landing.meal.clay_bites } else { 0 })
    + (if landing.taste is some(taste) and taste.from == at { taste.bites } else { 0 })
}

// She gets her outcome's bites where she ends up, or half of them if that ledge was already wary,
// and the bank loses just the clay that's in them and in her taste.
pub spec fn is_fair_meal(before: Lick, after: Lick, earlier: [Landing], landing: Landing) -> Bool {
  is_wary = landing.foothold is some(held) and is_wary_after(earlier, held.ledge)
  bites: Bites = match landing.outcome {
    :perfect => if is_wary { 6 } else { 12 }
    :gentle => if is_wary { 4 } else { 9 }
    :squeezed => if is_wary { 3 } else { 6 }
    :firm => if is_wary { 2 } else { 4 }
    else => 0
  }

  landing.was_wary == is_wary
    and landing.meal
      == (if landing.foothold is some(at) { before.meal(at, bites) } else { Meal {} })
    and (every at: Foothold {
      after.own_clay(at) == before.own_clay(at)
        and after.bites_left(at) == before.bites_left(at) - bites_taken(landing, at)
    })
}

// A perfect, gentle or squeezed landing beside her ledge's white step takes 2 bites of it, or 1 if
// the ledge was wary, so far as they're there. No other landing has a taste, and no other step
// gives one.
pub spec fn is_fair_taste(before: Lick, landing: Landing) -> Bool {
  held = landing.foothold else return landing.taste is none
  is_soft = landing.outcome is :perfect | :gentle | :squeezed
  every at: Foothold {
    is_in_reach = at.ledge == held.ledge and (at.step - held.step).abs() == 1
    tasted = if landing.taste is some(taste) and taste.from == at { taste.bites } else { 0 }
    if is_soft and is_in_reach and before.own_clay(at) == :white {
      tasted == min(if landing.was_wary { 1 } else { 2 }, before.bites_left(at))
    } else {
      tasted == 0
    }
  }
}
