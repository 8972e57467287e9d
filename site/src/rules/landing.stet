// What comes of a swoop: where she ends up, what it does to the flock, and how much clay she eats.
import ./bank { Clay, Foothold, Ledge, Step }
import ./flock { Flock, flock_size, has_budged, has_left, is_fair_bump, player }
import ./judging { Contact, judge }
import ./lick { Bites, Lick, Meal }

must only panic explicitly

pub const perfect_speed = 22
pub const bites_a_taste = 2

pub table Outcome | bites: Bites | title: Str {
  perfect         | 12           | "Perfect"
  gentle          | 9            | "Gentle"
  squeezed        | 6            | "Squeezed in"
  firm            | 4            | "Firm"
  crashed         | 0            | "Crash"
  slipped         | 0            | "No foothold"
  stalled         | 0            | "Fell short"
  splashed        | 0            | "Splash"
}

pub fn Outcome.bites_if(self, is_wary: Bool) -> Bites {
  if is_wary { @bites / 2 } else { @bites }
}

// The bites of white clay that she leans over for, and the step that they're `from`.
pub data Taste { from: Foothold, bites: Bites } where 1 <= bites <= bites_a_taste

pub fn Taste.grams(self) -> Int { @bites * Clay.white.grams_a_bite }

// Clay is never made, so a taste has no more bites than the white step has left.
fn Outcome.taste_at(self, lick: Lick, at: Foothold, is_wary: Bool) -> Taste? {
  if self is not :perfect | :gentle | :squeezed { return none }
  from = try lick.white_beside(at)
  bites: Bites = min(if is_wary { bites_a_taste / 2 } else { bites_a_taste }, lick.bites_left(from))
  if bites > 0 { Taste { from, bites } } else { none }
}

fn Outcome.grams_at(self, lick: Lick, at: Foothold, is_wary: Bool) -> Int {
  lick.meal(at, @bites_if(is_wary)).grams() + (@taste_at(lick, at, is_wary)?.grams() else 0)
}

// `foothold` is the one that she ends up holding. `bumped` counts the neighbors who moved along the
// ledge, and `flown` those who left the bank. `was_wary` is how her ledge stood before she landed.
pub data Landing {
  outcome: Outcome,
  contact: Contact? = none,
  foothold: Foothold? = none,
  bumped: Int = 0,
  flown: Int = 0,
  was_wary: Bool = false,
  meal: Meal = Meal {},
  taste: Taste? = none,
}

pub fn Landing.grams(self) -> Int {
  claim result == @meal.grams() + 4 * (@taste?.bites else 0)

  @meal.grams() + (@taste?.grams() else 0)
}

// The ledge where she moved or drove off a neighbor, by barging or squeezing in.
pub fn Landing.upset_ledge(self) -> Ledge? {
  if @bumped > 0 or @flown > 0 { @foothold?.ledge } else { none }
}

// Wariness follows from the morning's landings so far, so there's nothing to wear off or to save.
pub fn is_wary_after(earlier: [Landing], ledge: Ledge) -> Bool {
  spec has_just_crashed = earlier.size > 0 and earlier[earlier.size - 1].outcome == :crashed
  spec was_upset = any landing in earlier {
    landing.foothold is some(at) and at.ledge == ledge and (landing.bumped > 0 or landing.flown > 0)
  }

  claim result == (has_just_crashed or was_upset)

  earlier.last()?.outcome == :crashed or earlier.any(landing => landing.upset_ledge() == ledge)
}

// Her bites of a foothold's own white or ochre clay, whether she stood on it or leaned over.
pub spec fn bites_taken(landing: Landing, at: Foothold) -> Int {
  (if landing.foothold == at { landing.meal.clay_bites } else { 0 })
    + (if landing.taste is some(taste) and taste.from == at { taste.bites } else { 0 })
}

// She gets her outcome's bites where she ends up, or half of them if that ledge was already wary,
// and the bank loses just the clay that's in them and in her taste.
pub spec fn is_fair_meal(before: Lick, after: Lick, earlier: [Landing], landing: Landing) -> Bool {
  is_wary = landing.foothold is some(held) and is_wary_after(earlier, held.ledge)
  bites: Bites = match landing.outcome {
    :perfect => if is_wary { 6 } else { 12 }
    :gentle => if is_wary { 4 } else { 9 }
    :squeezed => if is_wary { 3 } else { 6 }
    :firm => if is_wary { 2 } else { 4 }
    else => 0
  }

  landing.was_wary == is_wary
    and landing.meal
      == (if landing.foothold is some(at) { before.meal(at, bites) } else { Meal {} })
    and (every at: Foothold {
      after.own_clay(at) == before.own_clay(at)
        and after.bites_left(at) == before.bites_left(at) - bites_taken(landing, at)
    })
}

// A perfect, gentle or squeezed landing beside her ledge's white step takes 2 bites of it, or 1 if
// the ledge was wary, so far as they're there. No other landing has a taste, and no other step
// gives one.
pub spec fn is_fair_taste(before: Lick, landing: Landing) -> Bool {
  held = landing.foothold else return landing.taste is none
  is_soft = landing.outcome is :perfect | :gentle | :squeezed
  every at: Foothold {
    is_in_reach = at.ledge == held.ledge and (at.step - held.step).abs() == 1
    tasted = if landing.taste is some(taste) and taste.from == at { taste.bites } else { 0 }
    if is_soft and is_in_reach and before.own_clay(at) == :white {
      tasted == min(if landing.was_wary { 1 } else { 2 }, before.bites_left(at))
    } else {
      tasted == 0
    }
  }
}

// The outcome that a contact earns, given the foothold in her reach and the flock as she finds it.
pub spec fn earned_outcome(flock: Flock, contact: Contact, hit: Foothold?) -> Outcome {
  match (judge(contact), hit) {
    (:crash, _) => :crashed
    (_, none) => :slipped
    (:firm, _) => :firm
    (:gentle, some(at)) if not flock.is_free(at) => :squeezed
    (:gentle, _) => if contact.speed <= 22 { :perfect } else { :gentle }
  }
}

// Where a contact leaves each bird, including her.
pub spec fn is_fair_arrival(before: Flock, after: Flock, contact: Contact, hit: Foothold?) -> Bool {
  if judge(contact) == :crash {
    return every bird in 0..flock_size {
      after.perches[bird] is none and after.approaches[bird] is none
    }
  }

  if after.approaches != before.approaches { return false }
  at = hit else return after.perches == before.perches
  opening = before.nearest_opening(at)
  if judge(contact) == :gentle and opening is some(step) {
    after.perches[player] == Foothold { ledge: at.ledge, step }
      and (every other in 1..flock_size { after.perches[other] == before.perches[other] })
  } else {
    after.perches[player] == at
      and (every other in 1..flock_size {
        is_fair_bump(before.perches[other], after.perches[other], at, opening)
      })
  }
}

pub spec fn has_true_counts(landing: Landing, before: Flock, after: Flock) -> Bool {
  birds = range_list(0, flock_size)
  landing.flown == birds.count(bird => has_left(before, after, bird))
    and landing.bumped + landing.flown == birds.count(bird => has_budged(before, after, bird))
}

// What a foothold would pay. `opening` is where she'd squeeze in, or none on a full ledge.
pub type Offer =
  | free(perfect_grams: Int)
  | taken(gentle_grams: Int, firm_grams: Int, opening: Foothold?)

pub fn Offer.opening(self) -> Foothold? {
  if self is :taken(_, _, opening) { opening } else { none }
}

pub fn offer_for(flock: Flock, lick: Lick, earlier: [Landing], hit: Foothold?) -> Offer? {
  claim (result is none) == (hit is none)
  claim (result is some(:free(_))) == (hit is some(at) and flock.is_free(at))
  claim if result is some(:taken(_, _, opening)) and hit is some(at) {
    (opening is none) == (every step: Step { not flock.is_free(Foothold { ..at, step }) })
  }

  aimed = try hit
  is_wary = is_wary_after(earlier, aimed.ledge)
  if flock.is_free(aimed) { return :free(Outcome.perfect.grams_at(lick, aimed, is_wary)) }

  nearest = flock.nearest_opening(aimed).map(step => Foothold { ..aimed, step })
  :taken(
    gentle_grams: Outcome.squeezed.grams_at(lick, nearest else aimed, is_wary),
    firm_grams: Outcome.firm.grams_at(lick, aimed, is_wary),
    opening: nearest,
  )
}

// A landing pays what was offered for it, and a squeeze ends at the opening that was offered.
pub spec fn is_as_offered(landing: Landing, offered: Offer?) -> Bool {
  offer = offered else return true
  contact = landing.contact else return true
  match (offer, judge(contact)) {
    (:free(grams), :gentle) => contact.speed > 22 or landing.grams() == grams
    (:taken(grams, _, opening), :gentle) =>
      landing.grams() == grams and (opening is none or landing.foothold == opening)
    (:taken(_, grams, _), :firm) => landing.grams() == grams
    else => true
  }
}

// She touches the cliff. `hit` is the foothold that's within her reach, if there is one.
pub fn land(
  edit flock: Flock,
  edit lick: Lick,
  earlier: [Landing],
  contact: Contact,
  hit: Foothold?,
) -> Landing {
  require flock.perches[player] is none, flock.approaches[player] is none
  claim result.contact == contact and result.foothold == flock.perches[player]
  claim result.outcome == earned_outcome(old flock, contact, hit)
  claim is_fair_arrival(old flock, flock, contact, hit)
  claim if result.outcome is :perfect | :gentle | :firm { result.foothold == hit }
  claim is_fair_meal(old lick, lick, earlier, result) and is_fair_taste(old lick, result)
  claim is_as_offered(result, offer_for(old flock, old lick, earlier, hit))

  // She's never left hungry on a foothold, and never eats without one.
  claim (result.grams() > 0) == (flock.perches[player] is not none)

  // The verdict's figures are those of the birds who really moved.
  claim has_true_counts(result, old flock, flock)

  before = copy flock
  outcome = arrive(edit flock, contact, hit)
  var landing = Landing { outcome, contact, foothold: flock.perches[player] }
  for bird, perch in before.perches {
    if perch is none or flock.perches[bird] == perch { continue }
    if flock.perches[bird] is none { landing.flown += 1 } else { landing.bumped += 1 }
  }

  landing.fed(edit lick, earlier)
}

// The same landing, with the meal and any taste that it takes from the bank.
pub fn Landing.fed(self, edit lick: Lick, earlier: [Landing], may_lean: Bool = true) -> Landing {
  claim result
    == Landing { ..self, was_wary: result.was_wary, meal: result.meal, taste: result.taste }
  claim is_fair_meal(old lick, lick, earlier, result)
  claim if may_lean { is_fair_taste(old lick, result) } else { result.taste is none }

  at = @foothold else return Landing { ..self, was_wary: false, meal: Meal {}, taste: none }
  was_wary = is_wary_after(earlier, at.ledge)
  taste = if may_lean { @outcome.taste_at(lick, at, was_wary) } else { none }
  meal = lick.eat(at, @outcome.bites_if(was_wary))
  if taste is some(taken) { _ = lick.eat(taken.from, taken.bites) }
  Landing { ..self, was_wary, meal, taste }
}

fn arrive(edit flock: Flock, contact: Contact, hit: Foothold?) -> Outcome {
  require flock.perches[player] is none, flock.approaches[player] is none

  arrival = judge(contact)
  if arrival == :crash {
    flock.flush()
    return :crashed
  }

  foothold = hit else return :slipped
  if arrival == :firm {
    flock.barge_in(player, foothold)
    return :firm
  }

  was_free = flock.is_free(foothold)
  flock.squeeze_in(player, foothold)
  if not was_free { return :squeezed }
  if contact.speed <= perfect_speed { :perfect } else { :gentle }
}
