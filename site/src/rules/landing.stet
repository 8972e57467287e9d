// What came of a swoop, and `land`, which puts her arrival and her meal together.
import ./arrival { arrive, earned_outcome, has_true_counts, is_fair_arrival }
import ./bank { Clay, Foothold, Ledge }
import ./feeding { eat_meal_and_taste, is_fair_meal, is_fair_taste }
import ./flock { Flock, player }
import ./judging { Contact }
import ./lick { Bites, Lick, Meal }
import ./offer { is_as_offered, offer_for }

must only panic explicitly

pub const bites_a_taste = 2

pub table Outcome | bites: Bites | title: Str {
  perfect         | 12           | "Perfect"
  gentle          | 9            | "Gentle"
  squeezed        | 6            | "Squeezed in"
  firm            | 4            | "Firm"
  crashed         | 0            | "Crash"
  slipped         | 0            | "No foothold"
  stalled         | 0            | "Fell short"
  splashed        | 0            | "Splash"
}

// The bites of white clay that she leans over for, and the step that they're `from`.
pub data Taste { from: Foothold, bites: Bites } where 1 <= bites <= bites_a_taste

pub fn Taste.grams(self) -> Int { @bites * Clay.white.grams_a_bite }

// `foothold` is the one that she ends up holding. `bumped` counts the neighbors who moved along the
// ledge, and `flown` those who left the bank. `was_wary` is how her ledge stood before she landed.
pub data Landing {
  outcome: Outcome,
  contact: Contact? = none,
  foothold: Foothold? = none,
  bumped: Int = 0,
  flown: Int = 0,
  was_wary: Bool = false,
  meal: Meal = Meal {},
  taste: Taste? = none,
}

pub fn Landing.grams(self) -> Int {
  claim result == @meal.grams() + 4 * (@taste?.bites else 0)

  @meal.grams() + (@taste?.grams() else 0)
}

// This is only for showing that a total can't overflow. No landing pays so much, but its type has
// room for 12 bites of white clay, 12 of red earth and a taste of 2.
pub const most_grams_a_landing = 12 * 4 + 12 * 1 + 2 * 4

pub fn grams_of(landings: [Landing]) -> Int {
  claim 0 <= result <= most_grams_a_landing * landings.size

  landings.sum(landing => landing.grams())
}

// The ledge where she moved or drove off a neighbor, by barging or squeezing in.
pub fn Landing.upset_ledge(self) -> Ledge? {
  if @bumped > 0 or @flown > 0 { @foothold?.ledge } else { none }
}

// She touches the cliff. `hit` is the foothold that's within her reach, if there is one.
pub fn land(
  edit flock: Flock,
  edit lick: Lick,
  earlier: [Landing],
  contact: Contact,
  hit: Foothold?,
) -> Landing {
  require flock.perches[player] is none, flock.approaches[player] is none
  claim result.contact == contact and result.foothold == flock.perches[player]
  claim result.outcome == earned_outcome(old flock, contact, hit)
  claim is_fair_arrival(old flock, flock, contact, hit)
  claim if result.outcome is :perfect | :gentle | :firm { result.foothold == hit }
  claim is_fair_meal(old lick, lick, earlier, result) and is_fair_taste(old lick, result)
  claim is_as_offered(result, offer_for(old flock, old lick, earlier, hit))

  // She's never left hungry on a foothold, and never eats without one.
  claim (result.grams() > 0) == (flock.perches[player] is not none)

  // The verdict's figures are those of the birds who really moved.
  claim has_true_counts(result, old flock, flock)

  before = copy flock
  outcome = arrive(edit flock, contact, hit)
  var landing = Landing { outcome, contact, foothold: flock.perches[player] }
  for bird, perch in before.perches {
    if perch is none or flock.perches[bird] == perch { continue }
    if flock.perches[bird] is none { landing.flown += 1 } else { landing.bumped += 1 }
  }

  eat_meal_and_taste(edit lick, earlier, landing)
}
