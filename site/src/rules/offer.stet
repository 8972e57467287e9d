// What the cue tells her about the foothold that the ring is on.
import ./bank { Clay, Foothold, Step }
import ./feeding { grams_for }
import ./flock { Flock }
import ./judging { judge }
import ./landing { Landing }
import ./lick { Lick }
import ./wariness { is_wary_after }

must only panic explicitly

pub data Offer { clay: Clay, is_wary: Bool, pay: Pay }

// What a foothold would pay. `opening` is where she'd squeeze in, or none on a full ledge.
pub type Pay =
  | free(perfect_grams: Int)
  | taken(gentle_grams: Int, firm_grams: Int, opening: Foothold?)

pub fn Offer.opening(self) -> Foothold? {
  if @pay is :taken(_, _, opening) { opening } else { none }
}

pub fn offer_for(flock: Flock, lick: Lick, earlier: [Landing], hit: Foothold?) -> Offer? {
  claim (result is none) == (hit is none)
  claim (result?.pay is some(:free(_))) == (hit is some(at) and flock.is_free(at))
  claim if result?.pay is some(:taken(_, _, opening)) and hit is some(at) {
    (opening is none) == (every step: Step { not flock.is_free(Foothold { ..at, step }) })
  }

  aimed = try hit
  is_wary = is_wary_after(earlier, aimed.ledge)
  Offer { clay: lick.clay(aimed), is_wary, pay: pay_for(flock, lick, aimed, is_wary) }
}

fn pay_for(flock: Flock, lick: Lick, aimed: Foothold, is_wary: Bool) -> Pay {
  if flock.is_free(aimed) { return :free(grams_for(:perfect, lick, aimed, is_wary)) }

  nearest = flock.nearest_opening(aimed).map(step => Foothold { ..aimed, step })
  :taken(
    gentle_grams: grams_for(:squeezed, lick, nearest else aimed, is_wary),
    firm_grams: grams_for(:firm, lick, aimed, is_wary),
    opening: nearest,
  )
}

// A landing pays what was offered for it, and a squeeze ends at the opening that was offered.
pub spec fn is_as_offered(landing: Landing, offered: Offer?) -> Bool {
  offer = offered else return true
  contact = landing.contact else return true
  match (offer.pay, judge(contact)) {
    (:free(grams), :gentle) => contact.speed > 22 or landing.grams() == grams
    (:taken(grams, _, opening), :gentle) =>
      landing.grams() == grams and (opening is none or landing.foothold == opening)
    (:taken(_, grams, _), :firm) => landing.grams() == grams
    else => true
  }
}
