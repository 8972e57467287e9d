import ./bank { Step }
import ./lick { uneaten }

// The first ledge has white clay at step 2, and ochre at steps 1 and 3.
fn flock_on(held: [Step]) -> Flock {
  var flock = Flock()
  for taken in held { flock.settle(taken + 1, Foothold { ledge: 0, step: taken }) }
  flock
}

fn on_ledge(held: [Step], step: Step?, speed: Size, angle: u8 = 11) -> Landing {
  var flock = flock_on(held), lick = uneaten
  land(edit flock, edit lick, [], Contact { speed, angle: Int(angle) }, step.map(hit => Foothold {
    ledge: 0,
    step: hit,
  }))
}

fn summed_up(landing: Landing) -> (Outcome, Int, Int, Int) {
  (landing.outcome, landing.grams(), landing.bumped, landing.flown)
}

test "the softer the landing and the paler the clay, the more she eats" {
  expect summed_up(on_ledge([], 2, 22)) == (:perfect, 48, 0, 0)
  expect summed_up(on_ledge([], 2, 23)) == (:gentle, 36, 0, 0)
  expect summed_up(on_ledge([], 3, 23)) == (:gentle, 18, 0, 0)
  expect summed_up(on_ledge([], 4, 50)) == (:firm, 4, 0, 0)
}

test "a bird who squeezes in eats the clay where she ends up" {
  expect summed_up(on_ledge([1, 2], 2, 20)) == (:squeezed, 12, 0, 0)
}

test "a firm arrival wins the foothold, and her neighbors are counted" {
  expect summed_up(on_ledge([0, 1, 2, 3, 4], 2, 50)) == (:firm, 16, 3, 0)
  expect summed_up(on_ledge([0, 1, 2, 3, 4, 5, 6], 2, 50)) == (:firm, 16, 2, 1)
}

test "a crash flushes everyone, even if it's on bare clay" {
  expect summed_up(on_ledge([0, 5], 2, 71)) == (:crashed, 0, 0, 2)
  expect summed_up(on_ledge([0, 5], none, 20, angle: 61)) == (:crashed, 0, 0, 2)
}

test "with nothing to grip, she slips off and nobody minds" {
  expect summed_up(on_ledge([0, 5], none, 20)) == (:slipped, 0, 0, 0)
}

const seam = Foothold { ledge: 0, step: 2 }
const newcomer = 20

// The newcomer is one tick away from her step.
fn with_newcomer(held: [Step], step: Step) -> Flock {
  var flock = flock_on(held)
  flock.head_for(newcomer, Foothold { ledge: 0, step })
  for _ in 0..179 { flock.fly_in() }
  flock
}

test "a foothold is hers if she touches it just before a neighbor, who then turns away" {
  var flock = with_newcomer([0, 1, 3, 4], 2), lick = uneaten
  expect summed_up(land(edit flock, edit lick, [], Contact { speed: 20, angle: 11 }, seam))
    == (:perfect, 48, 0, 0)
  flock.fly_in()
  expect flock.perches[player] == seam
  expect flock.perches[newcomer] is none and flock.approaches[newcomer] is none
  expect (flock.perched_count(), flock.flying_count()) == (5, 55)
}

test "if the neighbor gets there just before her, she has to squeeze in" {
  var flock = with_newcomer([0, 1, 3, 4], 2), lick = uneaten
  flock.fly_in()
  landing = land(edit flock, edit lick, [], Contact { speed: 20, angle: 11 }, seam)
  expect summed_up(landing) == (:squeezed, 6, 0, 0) and landing.foothold == seam.along(3)
  expect flock.perches[newcomer] == seam
}

test "a row is bumped into an opening that a neighbor is still flying to" {
  var flock = with_newcomer([0, 1, 2, 3, 4, 5], 6), lick = uneaten
  expect summed_up(land(edit flock, edit lick, [], Contact { speed: 50, angle: 11 }, seam))
    == (:firm, 16, 4, 0)
  flock.fly_in()
  expect flock.perches[..7].filter_map(perch => perch?.step) == [2, 0, 1, 3, 4, 5, 6]
  expect flock.perches[newcomer] is none and flock.approaches[newcomer] is none
}

test "a taken foothold offers the nearest opening's clay for a squeeze, and its own for a barge" {
  expect offer_for(flock_on([0, 1, 2, 3, 4, 6]), uneaten, [], seam)
    == :taken(gentle_grams: 6, firm_grams: 16, opening: Foothold { ledge: 0, step: 5 })
  expect offer_for(flock_on([0, 2, 4, 5, 6]), uneaten, [], seam)
    == :taken(gentle_grams: 12, firm_grams: 16, opening: Foothold { ledge: 0, step: 1 })
}

test "a full ledge offers its own clay either way, and no opening" {
  expect offer_for(flock_on([0, 1, 2, 3, 4, 5, 6]), uneaten, [], seam)
    == :taken(gentle_grams: 24, firm_grams: 16, opening: none)
}

test "a neighbor on the way neither takes a foothold nor fills a ledge" {
  expect offer_for(with_newcomer([0, 1, 3, 4], 2), uneaten, [], seam) == :free(48)
  expect offer_for(with_newcomer([0, 1, 2, 3, 4, 5], 6), uneaten, [], seam)?.opening()
    == seam.along(4)
}

// The bank, over several swoops. The neighbors are seated as each swoop needs them.
type Site { lick: Lick = uneaten, landings: List<Landing> = [] }

fn Site.offer(self, held: [Step], at: Foothold) -> Offer? {
  offer_for(flock_on(held), @lick, @landings, at)
}

fn Site.hit(edit self, held: [Step], at: Foothold, speed: Size) -> Landing {
  var flock = flock_on(held)
  landing = land(edit flock, edit @lick, @landings, Contact { speed, angle: 11 }, at)
  @landings.push(landing)
  landing
}

fn Site.wary_ledges(self) -> List<Int> {
  [0, 1, 2, 3, 4, 5, 6, 7].filter(ledge => is_wary_after(@landings, ledge))
}

test "white clay pays 36 g, then 21 g for its last three bites, and then only as red earth" {
  var site = Site {}
  expect site.hit([], seam, 30).grams() == 36 and site.lick.bites_left(seam) == 3
  expect site.offer([], seam) == :free(21)
  mixed = site.hit([], seam, 20)
  expect mixed.grams() == 21 and mixed.meal == Meal { clay: :white, clay_bites: 3, earth_bites: 9 }
  expect site.lick.clay(seam) == :red and site.offer([], seam) == :free(12)
}

test "a barge is paid in full, and then halves her bites on that ledge alone" {
  var site = Site {}
  barge = site.hit([0, 1, 2, 3, 4], seam, 50)
  expect (barge.grams(), barge.bumped) == (16, 3) and site.wary_ledges() == [0]
  expect site.offer([0, 1, 2, 3, 4, 6], seam) == :taken(3, 8, seam.along(3))
  expect site.hit([0, 1, 2, 3, 4, 6], seam, 50).grams() == 8 and site.lick.bites_left(seam) == 6
  expect site.hit([], Foothold { ledge: 0, step: 6 }, 30).grams() == 4
  expect site.hit([], Foothold { ledge: 1, step: 3 }, 20).grams() == 48
}

test "a landing that moves nobody leaves the ledge calm, but a squeeze onto a full one doesn't" {
  var site = Site {}
  _ = site.lick.eat(seam, 3)
  expect site.hit([0, 1], seam, 50).outcome == :firm
  expect site.hit([1, 2], seam, 20).outcome == :squeezed
  expect site.wary_ledges() == [] and site.lick.bites_left(seam) == 5
  expect site.hit([0, 1, 2, 3, 4, 5, 6], seam, 20).grams() == 21 and site.wary_ledges() == [0]
}

test "driving off the bird at the end makes a ledge wary, though nobody moves along" {
  var site = Site {}
  landing = site.hit([0, 1, 2, 3, 4, 5, 6], Foothold { ledge: 0, step: 0 }, each(20, 50))
  expect (landing.bumped, landing.flown) == (0, 1) and site.wary_ledges() == [0]
}

test "a crash makes every ledge wary for one swoop, and bites are never halved twice" {
  var site = Site {}
  _ = site.hit([6], Foothold { ledge: 0, step: 6 }, 50)
  expect site.hit([], seam, 90).outcome == :crashed and site.wary_ledges().size == 8
  if each(some(seam), some(Foothold { ledge: 1, step: 3 }), none) is some(white) {
    expect site.offer([], white) == :free(24)
    expect site.hit([], white, 20).grams() == 24 and site.lick.bites_left(white) == 6
  } else {
    site.landings.push(Landing { outcome: :splashed })
  }

  expect site.wary_ledges() == [0]
}
