import ../support/setups { uneaten }
import ./bank { Step }
import ./offer { Pay }
import ./wariness { is_wary_after }

// These are all on the first ledge, as the neighbors are.
const seam = Foothold { ledge: 0, step: 2 }
const left_ochre = Foothold { ledge: 0, step: 1 }
const right_ochre = Foothold { ledge: 0, step: 3 }
const red_earth = Foothold { ledge: 0, step: 4 }

fn flock_on(held: [Step]) -> Flock {
  var flock = Flock()
  for taken in held { flock.settle(taken + 1, Foothold { ledge: 0, step: taken }) }
  flock
}

// The bank, over several swoops. The neighbors are seated as each swoop needs them.
type Site { lick: Lick = uneaten, landings: List<Landing> = [] }

fn Site.offer(self, held: [Step], at: Foothold) -> Pay? {
  offer_for(flock_on(held), @lick, @landings, at)?.pay
}

fn Site.hit(edit self, held: [Step], at: Foothold?, speed: Size, angle: u8 = 11) -> Landing {
  var flock = flock_on(held)
  landing = land(edit flock, edit @lick, @landings, Contact { speed, angle: Int(angle) }, at)
  @landings.push(landing)
  landing
}

fn Site.wary_ledges(self) -> List<Int> {
  [0, 1, 2, 3, 4, 5, 6, 7].filter(ledge => is_wary_after(@landings, ledge))
}

fn summed_up(landing: Landing) -> (Outcome, Int, Int, Int) {
  (landing.outcome, landing.grams(), landing.bumped, landing.flown)
}

test "the softer the landing and the paler the clay, the more she eats" {
  expect summed_up(Site {}.hit([], seam, 22)) == (:perfect, 48, 0, 0)
  expect summed_up(Site {}.hit([], seam, 23)) == (:gentle, 36, 0, 0)
  expect summed_up(Site {}.hit([], right_ochre, 23)) == (:gentle, 18 + 8, 0, 0)
  expect summed_up(Site {}.hit([], red_earth, 50)) == (:firm, 4, 0, 0)
}

test "a bird who squeezes in eats the clay where she ends up" {
  expect summed_up(Site {}.hit([1, 2], seam, 20)) == (:squeezed, 12 + 8, 0, 0)
}

test "a firm arrival wins the foothold, and her neighbors are counted" {
  expect summed_up(Site {}.hit([0, 1, 2, 3, 4], seam, 50)) == (:firm, 16, 3, 0)
  expect summed_up(Site {}.hit([0, 1, 2, 3, 4, 5, 6], seam, 50)) == (:firm, 16, 2, 1)
}

test "a crash flushes everyone, even if it's on bare clay" {
  expect summed_up(Site {}.hit([0, 5], seam, 71)) == (:crashed, 0, 0, 2)
  expect summed_up(Site {}.hit([0, 5], none, 20, angle: 61)) == (:crashed, 0, 0, 2)
}

test "with nothing to grip, she slips off and nobody minds" {
  expect summed_up(Site {}.hit([0, 5], none, 20)) == (:slipped, 0, 0, 0)
}

const newcomer = 20

// The newcomer is one tick away from her step.
fn with_newcomer(held: [Step], step: Step) -> Flock {
  var flock = flock_on(held)
  flock.head_for(newcomer, Foothold { ledge: 0, step })
  for _ in 0..179 { flock.fly_in() }
  flock
}

test "a foothold is hers if she touches it just before a neighbor, who then turns away" {
  var flock = with_newcomer([0, 1, 3, 4], 2), lick = uneaten
  expect summed_up(land(edit flock, edit lick, [], Contact { speed: 20, angle: 11 }, seam))
    == (:perfect, 48, 0, 0)
  flock.fly_in()
  expect flock.perches[player] == seam
  expect flock.perches[newcomer] is none and flock.approaches[newcomer] is none
  expect (flock.perched_count(), flock.flying_count()) == (5, 55)
}

test "if the neighbor gets there just before her, she has to squeeze in" {
  var flock = with_newcomer([0, 1, 3, 4], 2), lick = uneaten
  flock.fly_in()
  landing = land(edit flock, edit lick, [], Contact { speed: 20, angle: 11 }, seam)
  expect summed_up(landing) == (:squeezed, 6, 0, 0) and landing.foothold == seam.along(3)
  expect flock.perches[newcomer] == seam
}

test "a row is bumped into an opening that a neighbor is still flying to" {
  var flock = with_newcomer([0, 1, 2, 3, 4, 5], 6), lick = uneaten
  expect summed_up(land(edit flock, edit lick, [], Contact { speed: 50, angle: 11 }, seam))
    == (:firm, 16, 4, 0)
  flock.fly_in()
  expect flock.perches[..7].filter_map(perch => perch?.step) == [2, 0, 1, 3, 4, 5, 6]
  expect flock.perches[newcomer] is none and flock.approaches[newcomer] is none
}

test "a taken foothold offers the nearest opening's clay for a squeeze, and its own for a barge" {
  expect Site {}.offer([0, 1, 2, 3, 4, 6], seam)
    == :taken(gentle_grams: 6, firm_grams: 16, opening: Foothold { ledge: 0, step: 5 })
  expect Site {}.offer([0, 2, 4, 5, 6], seam)
    == :taken(gentle_grams: 12 + 8, firm_grams: 16, opening: Foothold { ledge: 0, step: 1 })
}

test "a full ledge offers its own clay either way, and no opening" {
  expect Site {}.offer([0, 1, 2, 3, 4, 5, 6], seam)
    == :taken(gentle_grams: 24, firm_grams: 16, opening: none)
}

test "a neighbor on the way neither takes a foothold nor fills a ledge" {
  expect offer_for(with_newcomer([0, 1, 3, 4], 2), uneaten, [], seam)?.pay == :free(48)
  expect offer_for(with_newcomer([0, 1, 2, 3, 4, 5], 6), uneaten, [], seam)?.opening()
    == seam.along(4)
}

test "white clay pays 36 g, then 21 g for its last three bites, and then only as red earth" {
  var site = Site {}
  expect site.hit([], seam, 30).grams() == 36 and site.lick.bites_left(seam) == 3
  expect site.offer([], seam) == :free(21)
  mixed = site.hit([], seam, 20)
  expect mixed.grams() == 21 and mixed.meal == Meal { clay: :white, clay_bites: 3, earth_bites: 9 }
  expect site.lick.clay(seam) == :red and site.offer([], seam) == :free(12)
}

test "a barge is paid in full, and then halves her bites on that ledge alone" {
  var site = Site {}
  barge = site.hit([0, 1, 2, 3, 4], seam, 50)
  expect (barge.grams(), barge.bumped) == (16, 3) and site.wary_ledges() == [0]
  expect site.offer([0, 1, 2, 3, 4, 6], seam) == :taken(3, 8, seam.along(3))
  expect site.hit([0, 1, 2, 3, 4, 6], seam, 50).grams() == 8 and site.lick.bites_left(seam) == 6
  expect site.hit([], Foothold { ledge: 0, step: 6 }, 30).grams() == 4
  expect site.hit([], Foothold { ledge: 1, step: 3 }, 20).grams() == 48
}

test "a landing that moves nobody leaves the ledge calm, but a squeeze onto a full one doesn't" {
  var site = Site {}
  _ = site.lick.eat(seam, 1)
  expect site.hit([0, 1], seam, 50).outcome == :firm
  expect site.hit([1, 2], seam, 20).outcome == :squeezed
  expect site.wary_ledges() == [] and site.lick.bites_left(seam) == 5
  expect site.hit([0, 1, 2, 3, 4, 5, 6], seam, 20).grams() == 21 and site.wary_ledges() == [0]
}

test "driving off the bird at the end makes a ledge wary, though nobody moves along" {
  var site = Site {}
  landing = site.hit([0, 1, 2, 3, 4, 5, 6], Foothold { ledge: 0, step: 0 }, each(20, 50))
  expect (landing.bumped, landing.flown) == (0, 1) and site.wary_ledges() == [0]
}

test "a crash makes every ledge wary for one swoop, and bites are never halved twice" {
  var site = Site {}
  _ = site.hit([6], Foothold { ledge: 0, step: 6 }, 50)
  expect site.hit([], seam, 90).outcome == :crashed and site.wary_ledges().size == 8
  if each(some(seam), some(Foothold { ledge: 1, step: 3 }), none) is some(white) {
    expect site.offer([], white) == :free(24)
    expect site.hit([], white, 20).grams() == 24 and site.lick.bites_left(white) == 6
  } else {
    site.landings.push(Landing { outcome: :splashed })
  }

  expect site.wary_ledges() == [0]
}

const whole_taste = Taste { from: seam, bites: 2 }

test "beside white clay she leans over for 8 g, and the neighbor on it stays, and stays calm" {
  var flock = flock_on([2]), lick = uneaten
  expect offer_for(flock, lick, [], left_ochre)?.pay == :free(32)
  landing = land(edit flock, edit lick, [], Contact { speed: 20, angle: 11 }, left_ochre)
  expect summed_up(landing) == (:perfect, 32, 0, 0) and landing.taste == whole_taste
  expect flock.perches[player] == left_ochre and flock.perches[1..] == flock_on([2]).perches[1..]
  expect not is_wary_after([landing], 0) and lick.bites_left(seam) == 10

  from_the_right = Site {}.hit([], right_ochre, 30)
  expect from_the_right.grams() == 26 and from_the_right.taste == whole_taste
}

test "a squeeze has a taste just if it ends beside the white clay" {
  var site = Site {}
  expect site.offer([0, 1, 2], seam) == :taken(20, 16, right_ochre)
  beside = site.hit([0, 1, 2], seam, 30)
  expect (beside.foothold, beside.grams()) == (right_ochre, 20)
  further = Site {}.hit([1, 2, 3], seam, 30)
  expect (further.foothold, further.grams()) == (seam.along(-2), 6)
}

test "there's no taste for a firm landing, on the white clay itself, or two steps from it" {
  landings = [
    Site {}.hit([], right_ochre, 50),
    Site {}.hit([], seam, 20),
    Site {}.hit([], red_earth, 20),
  ]
  expect landings.map(landing => landing.grams()) == [8, 48, 12]
  expect landings.all(landing => landing.taste is none)
}

test "on a ledge that's already wary, a taste is one bite" {
  var site = Site {}
  _ = site.hit([6], Foothold { ledge: 0, step: 6 }, 50)
  expect site.offer([], left_ochre) == :free(16)
  (hit, speed, grams) = each((left_ochre, 20, 16), (left_ochre, 30, 12), (seam, 30, 10))
  landing = site.hit([2], hit, speed)
  expect landing.grams() == grams and landing.foothold == left_ochre
  expect site.lick.bites_left(seam) == 11
}

test "she has her taste however little of her own ochre is left" {
  var site = Site {}
  _ = site.lick.eat(left_ochre, 9)
  mixed = site.hit([], left_ochre, 20)
  expect mixed.grams() == 23 and mixed.taste == whole_taste
  expect mixed.meal == Meal { clay: :ochre, clay_bites: 3, earth_bites: 9 }
  expect site.offer([], left_ochre) == :free(20) and site.hit([], left_ochre, 20).grams() == 20
}

test "a squeeze onto a full ledge has a whole taste, and then makes it wary" {
  var site = Site {}
  expect site.offer([0, 1, 2, 3, 4, 5, 6], left_ochre) == :taken(20, 8, none)
  expect summed_up(site.hit([0, 1, 2, 3, 4, 5, 6], left_ochre, 30)) == (:squeezed, 20, 1, 1)
  expect site.wary_ledges() == [0]
}

test "a taste is of what the white step has left, and the cue allows for that" {
  (left, grams, left_after) = each((3, 32, 1), (2, 32, 0), (1, 28, 0), (0, 24, 0))
  var site = Site {}
  _ = site.lick.eat(seam, 12 - left)
  expect site.offer([], left_ochre) == :free(grams)
  landing = site.hit([], left_ochre, 20)
  expect landing.grams() == grams and site.lick.bites_left(seam) == left_after
  expect (landing.taste is none) == (left == 0)
}
