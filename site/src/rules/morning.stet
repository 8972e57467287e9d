// A morning of swoops at one bank, which grows more crowded as it goes on.
import random { Rng }
import ./arrival { earned_outcome, has_true_counts, is_fair_arrival }
import ./bank { Ledge, foothold_near }
import ./bustle
import ./feeding { is_fair_meal, is_fair_taste }
import ./flight { Controls, Flight }
import ./flock { Flock, flock_size, has_budged, has_left, is_fair_approach, player }
import ./landing { Landing, grams_of, land }
import ./lick { Lick }
import ./offer { Offer, is_as_offered, offer_for }
import ./swoop { Swoop, ending_of, ticked }
import ./vector { Vector }
import ./wariness { is_wary_after }

must only panic explicitly

pub const swoops_a_morning = 7

const ticks_between_shuffles = 18
const ticks_of_alarm = 240
const first_crowd = 38
const newcomers_a_swoop = 2

pub table Side | sign: F64 {
  left         | -1.0
  right        | 1.0
}

// A swoop that's over, with the path that the replay draws, and the steering that a save keeps.
pub data Visit { landing: Landing, path: List<Flight>, steering: List<Controls> = [] }

fn Visit.new(swoop: Swoop, landing: Landing) -> Visit {
  Visit { landing, path: swoop.path, steering: swoop.steering }
}

pub type Morning {
  pub readonly flock: Flock,
  pub readonly lick: Lick,
  pub readonly swoop: Swoop,
  pub readonly visits: List<Visit> = [],
  rng: Rng,
  ticks: Int = 0,
  calm_at: Int = 0,
}
  claim @visits.size + (if @swoop.ending() is none { 1 } else { 0 }) <= swoops_a_morning
  claim if @swoop.ending() is none { @flock.perches[player] is none }
  // Between swoops, she's where her latest landing says that she is.
  claim if @swoop.ending() is not none {
    @visits.last() is some(visit) and visit.landing.foothold == @flock.perches[player]
  }
  // She only ever comes in by a swoop.
  claim @flock.approaches[player] is none
  // Nobody else comes down, or sets out to, while the flock is alarmed.
  claim if @ticks < @calm_at {
    every other in 1..flock_size {
      @flock.perches[other] is none and @flock.approaches[other] is none
    }
  }
  // Even if all who are on the way get in, the bank has no more than this swoop's neighbors.
  claim @flock.perches.count(perch => perch is not none)
      + @flock.approaches.count(approach => approach is not none)
      - (if @flock.perches[player] is none { 0 } else { 1 })
    <= 38 + 2 * (@visits.size - (if @swoop.ending() is none { 0 } else { 1 }))

pub fn Morning.new(seed: Int, lick: Lick) -> Morning {
  claim result.is_flying() and result.visits.is_empty() and result.grams() == 0
  claim result.flock.perched_count() == 38 and result.lick == lick

  var rng = random.new(seed), flock = Flock()
  seat(edit flock, first_crowd, lick, edit rng)
  swoop = set_out(0, either_side(edit rng))
  Morning { flock, lick, swoop, rng }
}

// Takes a morning up again after the swoops that have ended, with the neighbors seated afresh.
// `side` is where the next swoop starts, if it had begun.
pub fn Morning.resume(seed: Int, lick: Lick, ended: [(Swoop, Landing)], side: Side?) -> Morning {
  proved require ended.size <= swoops_a_morning
  proved require ended.all(((swoop, _)) => swoop.ending() is not none)
  claim result.lick == lick and result.landings() == ended.map(((_, landing)) => landing)

  visits = ended.map(((swoop, landing)) => Visit(swoop, landing))
  var rng = random.new(seed), flock = Flock()
  if ended.size == swoops_a_morning {
    (swoop, landing) = ended[ended.size - 1]
    if landing.foothold is some(foothold) { flock.settle(player, foothold) }
    seat(edit flock, crowd_on(ended.size), lick, edit rng)
    return Morning { flock, lick, swoop, visits, rng }
  }

  // A crash's flush and its alarm are among the effects that stay.
  has_crashed = visits.last()?.landing.outcome == :crashed
  if not has_crashed { seat(edit flock, crowd_on(ended.size + 1), lick, edit rng) }
  drawn = either_side(edit rng)
  swoop = set_out(ended.size, side else drawn)
  Morning { flock, lick, swoop, visits, rng, calm_at: if has_crashed { ticks_of_alarm } else { 0 } }
}

fn crowd_on(swoop_number: Int) -> Int {
  proved require 0 <= swoop_number <= swoops_a_morning

  first_crowd + newcomers_a_swoop * (swoop_number - 1)
}

// Neighbors fly in until that many birds are perched.
fn seat(edit flock: Flock, crowd: Int, lick: Lick, edit rng: Rng) {
  proved require flock.expected_count() <= crowd, flock.approaches[player] is none
  claim flock.perched_count() == crowd and flock.expected_count() == crowd
  claim flock.perches[player] == old flock.perches[player] and flock.approaches[player] is none

  while flock.perched_count() < crowd {
    invariant flock.expected_count() <= crowd
    invariant flock.perches[player] == old flock.perches[player]
      and flock.approaches[player] is none

    flock.fly_in()
    if flock.expected_count() < crowd { bustle.drop_in(edit flock, lick, edit rng) }
  }
}

fn either_side(edit rng: Rng) -> Side {
  if rng.chance(0.5) { :left } else { :right }
}

// Each swoop starts a little faster, nearer and further off to one side than the one before.
pub fn set_out(done: Int, side: Side) -> Swoop {
  lateness = F64(done)
  position = Vector { x: side.sign * (1.5 + 0.7 * lateness), y: 12.5, z: lateness - 52.0 }
  Swoop(Flight { position, speed: 9.0 + 0.3 * lateness })
}

pub fn Morning.is_flying(self) -> Bool { @swoop.ending() is none }
pub fn Morning.is_over(self) -> Bool { @visits.size == swoops_a_morning }
pub fn Morning.landings(self) -> List<Landing> { @visits.map(visit => visit.landing) }
pub fn Morning.is_wary(self, ledge: Ledge) -> Bool { is_wary_after(@landings(), ledge) }
pub fn Morning.grams(self) -> Int { grams_of(@landings()) }

// The swoop that she's on or has just finished, counting from 1.
pub fn Morning.swoop_number(self) -> Int {
  @visits.size + (if @is_flying() { 1 } else { 0 })
}

// What a landing at this place on the cliff would pay, as things stand.
pub fn Morning.offer_at(self, place: Vector) -> Offer? {
  offer_for(@flock, @lick, @landings(), foothold_near(place))
}

// Moves the other birds on by a tick. After a crash, they keep away for a while.
pub fn Morning.tick_flock(edit self) {
  claim terminates
  claim identical(self, Morning { ..old self, flock: @flock, rng: @rng, ticks: @ticks })
  claim @ticks == old @ticks + 1

  // Left to themselves, no two birds quit their footholds in the same tick.
  claim every a in 0..flock_size {
    every b in 0..a {
      not (has_budged(old @flock, @flock, a) and has_budged(old @flock, @flock, b))
    }
  }

  // A neighbor comes down only by flying in, which takes her three seconds.
  claim every bird in 0..flock_size { is_fair_approach(old @flock, @flock, bird) }
  claim every bird in 0..flock_size {
    if @flock.approaches[bird] is some(way) {
      way.ticks_left == 3 * 60 or (old @flock.approaches[bird] is some(was) and was.ticks_left > 1)
    }
  }

  @ticks += 1
  if @ticks < @calm_at { return }
  if @ticks % ticks_between_shuffles == 0 { bustle.shuffle(edit @flock, @lick, edit @rng) }
  @flock.fly_in()
  if @flock.expected_count() < crowd_on(@swoop_number()) {
    bustle.drop_in(edit @flock, @lick, edit @rng)
  }
}

// Moves her on by a tick, and returns the landing if that ended her swoop.
pub fn Morning.tick_player(edit self, controls: Controls) -> Landing? {
  claim terminates

  // Each swoop is scored once, at the tick when it ends.
  claim (result is not none) == (old @is_flying() and not @is_flying())
  claim @visits.size == old @visits.size + (if result is none { 0 } else { 1 })
  claim every i in 0..(old @visits.size) { identical(@visits[i], old @visits[i]) }
  claim if result is some(landing) {
    identical(@visits[@visits.size - 1], Visit {
      landing,
      path: @swoop.path,
      steering: @swoop.steering,
    })
  }

  claim @grams() == old @grams() + (result?.grams() else 0)

  // She flies on by just one tick, as the player steers her.
  claim if old @is_flying() {
    identical(@swoop.path, old @swoop.path + [ticked(old @swoop.flight(), controls)])
  } else {
    identical(self, old self)
  }

  // She disturbs nobody until her swoop ends, and its last flight decides what comes of it.
  claim if result is some(landing) {
    is_fair_ending(old @flock, @flock, @swoop.flight(), landing)
  } else {
    @flock == old @flock
  }

  // She eats only as her swoop ends, and gets what the cue gave for the foothold that she hits.
  claim if result is some(landing) {
    is_fair_meal(old @lick, @lick, old @landings(), landing)
      and is_fair_taste(old @lick, landing)
      and is_as_offered(landing, (old self).offer_at(@swoop.flight().position))
  } else {
    @lick == old @lick
  }

  // A crash alarms the flock for four seconds, and nothing else does.
  claim @ticks == old @ticks
  claim @calm_at == (if result?.outcome == :crashed { @ticks + 4 * 60 } else { old @calm_at })

  // Short of a crash, she never costs two birds their footholds.
  claim if result?.outcome != :crashed {
    every a in 0..flock_size {
      every b in 0..a {
        not (has_left(old @flock, @flock, a) and has_left(old @flock, @flock, b))
      }
    }
  }

  if not @is_flying() { return none }
  earlier = @landings()
  @swoop.tick(controls)
  flight = @swoop.flight()
  landing = match try @swoop.ending() {
    :touched =>
      land(edit @flock, edit @lick, earlier, flight.contact(), foothold_near(flight.position))
    :splashed => Landing { outcome: :splashed }
    :stalled => Landing { outcome: :stalled }
  }

  if landing.outcome == :crashed {
    @calm_at = @ticks.checked_add(ticks_of_alarm) else panic("no morning lasts 2^63 ticks")
  }

  @visits.push(Visit(@swoop, landing))
  landing
}

// What a swoop's last flight earns her, and where it leaves every bird.
pub spec fn is_fair_ending(before: Flock, after: Flock, flight: Flight, landing: Landing) -> Bool {
  (contact, hit) = (flight.contact(), foothold_near(flight.position))
  match ending_of(flight) {
    some(:touched) => landing.contact == contact
      and landing.outcome == earned_outcome(before, contact, hit)
      and landing.foothold == after.perches[player]
      and is_fair_arrival(before, after, contact, hit)
      and has_true_counts(landing, before, after)
    some(:splashed) => landing == Landing { outcome: :splashed } and after == before
    some(:stalled) => landing == Landing { outcome: :stalled } and after == before
    none => false
  }
}

// She leaves the bank and comes round again, unless she's still flying or the morning is over.
pub fn Morning.come_round(edit self) {
  claim terminates
  claim if old @is_flying() or old @visits.size == 7 {
    identical(self, old self)
  } else {
    @flock.perches[player] is none and @is_flying() and @swoop.path.size == 1
  }

  // She takes nobody with her, and the score, the clay and the flock's alarm don't change.
  claim every other in 1..flock_size { @flock.perches[other] == old @flock.perches[other] }
  claim @flock.approaches == old @flock.approaches and @lick == old @lick
  claim identical(@visits, old @visits) and @ticks == old @ticks and @calm_at == old @calm_at

  if @is_flying() or @is_over() { return }
  @flock.take_off(player)
  @swoop = set_out(@visits.size, either_side(edit @rng))
}
