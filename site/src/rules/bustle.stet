// What the other birds get up to. It only ever asks the flock, which refuses a foothold that's
// held.
import random { Rng }
import ./bank { footholds }
import ./flock { Bird, Flock, flock_size, player }
import ./lick { Lick }

must only panic explicitly

// One bird, picked at random, may take a step along her ledge or leave it.
pub fn shuffle(edit flock: Flock, lick: Lick, edit rng: Rng) {
  claim flock.perches[player] == old flock.perches[player]
  claim differs_by_one_at_most(old flock, flock)
  claim every bird in 0..flock_size {
    if flock.perches[bird] is some(to) {
      old flock.perches[bird] is some(from)
        and to.ledge == from.ledge
        and (to.step - from.step).abs() <= 1
    }
  }

  bird = some_neighbor(edit rng)
  here = flock.perches[bird] else return
  if rng.chance(0.1) { return flock.take_off(bird) }

  next = here.along(if rng.chance(0.5) { -1 } else { 1 }) else return
  is_worse = lick.clay(next).grams_a_bite < lick.clay(here).grams_a_bite
  if not is_worse or rng.chance(0.5) { flock.settle(bird, next) }
}

// One bird, picked at random, sets out for the bank if she's circling. She tries the better of two
// footholds, unless it's held or another neighbor is heading for it.
pub fn drop_in(edit flock: Flock, lick: Lick, edit rng: Rng) {
  claim flock.perches == old flock.perches
  claim flock.approaches[player] == old flock.approaches[player]

  bird = some_neighbor(edit rng)
  if flock.perches[bird] is not none or flock.approaches[bird] is not none { return }
  wanted = rng.sample(footholds, 2).max_by(at => lick.clay(at).grams_a_bite) else return
  if flock.is_free(wanted) and not flock.approaches.any(approach => approach?.foothold == wanted) {
    flock.head_for(bird, wanted)
  }
}

fn some_neighbor(edit rng: Rng) -> Bird { 1 + rng.below(flock_size - 1) }

spec fn differs_by_one_at_most(before: Flock, after: Flock) -> Bool {
  every a in 0..flock_size {
    every b in 0..a {
      after.perches[a] == before.perches[a] or after.perches[b] == before.perches[b]
    }
  }
}
