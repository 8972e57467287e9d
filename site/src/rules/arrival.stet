// Where a touch of the cliff leaves her and the flock, and what it's called.
import ./bank { Foothold }
import ./flock { Flock, flock_size, has_budged, has_left, is_fair_bump, player }
import ./judging { Contact, judge }
import ./landing { Landing, Outcome }

must only panic explicitly

pub const perfect_speed = 22

// `hit` is the foothold that's within her reach, if there is one.
pub fn arrive(edit flock: Flock, contact: Contact, hit: Foothold?) -> Outcome {
  require flock.perches[player] is none, flock.approaches[player] is none

  arrival = judge(contact)
  if arrival == :crash {
    flock.flush()
    return :crashed
  }

  foothold = hit else return :slipped
  if arrival == :firm {
    flock.barge_in(player, foothold)
    return :firm
  }

  was_free = flock.is_free(foothold)
  flock.squeeze_in(player, foothold)
  if not was_free { return :squeezed }
  if contact.speed <= perfect_speed { :perfect } else { :gentle }
}

// The outcome that a contact earns, given the foothold in her reach and the flock as she finds it.
pub spec fn earned_outcome(flock: Flock, contact: Contact, hit: Foothold?) -> Outcome {
  match (judge(contact), hit) {
    (:crash, _) => :crashed
    (_, none) => :slipped
    (:firm, _) => :firm
    (:gentle, some(at)) if not flock.is_free(at) => :squeezed
    (:gentle, _) => if contact.speed <= 22 { :perfect } else { :gentle }
  }
}

// Where a contact leaves each bird, including her.
pub spec fn is_fair_arrival(before: Flock, after: Flock, contact: Contact, hit: Foothold?) -> Bool {
  if judge(contact) == :crash {
    return every bird in 0..flock_size {
      after.perches[bird] is none and after.approaches[bird] is none
    }
  }

  if after.approaches != before.approaches { return false }
  at = hit else return after.perches == before.perches
  opening = before.nearest_opening(at)
  if judge(contact) == :gentle and opening is some(step) {
    after.perches[player] == Foothold { ledge: at.ledge, step }
      and (every other in 1..flock_size { after.perches[other] == before.perches[other] })
  } else {
    after.perches[player] == at
      and (every other in 1..flock_size {
        is_fair_bump(before.perches[other], after.perches[other], at, opening)
      })
  }
}

pub spec fn has_true_counts(landing: Landing, before: Flock, after: Flock) -> Bool {
  birds = range_list(0, flock_size)
  landing.flown == birds.count(bird => has_left(before, after, bird))
    and landing.bumped + landing.flown == birds.count(bird => has_budged(before, after, bird))
}
