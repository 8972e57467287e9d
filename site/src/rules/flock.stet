// Who holds which foothold, and what an arrival does to the birds who are already there.
import ./bank { Foothold, Step, ledge_length }

must only panic explicitly

// There are more birds than footholds, so there's never room for everyone.
pub const flock_size = 60

pub type Bird = Int where 0 <= it < flock_size
pub const player: Bird = 0

pub const ticks_to_fly_in = 180

// A bird's way in to a foothold, which is anyone's until she gets there.
pub data Approach { foothold: Foothold, ticks_left: Int } where ticks_left > 0

// Each bird has an entry in `perches`, which is none while she's on the wing, and one in
// `approaches`, which is none unless she's flying in.
pub type Flock { pub readonly perches: List<Foothold?>, pub readonly approaches: List<Approach?> }
  // The flock's count never changes.
  claim @perches.size == flock_size and @approaches.size == flock_size
  // No bird holds a foothold while she's still flying in.
  claim every bird in 0..flock_size { @perches[bird] is none or @approaches[bird] is none }
  // No two birds ever hold the same foothold.
  claim every a in 0..flock_size {
    every b in 0..flock_size { a == b or @perches[a] is none or @perches[a] != @perches[b] }
  }

pub fn Flock.new() -> Flock {
  Flock { perches: List.filled(flock_size, none), approaches: List.filled(flock_size, none) }
}

pub fn Flock.perched_count(self) -> Int { @perches.count(perch => perch is not none) }
pub fn Flock.flying_count(self) -> Int { @perches.count(perch => perch is none) }

// How many would be perched, if everyone who's on the way got in.
pub fn Flock.expected_count(self) -> Int {
  @perched_count() + @approaches.count(approach => approach is not none)
}

pub proof fn every_bird_is_counted_once(flock: Flock) {
  claim flock.perched_count() + flock.flying_count() == 60
}

pub fn Flock.is_free(self, foothold: Foothold) -> Bool {
  claim result == (every bird in 0..flock_size { @perches[bird] != foothold })

  not @perches.has(foothold)
}

// The free step of the same ledge that's nearest to a foothold, which may be the foothold's own.
// Of two that are equally near, it's the left one.
pub fn Flock.nearest_opening(self, to: Foothold) -> Step? {
  claim if result is some(step) { @is_free(Foothold { ledge: to.ledge, step }) }
  claim every step: Step {
    if @is_free(Foothold { ledge: to.ledge, step }) {
      result is some(nearest) and (nearest - to.step).abs() <= (step - to.step).abs()
    }
  }

  claim every step: Step {
    if @is_free(Foothold { ledge: to.ledge, step }) and result is some(nearest) and step < nearest {
      (nearest - to.step).abs() < (step - to.step).abs()
    }
  }

  var best: Step? = none
  for step in 0..ledge_length {
    if not @is_free(Foothold { ledge: to.ledge, step }) { continue }
    if best is some(other) and (other - to.step).abs() <= (step - to.step).abs() { continue }
    best = step
  }

  best
}

// A bird lands on a foothold, or shuffles to it. If it's held, she stays where she was.
pub fn Flock.settle(edit self, bird: Bird, foothold: Foothold) {
  require @approaches[bird] is none
  claim @perches[bird] == (if old @is_free(foothold) { some(foothold) } else { old @perches[bird] })
  claim every other in 0..flock_size { other == bird or @perches[other] == old @perches[other] }

  if @is_free(foothold) { @perches[bird] = foothold }
}

pub fn Flock.head_for(edit self, bird: Bird, foothold: Foothold) {
  require @perches[bird] is none

  @approaches[bird] = Approach { foothold, ticks_left: ticks_to_fly_in }
}

// Brings everyone who's on the way a tick nearer. One who gets there settles, or else turns away.
pub fn Flock.fly_in(edit self) {
  claim every bird in 0..flock_size { is_fair_approach(old self, self, bird) }
  claim every bird in 0..flock_size { not has_budged(old self, self, bird) }
  claim every bird in 0..flock_size {
    if @approaches[bird] is not none { old @approaches[bird] is some(way) and way.ticks_left > 1 }
  }

  for bird in 0..flock_size {
    Approach { foothold, ticks_left } = @approaches[bird] else continue
    if ticks_left > 1 {
      @approaches[bird] = Approach { foothold, ticks_left: ticks_left - 1 }
    } else {
      @approaches[bird] = none
      @settle(bird, foothold)
    }
  }
}

// What a tick does for a bird on the wing. She gets a foothold only at the end of her way in, and
// then goes without it only if another bird has it.
pub spec fn is_fair_approach(before: Flock, after: Flock, bird: Bird) -> Bool {
  perch = after.perches[bird]
  way = before.approaches[bird] else return before.perches[bird] is not none or perch is none
  if way.ticks_left == 1 {
    return perch == way.foothold or (perch is none and not after.is_free(way.foothold))
  }

  perch is none
    and after.approaches[bird] is some(rest)
    and rest.foothold == way.foothold
    and rest.ticks_left == way.ticks_left - 1
}

pub fn Flock.take_off(edit self, bird: Bird) {
  claim @perches[bird] is none
  claim every other in 0..flock_size { other == bird or @perches[other] == old @perches[other] }

  @perches[bird] = none
}

pub fn Flock.flush(edit self) {
  claim every perch in @perches { perch is none }
  claim every approach in @approaches { approach is none }

  self = Flock()
}

// A gentle arrival takes the nearest opening herself, and disturbs nobody. Only on a full ledge
// does the row have to make room for her.
pub fn Flock.squeeze_in(edit self, bird: Bird, at: Foothold) {
  require @perches[bird] is none, @approaches[bird] is none
  claim @perches[bird]
    == Foothold { ledge: at.ledge, step: (old @nearest_opening(at)) else at.step }
  claim if old @nearest_opening(at) is not none {
    every other in 0..flock_size { other == bird or @perches[other] == old @perches[other] }
  } else {
    every other in 0..flock_size {
      other == bird or is_fair_bump(old @perches[other], @perches[other], at, none)
    }
  }

  if @nearest_opening(at) is some(step) {
    @settle(bird, Foothold { ledge: at.ledge, step })
  } else {
    @barge_in(bird, at)
  }
}

// A firm arrival takes the foothold that she hits, and bumps the row along to the nearest opening.
// A full ledge is bumped toward its nearer end, where the last bird flies off.
pub fn Flock.barge_in(edit self, bird: Bird, at: Foothold) {
  require @perches[bird] is none, @approaches[bird] is none
  claim @perches[bird] == at
  claim every other in 0..flock_size {
    other == bird
      or is_fair_bump(old @perches[other], @perches[other], at, old @nearest_opening(at))
  }

  // Nobody is driven off a ledge that has room, and no arrival drives off two birds.
  claim every a in 0..flock_size {
    if old @perches[a] is some(lost) and @perches[a] is none {
      (every step: Step { not old @is_free(Foothold { ledge: lost.ledge, step }) })
        and (every b in 0..flock_size {
          a == b or old @perches[b] is none or @perches[b] is not none
        })
    }
  }

  past_the_end = if at.step <= ledge_length / 2 { -1 } else { ledge_length }
  gap: Int = @nearest_opening(at) else past_the_end
  @perches = @perches.map(perch => bumped(perch, at, gap))
  @perches[bird] = at
}

// Where a bird ends up, when the row that starts at `hit` is pushed along to the step `gap`.
fn bumped(perch: Foothold?, hit: Foothold, gap: Int) -> Foothold? {
  foothold = try perch
  if foothold.ledge != hit.ledge { return foothold }
  if hit.step <= foothold.step < gap { return foothold.along(1) }
  if gap < foothold.step <= hit.step { return foothold.along(-1) }
  foothold
}

// The birds between the hit and the opening each move one step toward the opening, and the rest
// stay put. With no opening they move toward the ledge's nearer end, or from its very middle toward
// the left, and the bird at that end flies off.
pub spec fn is_fair_bump(
  before: Foothold?,
  after: Foothold?,
  hit: Foothold,
  opening: Step?,
) -> Bool {
  from = before else return after is none
  if from.ledge != hit.ledge { return after == from }
  is_left_end_nearer = hit.step <= (ledge_length - 1) - hit.step
  gap: Int = opening else (if is_left_end_nearer { -1 } else { ledge_length })
  if not (min(hit.step, gap) <= from.step <= max(hit.step, gap)) { return after == from }
  next = if gap < hit.step { from.step - 1 } else { from.step + 1 }
  to = after else return next < 0 or next >= ledge_length
  to.ledge == from.ledge and to.step == next
}

// The rule allows each bird just one place, so it leaves nothing for the code to choose.
pub proof fn a_bump_has_one_outcome(
  before: Foothold?,
  one: Foothold?,
  another: Foothold?,
  hit: Foothold,
  opening: Step?,
) {
  require is_fair_bump(before, one, hit, opening), is_fair_bump(before, another, hit, opening)
  claim one == another
}

// She had a foothold, and is now on another or on the wing.
pub spec fn has_budged(before: Flock, after: Flock, bird: Bird) -> Bool {
  before.perches[bird] is not none and after.perches[bird] != before.perches[bird]
}

pub spec fn has_left(before: Flock, after: Flock, bird: Bird) -> Bool {
  before.perches[bird] is not none and after.perches[bird] is none
}
