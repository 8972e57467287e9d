// Which ledges remember what she has done this morning.
import ./bank { Ledge }
import ./landing { Landing }

must only panic explicitly

// Wariness follows from the morning's landings so far, so there's nothing to wear off or to save.
pub fn is_wary_after(earlier: [Landing], ledge: Ledge) -> Bool {
  spec has_just_crashed = earlier.size > 0 and earlier[earlier.size - 1].outcome == :crashed
  spec was_upset = any landing in earlier {
    landing.foothold is some(at) and at.ledge == ledge and (landing.bumped > 0 or landing.flown > 0)
  }

  claim result == (has_just_crashed or was_upset)

  earlier.last()?.outcome == :crashed or earlier.any(landing => landing.upset_ledge() == ledge)
}
