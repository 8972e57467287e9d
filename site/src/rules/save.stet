// What's kept of a season from one visit to the next, and whether a save could be a true one.
import json { Json }
import ./arrival { perfect_speed }
import ./bank { foothold_near, footholds, ledge_length }
import ./flight { Bank, Controls, Flight, Wings }
import ./judging { judge }
import ./landing { Landing }
import ./lick { Lick }
import ./morning { Morning, Side, set_out, swoops_a_morning }
import ./season { Season }
import ./swoop { Swoop, ending_of }

must only panic explicitly

// A tick's controls as one digit, which is three times the bank's number, plus the wings'.
pub type Digit = Int where 0 <= it < 9

// A path would take a hundred times the room of the steering that it can be flown again from.
pub data SavedSwoop { side: Side, steering: List<Digit>, landing: Landing }
SavedSwoop is Json { steering as "moves" }

// `swoops` are those of this morning that have ended, and `side` is where one in flight began.
pub data Save { lick: Lick, past: List<List<Landing>>, swoops: List<SavedSwoop>, side: Side? }
pub Save is Json

fn digit_of(controls: Controls) -> Digit {
  claim controls_of(result) == controls

  3 * Int(controls.bank) + Int(controls.wings)
}

fn controls_of(digit: Digit) -> Controls {
  Controls { bank: Bank.all[digit / 3], wings: Wings.all[digit % 3] }
}

fn side_of(path: [Flight]) -> Side {
  if path.first() is some(start) and start.position.x < 0.0 { :left } else { :right }
}

pub fn Save.new(season: Season) -> Save {
  claim result.is_of(season)

  morning = season.morning
  Save {
    lick: morning.lick,
    past: season.past,
    swoops: morning.visits.map(visit => SavedSwoop {
      side: side_of(visit.path),
      steering: visit.steering.map(digit_of),
      landing: visit.landing,
    }),
    side: if morning.is_flying() { side_of(morning.swoop.path) } else { none },
  }
}

// They have the same clay and the same landings, and so the same grams and the same wary ledges.
spec fn Save.is_of(self, season: Season) -> Bool {
  @lick == season.morning.lick
    and @past == season.past
    and @swoops.map(saved => saved.landing) == season.morning.landings()
}

// This is none if the save is impossible.
pub fn Save.restored(self, seed: Int) -> Season? {
  claim if result is some(season) { @is_of(season) }

  if @swoops.size > swoops_a_morning { return none }
  if not @past.all(landings => landings.all(is_possible)) { return none }

  var ended = List<(Swoop, Landing)>()
  for done, saved in @swoops { ended.push((try saved.flown_again(done), saved.landing)) }
  Season.resume(@past, Morning.resume(seed, @lick, ended, @side))
}

// This is none unless its last tick of steering brings her to its landing.
fn SavedSwoop.flown_again(self, done: Int) -> Swoop? {
  claim if result is some(flown) { flown.ending() is not none }

  var swoop = set_out(done, @side)
  for digit in @steering {
    if swoop.ending() is not none { return none }
    swoop.tick(controls_of(digit))
  }

  if is_possible(@landing) and could_end_in(swoop.flight(), @landing) { swoop } else { none }
}

fn could_end_in(flight: Flight, landing: Landing) -> Bool {
  match ending_of(flight) else return false {
    :splashed => return landing.outcome == :splashed
    :stalled => return landing.outcome == :stalled
    :touched => if landing.contact != flight.contact() { return false }
  }

  hit = foothold_near(flight.position)
  if landing.outcome == :squeezed and landing.flown == 0 {
    return landing.foothold != hit and landing.foothold?.ledge == hit?.ledge
  }

  landing.outcome == :crashed or landing.foothold == hit
}

// Whether its outcome and its counts suit its contact. Season.resume looks at what she ate.
fn is_possible(landing: Landing) -> Bool {
  Landing { outcome, foothold, bumped, flown, .. } = landing
  is_quiet = bumped == 0 and flown == 0
  is_full_ledge = flown == 1 and 0 <= bumped <= ledge_length / 2
  contact =
    landing.contact else return outcome is :stalled | :splashed and foothold is none and is_quiet

  match (judge(contact), foothold, outcome) {
    (:crash, none, :crashed) => bumped == 0 and 0 <= flown <= footholds.size
    (:gentle | :firm, none, :slipped) => is_quiet
    (:firm, some(_), :firm) => is_full_ledge or (flown == 0 and 0 <= bumped < ledge_length)
    (:gentle, some(_), :squeezed) => is_full_ledge or is_quiet
    (:gentle, some(_), :gentle) => is_quiet and contact.speed > perfect_speed
    (:gentle, some(_), :perfect) => is_quiet and contact.speed <= perfect_speed
    else => false
  }
}
