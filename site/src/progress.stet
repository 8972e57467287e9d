// Keeps the season in storage. Two seasons can't be merged, so the last tab to save one wins, and
// the others follow it.
import storage
import ./game
import ./profile
import ./rules/save { Save }
import ./rules/season { Season }
import ./seeds { Seeds }

live slot = storage.slot<Save?>("season", none, on.outside_change: follow_other_tab())

// The season that the title offers to continue, as it was saved.
pub var kept: Season? = read()

fn read() -> Season? { (try @slot.value).restored(Seeds.draw()) }

// The season goes first, since a shorter one makes room for anything else that's waiting.
pub fn save(season: Season) {
  @slot.set(Save(season))
  profile.retry_saves()
}

// Another tab has played on. This one goes back to the title, or its next save would undo that.
fn follow_other_tab() {
  @kept = read()
  if @kept is not none { game.return_to_title() }
}
