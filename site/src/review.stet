// The end of a morning: its score, a table of its landings, and their replay.
import fields
import notices { Notices }
import extra/data_table
import ./best
import ./finale { Finale }
import ./game
import ./replay/exposures { exposures_of }
import ./replay/plate
import ./replay/replay { Replay }
import ./rules/judging { Angle, Speed }
import ./rules/morning { Visit }
import ./words

pub data Row { swoop: Int, outcome: Text, speed: Speed?, angle: Angle?, grams: Int }
pub Row is fields.Fields

fn rows_of(visits: [Visit]) -> List<Row> {
  List.filled_by(visits.size, index => {
    landing = visits[index].landing
    Row {
      swoop: index + 1,
      outcome: landing.outcome.title,
      speed: landing.contact?.speed,
      angle: landing.contact?.angle,
      grams: landing.grams(),
    }
  })
}

pub view Review() {
  live grams = game.season.morning.grams()
  live columns = [
    data_table.column("swoop", "No.", sortable: false),
    data_table.column("outcome", "Landing", sortable: false),
    data_table.column("speed", "Speed", sortable: false, numeric: true),
    data_table.column("angle", "Angle", sortable: false, numeric: true),
    data_table.column("grams", "Clay", sortable: false, numeric: true),
  ]
  live table = data_table.table(
    rows_of(game.season.morning.visits),
    row => "{row.swoop}",
    @columns,
    selectable: true,
  )
  live exposures = exposures_of(game.season.morning.visits)
    .filter(exposure => @table.selected.is_empty() or @table.selected.has("{exposure.swoop}"))

  <div class="review">
    <header>
      <h1 tabindex="-1" autofocus><small>"This morning she ate "</small>"{@grams} g of clay"</h1>
      <p class="need">{words.need(game.season)}</p>
      if best.is_fresh {
        <p>"That’s your best morning yet."</p>
      } else if best.grams > 0 {
        <p>"Your best is {best.grams} g."</p>
      } else {
        <p>"She went hungry. Aim at a ledge, and hold the flare until she lands."</p>
      }
      <Notices status class="notices"/>
      if game.season.fate() is some(fate) {
        <Finale fate={fate}/>
        <button class="primary" on.click={game.start_over()}>"Start a new season"</button>
      } else {
        <button class="primary" on.click={game.pass_night()}>"Fly the next morning"</button>
      }
    </header>
    <Replay
      exposures={@exposures}
      lick={game.season.morning.lick}
      caption="Landing at the Clay Lick · {@grams} g of clay"
    />
    <section>
      <data_table.Table table={@table} label="The morning’s landings" cards={false} cell={Cell}/>
      <p class="muted">"Tick any swoops to replay just those."</p>
    </section>
  </div>
}

view Cell(row: Row, field: Text) {
  match field {
    "swoop" => <b style.color={plate.color_of(row.swoop)}>"{row.swoop}"</b>
    "outcome" => "{row.outcome}"
    "speed" => if row.speed is some(speed) { "{words.speed_text(speed)}" } else { "–" }
    "angle" => if row.angle is some(angle) { "{angle}°" } else { "–" }
    else => "{row.grams} g"
  }
}
