// The end of a season: whether it was won, its mornings and their total.
import fields
import extra/data_table
import ./best
import ./game
import ./rules/season { Fate, need_on }

pub data Row { morning: Int, need: Text, eaten: Text }
pub Row is fields.Fields

fn rows_of(scores: [Int]) -> List<Row> {
  List.filled_by(scores.size, index => Row {
    morning: index + 1,
    need: "{need_on(index + 1)} g",
    eaten: "{scores[index]} g",
  })
}

pub view Finale(fate: Fate) {
  live columns = [
    data_table.column("morning", "Morning", sortable: false),
    data_table.column("need", "Needed", sortable: false, numeric: true),
    data_table.column("eaten", "Eaten", sortable: false, numeric: true),
  ]
  live table = data_table.table(rows_of(game.season.scores()), row => "{row.morning}", @columns)

  <section class="finale">
    <h2>"The season is {fate.name}, with {game.season.grams()} g in all"</h2>
    <data_table.Table table={@table} label="The season’s mornings" cards={false}/>
    if best.is_season_fresh {
      <p>"That’s your best season yet."</p>
    } else if best.season_grams > 0 {
      <p>"Your best season is {best.season_grams} g."</p>
    }
  </section>
}
