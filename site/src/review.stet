// The end of a morning: its score and its replay.
import ./game
import ./replay/exposures { exposures_of }
import ./replay/replay { Replay }

pub view Review() {
  live grams = game.morning.grams()
  live exposures = exposures_of(game.morning.visits)

  <div class="review">
    <header>
      <h1><small>"This morning she ate "</small>"{@grams} g of clay"</h1>
      <button class="primary" on.click={game.start_over()}>"Fly another morning"</button>
    </header>
    <Replay exposures={@exposures} caption="Landing at the Clay Lick · {@grams} g of clay"/>
  </div>
}
