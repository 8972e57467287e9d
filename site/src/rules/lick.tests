import ../support/setups { uneaten }
import ./bank { footholds }

const steps = [0, 1, 2, 3, 4, 5, 6].map(step => Foothold { ledge: 0, step })

test "every ledge has one step of white clay and two of ochre" (seams: [Seam; 8]) {
  lick = Lick(seams)
  for ledge in footholds.chunks(7) {
    expect Clay.all.map(clay => ledge.count(at => lick.clay(at) == clay)) == [4, 2, 1]
  }
}

test "the clay is white at a ledge's seam, and ochre on either side of it" {
  expect steps.map(step => uneaten.clay(step)) == [:red, :ochre, :white, :ochre, :red, :red, :red]
}

test "bites beyond what's left are red earth, and an eaten-out foothold counts as that" {
  var lick = uneaten
  expect lick.eat(steps[2], 9) == Meal { clay: :white, clay_bites: 9 }
  expect lick.clay(steps[2]) == :white
  expect lick.eat(steps[2], 12) == Meal { clay: :white, clay_bites: 3, earth_bites: 9 }
  expect lick.clay(steps[2]) == :red
  expect steps.map(step => lick.bites_left(step)) == [0, 12, 0, 12, 0, 0, 0]
}

test "red earth never runs out" {
  var lick = uneaten
  expect lick.eat(steps[5], 12).grams() == 12 and lick == uneaten
}

test "overnight, each foothold regains 4 bites of its own clay, up to 12" {
  var lick = uneaten
  for (step, bites) in [(1, 9), (2, 12), (3, 2)] { _ = lick.eat(steps[step], bites) }
  rested = lick.after_a_night()
  expect steps[..5].map(step => "{rested.bites_left(step)} {rested.clay(step).name}")
    == ["0 red", "7 ochre", "4 white", "12 ochre", "0 red"]
  expect rested.meal(steps[2], 12).grams() == 24
}

test "each ledge's seam is drawn by itself, evenly from steps 2 to 6" {
  draws = List.filled_by(1000, seed => draw_seams(seed))
  for ledge in 0..ledge_count {
    for step in 1..=5 {
      expect 150 < draws.count(seams => seams[ledge] == step) < 250
    }

    expect 150 < draws.count(seams => seams[ledge] == seams[(ledge + 1) % ledge_count]) < 250
  }
}
