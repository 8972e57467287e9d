import ./rules/bank { Foothold, foothold_near }
import ./rules/flock { Flock }
import ./rules/landing { Taste }
import ./rules/lick { Lick, Meal }
import ./rules/offer { offer_for }
import ./rules/vector { Vector }
import ./support/setups { uneaten }

fn target_at(aim: Vector, flock: Flock, lick: Lick, earlier: [Landing]) -> Text {
  target(offer_for(flock, lick, earlier, foothold_near(aim)))
}

test "the target says what the clay is, and whether anyone's on it" {
  seam = Foothold { ledge: 0, step: 2 }
  var flock = Flock()
  expect target_at(seam.position(), flock, uneaten, []) == "Free: white clay"
  flock.head_for(5, seam)
  expect target_at(seam.position(), flock, uneaten, []) == "Free: white clay"
  flock.settle(4, seam)
  expect target_at(seam.position(), flock, uneaten, []) == "Taken: white clay"
  expect target_at(Vector {}, flock, uneaten, []) == "No foothold there"
}

test "the target says when the ledge is full, which it isn't while its last bird is on the way" {
  seam = Foothold { ledge: 0, step: 2 }
  var flock = Flock()
  for step in 0..6 { flock.settle(step + 1, Foothold { ledge: 0, step }) }
  flock.head_for(7, Foothold { ledge: 0, step: 6 })
  for _ in 0..179 { flock.fly_in() }
  expect target_at(seam.position(), flock, uneaten, []) == "Taken: white clay"
  flock.fly_in()
  expect target_at(seam.position(), flock, uneaten, []) == "Ledge full: white clay"
}

test "the target calls an eaten-out foothold red earth" {
  seam = Foothold { ledge: 0, step: 2 }
  var lick = uneaten
  _ = lick.eat(seam, 12)
  expect target_at(seam.position(), Flock(), lick, []) == "Free: red earth"
}

test "the target says when its own ledge is wary" {
  seam = Foothold { ledge: 0, step: 2 }
  earlier = [Landing { outcome: :firm, foothold: seam.along(4), bumped: 1 }]
  var flock = Flock()
  expect target_at(seam.position(), flock, uneaten, earlier) == "Free, wary: white clay"
  flock.settle(3, seam)
  expect target_at(seam.position(), flock, uneaten, earlier) == "Taken, wary: white clay"
  for step in 0..7 { flock.settle(step + 1, Foothold { ledge: 0, step }) }
  expect target_at(seam.position(), flock, uneaten, earlier) == "Full, wary: white clay"
  expect target_at(Foothold { ledge: 1, step: 0 }.position(), flock, uneaten, earlier)
    == "Free: red earth"
}

expect pay(:free(21)) == "Perfect 21 g"
expect pay(:taken(24, 16, none)) == "Gentle 24 g · Firm 16 g"

test "the story of a firm landing counts who moved and who left" {
  firm = Landing { outcome: :firm }
  expect story(firm) == "She landed with a thump. Flare a moment sooner."
  expect story(Landing { ..firm, bumped: 1 }) == "She barged in. 1 neighbor moved along."
  expect story(Landing { ..firm, flown: 1 }) == "She barged in. The bird at the end flew off."
  expect story(Landing { ..firm, bumped: 2, flown: 1 })
    == "She barged in. 2 neighbors moved along, and the last in the row flew off."
}

test "a meal shows how its grams add up" {
  expect meal(Landing { outcome: :gentle, meal: Meal { clay: :white, clay_bites: 9 } })
    == "9 bites of white clay, at 4 g each"
  expect meal(Landing {
    outcome: :firm,
    meal: Meal { clay: :ochre, clay_bites: 1, earth_bites: 3 },
  }) == "1 bite of ochre clay, at 2 g, and 3 bites of red earth, at 1 g each"

  expect meal(Landing { outcome: :crashed }) is none
}

test "a taste is its own part of the meal" {
  landing = Landing {
    outcome: :perfect,
    meal: Meal { clay: :ochre, clay_bites: 3, earth_bites: 9 },
    taste: Taste { from: Foothold { ledge: 0, step: 2 }, bites: 2 },
  }

  expect meal(landing)
    == "3 bites of ochre clay, at 2 g each, and 9 bites of red earth, at 1 g each"
  expect taste(landing) == "A taste: 2 bites of white clay, at 4 g each"
  expect taste(Landing { ..landing, taste: none }) is none
}

test "the card says what wariness cost her, and what she has made wary" {
  calm = Landing { outcome: :firm, foothold: Foothold { ledge: 0, step: 2 } }
  expect wariness(calm, false) is none
  expect wariness(Landing { ..calm, flown: 1 }, false)
    == "This ledge is now wary for the rest of the morning."
  expect wariness(Landing { ..calm, was_wary: true }, false) == "A wary ledge: half her bites."
  expect wariness(Landing { ..calm, was_wary: true, bumped: 1 }, false)
    == "A wary ledge: half her bites. It stays wary."

  crash = Landing { outcome: :crashed, flown: 38 }
  expect wariness(crash, false) == "Every ledge is wary for her next swoop."
  expect wariness(crash, true) is none
}
