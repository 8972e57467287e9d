import ./rules/bank { Foothold }

test "the target says what the clay is, and whether anyone's on it" {
  seam = Foothold { ledge: 0, step: 2 }
  var flock = Flock()
  expect target(seam.position(), flock) == "Free: white clay"
  flock.head_for(5, seam)
  expect target(seam.position(), flock) == "Free: white clay"
  flock.settle(4, seam)
  expect target(seam.position(), flock) == "Taken: white clay"
  expect target(Vector {}, flock) == "No foothold there"
}

test "the target says when the ledge is full, which it isn't while its last bird is on the way" {
  seam = Foothold { ledge: 0, step: 2 }
  var flock = Flock()
  for step in 0..6 { flock.settle(step + 1, Foothold { ledge: 0, step }) }
  flock.head_for(7, Foothold { ledge: 0, step: 6 })
  for _ in 0..179 { flock.fly_in() }
  expect target(seam.position(), flock) == "Taken: white clay"
  flock.fly_in()
  expect target(seam.position(), flock) == "Ledge full: white clay"
}

expect pay(Offer { gentle_grams: 24, firm_grams: 16, opening: none }) == "Gentle 24 g · Firm 16 g"

test "the story of a firm landing counts who moved and who left" {
  firm = Landing { outcome: :firm }
  expect story(firm) == "She landed with a thump. Flare a moment sooner."
  expect story(Landing { ..firm, bumped: 1 }) == "She barged in. 1 neighbor moved along."
  expect story(Landing { ..firm, flown: 1 }) == "She barged in. The bird at the end flew off."
  expect story(Landing { ..firm, bumped: 2, flown: 1 })
    == "She barged in. 2 neighbors moved along, and the last in the row flew off."
}

test "a meal shows how its grams add up" {
  seam = Foothold { ledge: 0, step: 2 }
  expect meal(Landing { outcome: :gentle, foothold: seam }) == "9 bites of white clay, at 4 g each"
  expect meal(Landing { outcome: :crashed }) is none
}
