import ./bank { Step }

// The first ledge has white clay at step 2, and ochre at steps 1 and 3.
fn on_ledge(held: [Step], step: Step?, speed: Size, angle: u8 = 11) -> Landing {
  var flock = Flock()
  for taken in held { flock.settle(taken + 1, Foothold { ledge: 0, step: taken }) }
  land(edit flock, Contact { speed, angle: Int(angle) }, step.map(hit => Foothold {
    ledge: 0,
    step: hit,
  }))
}

fn summed_up(landing: Landing) -> (Outcome, Int, Int, Int) {
  (landing.outcome, landing.grams(), landing.bumped, landing.flown)
}

test "the softer the landing and the paler the clay, the more she eats" {
  expect summed_up(on_ledge([], 2, 22)) == (:perfect, 48, 0, 0)
  expect summed_up(on_ledge([], 2, 23)) == (:gentle, 36, 0, 0)
  expect summed_up(on_ledge([], 3, 23)) == (:gentle, 18, 0, 0)
  expect summed_up(on_ledge([], 4, 50)) == (:firm, 4, 0, 0)
}

test "a bird who squeezes in eats the clay where she ends up" {
  expect summed_up(on_ledge([1, 2], 2, 20)) == (:squeezed, 12, 0, 0)
}

test "a firm arrival wins the foothold, and her neighbors are counted" {
  expect summed_up(on_ledge([0, 1, 2, 3, 4], 2, 50)) == (:firm, 16, 3, 0)
  expect summed_up(on_ledge([0, 1, 2, 3, 4, 5, 6], 2, 50)) == (:firm, 16, 2, 1)
}

test "a crash flushes everyone, even if it's on bare clay" {
  expect summed_up(on_ledge([0, 5], 2, 71)) == (:crashed, 0, 0, 2)
  expect summed_up(on_ledge([0, 5], none, 20, angle: 61)) == (:crashed, 0, 0, 2)
}

test "with nothing to grip, she slips off and nobody minds" {
  expect summed_up(on_ledge([0, 5], none, 20)) == (:slipped, 0, 0, 0)
}
