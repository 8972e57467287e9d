// A ledge is written as text, in which a digit is a bird and a dot is an opening. The player is 0.
fn flock_of(row: Str) -> Flock {
  var flock = Flock()
  for step, mark in row.bytes {
    if mark.to_digit(10) is some(bird) { flock.settle(bird, Foothold { ledge: 2, step }) }
  }

  flock
}

fn row_of(flock: Flock) -> Text {
  var row = ""
  for step in 0..ledge_length {
    row.add(flock.perches.find(Foothold { ledge: 2, step }).map(bird => "{bird}") else ".")
  }

  row
}

fn barged(row: Str, step: Step) -> Text {
  var flock = flock_of(row)
  flock.barge_in(player, Foothold { ledge: 2, step })
  row_of(flock)
}

fn squeezed(row: Str, step: Step) -> Text {
  var flock = flock_of(row)
  flock.squeeze_in(player, Foothold { ledge: 2, step })
  row_of(flock)
}

test "a gentle arrival takes the nearest opening, and moves nobody" {
  expect squeezed("12.345.", 2) == "120345."
  expect squeezed("12.345.", 5) == "12.3450"
  expect squeezed("12.345.", 4) == "120345."
  expect squeezed(".123456", 6) == "0123456"
}

test "a firm arrival bumps the row toward the nearest opening" {
  expect barged("12.345.", 2) == "120345."
  expect barged("12.345.", 0) == "012345."
  expect barged(".12345.", 4) == ".123045"
  expect barged(".12345.", 3) == "123045."
  expect barged(".......", 6) == "......0"
}

test "on a full ledge, the bird at the nearer end flies off" {
  expect barged("1234567", 0) == "0234567"
  expect barged("1234567", 1) == "2034567"
  expect barged("1234567", 3) == "2340567"
  expect barged("1234567", 4) == "1234056"
  expect barged("1234567", 6) == "1234560"
  expect squeezed("1234567", 3) == "2340567"
}

test "a bird can't settle on a foothold that's held" {
  var flock = flock_of("12.....")
  flock.settle(2, Foothold { ledge: 2, step: 0 })
  expect row_of(flock) == "12....."
}

test "a flush puts the whole flock on the wing" {
  var flock = flock_of("12.345.")
  expect (flock.perched_count(), flock.flying_count()) == (5, 55)
  flock.flush()
  expect (flock.perched_count(), flock.flying_count()) == (0, 60)
}

test "on every possible ledge, a bump is like cutting out the nearest dot and writing her in" {
  for pattern in 0..127 {
    row = List.filled_by(7, i => if (pattern >> i) & 1 == 1 { "{i + 1}" } else { "." })
    for step in 0..7 {
      dots = List.filled_by(7, i => i).filter(i => row[i] == ".")
      var expected = copy row
      _ = expected.remove(dots.min_by(i => (i - step).abs()) else panic("the ledge is full"))
      expected.insert(step, "0")
      expect barged(row.join(""), step) == expected.join("")
    }
  }
}
