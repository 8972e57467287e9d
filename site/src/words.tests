import ./rules/bank { Foothold }

test "the target says what the clay is, and whether anyone's on it" {
  seam = Foothold { ledge: 0, step: 2 }
  var flock = Flock()
  expect target(seam.position(), flock) == "Free: white clay"
  flock.settle(4, seam)
  expect target(seam.position(), flock) == "Taken: white clay"
  expect target(Vector {}, flock) == "No foothold there"
}
