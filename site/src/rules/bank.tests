test "a bird who touches a foothold grabs that one" {
  expect footholds.size == 56
  for foothold in footholds { expect foothold_near(foothold.position()) == foothold }
}

test "she can stretch a little, but not across the bare clay between ledges" {
  expect foothold_near(Vector { x: -4.2, y: 7.1 }) == Foothold { ledge: 0, step: 1 }
  expect foothold_near(Vector { x: -4.2, y: 7.35 }) is none
  expect foothold_near(Vector { x: 20.0, y: 6.5 }) is none
}

test "she reaches 0.7 m above, below or past the end of a ledge, and no further" {
  for foothold in footholds {
    var ways: List<Vector> = [Vector { y: 1.0 }, Vector { y: -1.0 }]
    if foothold.step == 0 { ways.push(Vector { x: -1.0 }) }
    if foothold.step == 6 { ways.push(Vector { x: 1.0 }) }
    for way in ways {
      expect foothold_near(foothold.position() + way * 0.699) == foothold
      expect foothold_near(foothold.position() + way * 0.701) is none
    }
  }
}

// Birds on different footholds would still sit on each other, if two footholds were in one place.
test "no two footholds are closer than a step, which is 0.75 m to the right" {
  for i, foothold in footholds {
    expect footholds[..i].all(other => (other.position() - foothold.position()).length() > 0.749)
    next = foothold.along(1) else continue
    expect (next.position() - foothold.position() - Vector { x: 0.75 }).length() < 1e-9
  }
}
