test "a bird who touches a foothold grabs that one" {
  expect footholds.size == 56
  for foothold in footholds { expect foothold_near(foothold.position()) == foothold }
}

test "she can stretch a little, but not across the bare clay between ledges" {
  expect foothold_near(Vector { x: -4.2, y: 7.1 }) == Foothold { ledge: 0, step: 1 }
  expect foothold_near(Vector { x: -4.2, y: 7.35 }) is none
  expect foothold_near(Vector { x: 20.0, y: 6.5 }) is none
}

test "the clay is white at a ledge's seam, and ochre on either side of it" {
  clays = footholds.filter(foothold => foothold.ledge == 0).map(foothold => foothold.clay())
  expect clays == [:red, :ochre, :white, :ochre, :red, :red, :red]
}
