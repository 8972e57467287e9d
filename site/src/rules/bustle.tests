import ../support/setups { uneaten }
import ./bank { Foothold }

test "a bird on ochre clay steps onto the white twice as often as the red, or now and then leaves" {
  var rng = random.new(1), to_white = 0, to_red = 0, left = 0
  for _ in 0..59_000 {
    var flock = Flock()
    flock.settle(1, Foothold { ledge: 0, step: 1 })
    shuffle(edit flock, uneaten, edit rng)
    match flock.perches[1].map(at => uneaten.clay(at)) {
      some(:white) => to_white += 1
      some(:red) => to_red += 1
      some(:ochre) => {}
      none => left += 1
    }
  }

  // She's picked about 1,000 times, which should give 450, 225 and 100.
  expect 370 < to_white < 530 and 165 < to_red < 285 and 60 < left < 140
}

test "a seventh of the footholds are white, but a quarter of the birds come down on them" {
  var rng = random.new(1), on_white = 0
  for _ in 0..1000 {
    var flock = Flock()
    drop_in(edit flock, uneaten, edit rng)
    for _ in 0..180 { flock.fly_in() }
    expect flock.perched_count() == 1
    on_white += flock.perches.count(perch => perch is some(at) and uneaten.clay(at) == :white)
  }

  expect 210 < on_white < 320
}

test "an eaten-out foothold draws the neighbors no more than red earth does" {
  var lick = uneaten
  seams = footholds.filter(at => uneaten.clay(at) == :white)
  for seam in seams { _ = lick.eat(seam, 12) }

  var rng = random.new(1), stepped = 0, flew = 0
  for _ in 0..59_000 {
    var flock = Flock()
    flock.settle(1, Foothold { ledge: 0, step: 1 })
    shuffle(edit flock, lick, edit rng)
    if flock.perches[1] == seams[0] { stepped += 1 }
  }

  for _ in 0..1000 {
    var flock = Flock()
    drop_in(edit flock, lick, edit rng)
    flew += flock.approaches.count(approach => approach is some(way) and seams.has(way.foothold))
  }

  // These should be about 225 and 101, where uneaten clay gets 450 and 267.
  expect 165 < stepped < 285 and 65 < flew < 140
}
