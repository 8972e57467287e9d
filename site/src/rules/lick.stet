// The clay in the bank: which kind each foothold has, and how much of it is left.
import random
import ./bank { Clay, Foothold, ledge_count, ledge_length }

must only panic explicitly

pub const most_bites = 12
pub const bites_a_night = 4

pub type Bites = Int where 0 <= it <= most_bites

// A ledge's seam is its step of white clay. There's always room for ochre on both sides.
pub type Seam = Int where 1 <= it < ledge_length - 1

// The bites that remain at a seam, and on the steps to its left and its right.
pub data Vein { seam: Seam, left: Bites, middle: Bites, right: Bites }

// Each ledge has one vein.
pub data Lick { veins: List<Vein> } where veins.size == ledge_count

// Her bites of a foothold's own `clay`, and those of red earth once that has run out.
pub data Meal { clay: Clay = :red, clay_bites: Bites = 0, earth_bites: Bites = 0 }

pub fn Meal.grams(self) -> Int {
  spec weight = match @clay {
    :white => 4
    :ochre => 2
    :red => 1
  }

  claim result == @clay_bites * weight + @earth_bites

  @clay_bites * @clay.grams_a_bite + @earth_bites * Clay.red.grams_a_bite
}

pub fn draw_seams(seed: Int) -> [Seam; ledge_count] {
  var rng = random.new(seed), seams: [Seam; ledge_count] = [1; ledge_count]
  for edit seam in seams { seam = rng.between(1, ledge_length - 2) }
  seams
}

pub fn Lick.new(seams: [Seam]) -> Lick {
  require seams.size == ledge_count
  claim every at: Foothold {
    (result.own_clay(at) == :white) == (at.step == seams[at.ledge])
      and (result.own_clay(at) == :ochre) == ((at.step - seams[at.ledge]).abs() == 1)
  }

  claim every at: Foothold { result.own_clay(at) == :red or result.bites_left(at) == 12 }

  Lick {
    veins: seams.map(seam => Vein {
      seam,
      left: most_bites,
      middle: most_bites,
      right: most_bites,
    }),
  }
}

// The clay that a foothold starts with, and regains overnight.
pub fn Lick.own_clay(self, at: Foothold) -> Clay {
  match (at.step - @veins[at.ledge].seam).abs() {
    0 => :white
    1 => :ochre
    else => :red
  }
}

// The ledge's white step, if this foothold is on either side of it.
pub fn Lick.white_beside(self, at: Foothold) -> Foothold? {
  if @own_clay(at) == :ochre { Foothold { ..at, step: @veins[at.ledge].seam } } else { none }
}

// Only white and ochre clay are counted, since red earth never runs out.
pub fn Lick.bites_left(self, at: Foothold) -> Bites {
  vein = @veins[at.ledge]
  match at.step - vein.seam {
    -1 => vein.left
    0 => vein.middle
    1 => vein.right
    else => 0
  }
}

// What a foothold counts as, for her and for the neighbors.
pub fn Lick.clay(self, at: Foothold) -> Clay {
  if @bites_left(at) == 0 { :red } else { @own_clay(at) }
}

// What that many bites would be made of.
pub fn Lick.meal(self, at: Foothold, bites: Bites) -> Meal {
  claim result.clay_bites + result.earth_bites == bites
  claim result.clay_bites <= @bites_left(at)
  claim result.earth_bites == 0 or result.clay_bites == @bites_left(at)
  claim result.clay == (if @bites_left(at) > 0 { @own_clay(at) } else { Clay.red })

  clay_bites: Bites = min(bites, @bites_left(at))
  Meal { clay: @clay(at), clay_bites, earth_bites: bites - clay_bites }
}

pub fn Lick.eat(edit self, at: Foothold, bites: Bites) -> Meal {
  claim result == old @meal(at, bites)
  claim every other: Foothold {
    @own_clay(other) == old @own_clay(other)
      and @bites_left(other)
        == old @bites_left(other) - (if other == at { result.clay_bites } else { 0 })
  }

  meal = @meal(at, bites)
  edit vein = @veins[at.ledge]
  match at.step - vein.seam {
    -1 => vein.left -= meal.clay_bites
    0 => vein.middle -= meal.clay_bites
    1 => vein.right -= meal.clay_bites
    else => {}
  }

  meal
}

pub fn Lick.after_a_night(self) -> Lick {
  claim every at: Foothold { result.own_clay(at) == @own_clay(at) }
  claim every at: Foothold {
    @own_clay(at) == :red or result.bites_left(at) == min(@bites_left(at) + 4, 12)
  }

  Lick {
    veins: @veins.map(vein => Vein {
      seam: vein.seam,
      left: regained(vein.left),
      middle: regained(vein.middle),
      right: regained(vein.right),
    }),
  }
}

fn regained(bites: Bites) -> Bites { min(bites + bites_a_night, most_bites) }
