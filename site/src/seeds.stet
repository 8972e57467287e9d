// All of the game's luck comes from these seeds, so a page test can choose how the neighbors sit.
pub port Seeds {
  draw() -> Int
}

pub data RandomSeeds {}

pub RandomSeeds is Seeds {
  fn draw(self) -> Int { Random.below(1_000_000_000) }
}
