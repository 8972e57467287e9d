// The colors of the macaws. The player is the only scarlet one, so that she's easy to find.
import ../rules/flock { Bird, player }

pub table Species  | body: Str | head: Str | band: Str | quills: Str | tail: Str {
  scarlet          | "#e8281e" | "#f63c26" | "#ffcb1f" | "#1f63d6"   | "#e02820"
  red_and_green    | "#a81626" | "#c01f2c" | "#2f9a58" | "#1f7fb0"   | "#951727"
  blue_and_yellow  | "#1b93c9" | "#f7bd24" | "#1678b8" | "#15519b"   | "#1770b3"
  chestnut_fronted | "#45a63e" | "#62bd4e" | "#2c8a45" | "#1d7f95"   | "#338f58"
}

pub fn species_of(bird: Bird) -> Species {
  if bird == player { return :scarlet }
  match bird % 3 {
    0 => :red_and_green
    1 => :blue_and_yellow
    else => :chestnut_fronted
  }
}
