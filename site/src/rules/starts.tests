// The flights that real swoops begin with, for the tests to share.
import ./flight { Controls, Flight }
import ./lick { uneaten }
import ./morning { Morning }

// These are gathered by playing, so that they follow any change to how she sets out.
pub fn real_starts() -> List<Flight> {
  var starts = List<Flight>()
  for seed in 0..12 {
    var morning = Morning(seed, uneaten)
    while not morning.is_over() {
      if not starts.has(morning.swoop.flight()) { starts.push(morning.swoop.flight()) }
      while morning.is_flying() { _ = morning.tick_player(Controls { wings: :diving }) }
      morning.come_round()
    }
  }

  starts
}

test "each of the seven swoops starts from either side, and faster, nearer and wider than the last" {
  starts = real_starts().sorted_by(start => (start.speed, start.position.x))
  expect starts.size == 14
  for pair in starts.chunks(2) { expect pair[0].position.x == -pair[1].position.x }
  for i in 2..starts.size {
    (earlier, later) = (starts[i - 2], starts[i])
    expect later.speed > earlier.speed and later.distance() < earlier.distance()
    expect later.position.x.abs() > earlier.position.x.abs()
  }
}
