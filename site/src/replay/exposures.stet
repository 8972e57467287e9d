// Turns a morning into a run of snapshots, as a camera with a ticking shutter would.
import ../rules/flight { Flight }
import ../rules/morning { Visit }

// The shutter keeps her time and not the player's, so slow motion adds no extra shapes.
const shutter_seconds = 0.2

// `swoop` counts from 1.
pub data Exposure { swoop: Int, flight: Flight, is_last: Bool = false }

pub fn exposures_of(visits: [Visit]) -> List<Exposure> {
  var exposures = List<Exposure>()
  for index, visit in visits { exposures.append(expose(index + 1, visit.path)) }
  exposures
}

fn expose(swoop: Int, path: [Flight]) -> List<Exposure> {
  var exposures = List<Exposure>(), wait = 0.0
  for tick in 1..path.size {
    flight = path[tick - 1]
    if wait <= 0.0 {
      exposures.push(Exposure { swoop, flight })
      wait += shutter_seconds
    }

    wait -= (path[tick].position - flight.position).length() / flight.speed
  }

  if path.last() is some(flight) { exposures.push(Exposure { swoop, flight, is_last: true }) }
  exposures
}
