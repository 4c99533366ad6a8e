// Lets time run: takes whatever arrives next, until nothing is moving.
import ./arrangement { Arrangement }
import ./cast { Figure }
import ./flight { Flight, heading }
import ./room { Incident, Room }

// One arrival and its consequences.
pub data Beat { flight: Flight, incidents: List<Incident> }

pub data Evening { beats: List<Beat>, aftermath: Room }

// The flight arrives as described, or something that arrives no later intercepts it.
spec fn is_settled(flight: Flight, beats: [Beat]) -> Bool {
  any beat in beats {
    beat.flight == flight
      or (beat.incidents.has(:intercepted(flight)) and beat.flight.due <= flight.due)
  }
}

pub fn play(arrangement: Arrangement) -> Evening uses nothing {
  claim every figure: Figure {
    if heading(arrangement, figure) is some(flight) { is_settled(flight, result.beats) }
  }

  var room = Room(arrangement), beats = List<Beat>()
  var pending = Figure.all.filter_map(figure => heading(arrangement, figure))
  while pending.find_min_by(flight => flight.due) is some(next) {
    invariant every figure: Figure {
      if heading(arrangement, figure) is some(flight) {
        pending.has(flight) or is_settled(flight, beats)
      }
    }

    flight = pending.remove(next)
    incidents = room.arrive(flight, pending)
    pending.retain(other => not incidents.has(:intercepted(other)))
    pending += incidents.filter_map(incident => incident.launch())
    beats.push(Beat { flight, incidents })
  }

  Evening { beats, aftermath: room }
}
