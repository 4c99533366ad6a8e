// Lets time run: takes whatever arrives next, until nothing is moving.
import ./arrangement { Arrangement }
import ./cast { Figure }
import ./flight { Flight, heading }
import ./room { Incident, Room, launched_flights }

// One arrival and its consequences.
pub data Beat { flight: Flight, incidents: List<Incident> }

pub data Evening { beats: List<Beat>, aftermath: Room }

// The flight arrives as described, or something that arrives no later intercepts it.
spec fn is_settled(flight: Flight, beats: [Beat]) -> Bool {
  any beat in beats {
    beat.flight == flight
      or (beat.incidents.has(:intercepted(flight)) and beat.flight.due <= flight.due)
  }
}

spec fn is_in_order(beats: [Beat]) -> Bool {
  every at in 1..beats.size { beats[at - 1].flight.due <= beats[at].flight.due }
}

pub fn play(arrangement: Arrangement) -> Evening uses nothing {
  claim every figure: Figure {
    if heading(arrangement, figure) is some(flight) { is_settled(flight, result.beats) }
  }

  claim is_in_order(result.beats)
  claim terminates

  var room = Room(arrangement), beats = List<Beat>()
  var pending = Figure.all.filter_map(figure => heading(arrangement, figure))
  while pending.find_min_by(flight => flight.due) is some(next) {
    invariant every figure: Figure {
      if heading(arrangement, figure) is some(flight) {
        pending.has(flight) or is_settled(flight, beats)
      }
    }

    invariant if beats.last() is some(last) {
      every later in pending { last.flight.due <= later.due }
    }

    // Each new flight uses up a reflex, so no chain of accidents goes on forever.
    decreases pending.size + room.reflexes.size

    flight = pending.remove(next)
    incidents = room.arrive(flight, pending)
    pending.retain(other => not incidents.has(:intercepted(other)))
    pending += launched_flights(incidents)
    beats.push(Beat { flight, incidents })
  }

  Evening { beats, aftermath: room }
}
