// Lets time run: takes whatever arrives next, until nothing is moving.
part proofs/pending

import ./arrangement { Arrangement }
import ./cast { Figure, Prop }
import ./flight { Flight, heading, headings, in_flight, reflex }
import ./room {
  Incident, Room, are_sound, landings, launched_flights, launches_of, stops, stops_add_up,
}

// One arrival and its consequences.
pub data Beat { flight: Flight, incidents: List<Incident> }

pub data Evening { beats: List<Beat>, aftermath: Room }

spec fn times_launched(flight: Flight, beats: [Beat]) -> Int {
  beats.sum(beat => launches_of(flight, beat.incidents))
}

// A flight begins by being under way when time resumes, or by being set off later.
spec fn times_begun(flight: Flight, arrangement: Arrangement, beats: [Beat]) -> Int {
  times_launched(flight, beats) + if heading(arrangement, flight.source) == flight { 1 } else { 0 }
}

// A flight ends by arriving, or by being intercepted.
spec fn times_ended(flight: Flight, beats: [Beat]) -> Int {
  beats.count(beat => beat.flight == flight)
    + beats.sum(beat => beat.incidents.count_of(:intercepted(flight)))
}

spec fn times_landed(prop: Prop, beats: [Beat]) -> Int {
  beats.sum(beat => landings(prop, beat.flight.cargo, beat.incidents))
}

spec fn has_cause(beat: Beat) -> Bool {
  every stopped: Flight {
    if beat.incidents.has(:intercepted(stopped)) {
      stopped.can_be_stopped_at(beat.flight.target) and beat.flight.due <= stopped.due
    }
  }
}

// The flight arrives as described, or something that arrives no later intercepts it.
spec fn is_settled(flight: Flight, beats: [Beat]) -> Bool {
  any beat in beats {
    beat.flight == flight
      or (beat.incidents.has(:intercepted(flight)) and beat.flight.due <= flight.due)
  }
}

spec fn is_in_order(beats: [Beat]) -> Bool {
  every at in 1..beats.size { beats[at - 1].flight.due <= beats[at].flight.due }
}

pub fn play(arrangement: Arrangement) -> Evening uses nothing {
  claim every figure: Figure {
    if heading(arrangement, figure) is some(flight) { is_settled(flight, result.beats) }
  }

  // Whatever sets off either arrives or is intercepted, just once, and nothing else does.
  claim every flight: Flight {
    times_ended(flight, result.beats) == times_begun(flight, arrangement, result.beats) <= 1
  }

  // Only something that could stop a flight intercepts it, and only before it has arrived.
  claim every beat in result.beats { has_cause(beat) }

  // What's set off goes where the waiter was told that it would.
  claim every flight: Flight {
    times_launched(flight, result.beats) == 0
      or reflex(arrangement, flight.source) == flight.needed_reflex()
  }

  // Each thing ends in just one place: with one person, or where one incident left it.
  claim every prop: Prop {
    result.aftermath.owners(prop) + times_landed(prop, result.beats) == 1
  }

  claim is_in_order(result.beats)
  claim terminates

  var room = Room(arrangement), beats = List<Beat>()
  var pending = headings(arrangement)
  while pending.find_min_by(flight => flight.due) is some(next) {
    invariant every figure: Figure {
      if heading(arrangement, figure) is some(flight) {
        pending.has(flight) or is_settled(flight, beats)
      }
    }

    // After each arrival too, each thing is in just one place, which may be the air.
    invariant every prop: Prop {
      in_flight(prop, pending) + room.owners(prop) + times_landed(prop, beats) == 1
    }

    invariant room.backs_offers(pending, [])
    invariant every flight in pending {
      if flight.cargo is :offered(_) { heading(arrangement, :edwin) == flight }
    }

    invariant are_sound(pending)
    invariant every beat in beats { has_cause(beat) }
    invariant every flight: Flight {
      pending.count_of(flight) + times_ended(flight, beats)
        == times_begun(flight, arrangement, beats)
    }

    invariant every flight: Flight {
      times_launched(flight, beats) + room.reflexes.count_of(flight.needed_reflex())
        <= if reflex(arrangement, flight.source) == flight.needed_reflex() { 1 } else { 0 }
    }

    invariant if beats.last() is some(last) {
      every later in pending { last.flight.due <= later.due }
    }

    // Each new flight uses up a reflex, so no chain of accidents goes on forever.
    decreases pending.size + room.reflexes.size

    prove every each: Flight { times_begun(each, arrangement, beats) <= 1 }
    prove if pending[next].cargo is :offered(token) { room.is_holding(:edwin, token) }
    proof taking_one(pending, next)
    flight = pending.remove(next)
    incidents = room.arrive(flight, pending)
    prove every each: Flight {
      incidents.count_of(:intercepted(each)) <= pending.count_of(each)
    }

    prove has_cause(Beat { flight, incidents })
    spec others = pending
    pending.retain(other => not incidents.has(:intercepted(other)))
    proof dropping_the_intercepted(others, incidents, pending)
    prove room.backs_offers(pending, [])
    pending += launched_flights(incidents)
    beats.push(Beat { flight, incidents })
  }

  Evening { beats, aftermath: room }
}
