// The terms in which the claims count what an arrival sets off, stops and leaves behind.
part of room

spec fn launches(incidents: [Incident]) -> Int {
  incidents.count(incident => incident is :launched(_, _))
}

spec fn launches_after(now: Tick, incidents: [Incident]) -> Bool {
  every incident in incidents {
    if incident is :launched(_, flight) { flight.due > now }
  }
}

pub spec fn launches_of(flight: Flight, incidents: [Incident]) -> Int {
  incidents.count(incident => incident is :launched(_, next) and next == flight)
}

spec fn launches_soundly(incidents: [Incident]) -> Bool {
  every incident in incidents {
    if incident is :launched(_, flight) {
      flight.is_sound() and flight.cargo is :thrown(_) | :trolley
    }
  }
}

// Whatever is set off uses up a reflex that points the same way.
spec fn spends_reflexes(before: [Reflex], incidents: [Incident], after: [Reflex]) -> Bool {
  every flight: Flight {
    launches_of(flight, incidents) + after.count_of(flight.needed_reflex())
      <= before.count_of(flight.needed_reflex())
  }
}

pub spec fn are_sound(flights: [Flight]) -> Bool {
  every flight in flights { flight.is_sound() }
}

// The incidents that leave a thing out of play, on something solid or with the dog. Nothing can
// rest in midair, so a collision there isn't one.
pub spec fn landings(prop: Prop, cargo: Cargo, incidents: [Incident]) -> Int {
  incidents.count(incident => match incident {
    :stolen(mouthful) => mouthful == prop
    :struck | :fizzled | :missed | :lodged | :sunk | :gong_rung | :left_to_dog =>
      cargo == :thrown(prop)
    :cake_lit | :cake_decorated | :cake_squashed => cargo == :thrown(prop)
    else => false
  })
}

spec fn throws(prop: Prop, incidents: [Incident]) -> Int {
  incidents.count(incident => incident is :launched(_, flight) and flight.cargo == :thrown(prop))
}

// How many people have this thing, in their hands or safely put by.
pub spec fn Room.owners(self, prop: Prop) -> Int {
  @hands.count(hand => hand.1 == prop) + @put_by.count(place => place.1 == prop)
}

pub spec fn Room.is_holding(self, person: Figure, prop: Prop) -> Bool { @hands.has((person, prop)) }

// Edwin is holding whatever he's still offering, unless these incidents have put a stop to it.
pub spec fn Room.backs_offers(self, flights: [Flight], incidents: [Incident]) -> Bool {
  every flight in flights {
    if flight.cargo is :offered(token) {
      @is_holding(:edwin, token) or incidents.has(:intercepted(flight))
    }
  }
}

spec fn has_one_offer_at_most(flights: [Flight]) -> Bool {
  every one in flights {
    every other in flights {
      if one.cargo is :offered(_) and other.cargo is :offered(_) { one == other }
    }
  }
}

spec fn keeps_offers(before: Room, pending: [Flight], incidents: [Incident], after: Room) -> Bool {
  if has_one_offer_at_most(pending) and before.backs_offers(pending, []) {
    after.backs_offers(pending, incidents)
  } else {
    true
  }
}

// What any arrival at `struck` may set off and cut short.
spec fn is_orderly(
  before: Room,
  struck: Figure,
  now: Tick,
  pending: [Flight],
  incidents: [Incident],
  after: Room,
) -> Bool {
  launches(incidents) + after.reflexes.size <= before.reflexes.size
    and launches_after(now, incidents)
    and launches_soundly(incidents)
    and spends_reflexes(before.reflexes, incidents, after.reflexes)
    and intercepts_fairly(struck, pending, incidents)
    and keeps_offers(before, pending, incidents, after)
}

// Only a flight that's under way and within reach is intercepted, and just once.
spec fn intercepts_fairly(struck: Figure, pending: [Flight], incidents: [Incident]) -> Bool {
  every stopped: Flight {
    incidents.count_of(:intercepted(stopped))
      <= if pending.has(stopped) and stopped.can_be_stopped_at(struck) { 1 } else { 0 }
  }
}

// A fright takes things from people's hands into the air, and moves them no other way.
spec fn only_throws(before: Room, incidents: [Incident], after: Room) -> Bool {
  every prop: Prop {
    before.owners(prop) == after.owners(prop) + throws(prop, incidents)
      and stops(prop, incidents) == 0
      and every cargo: Cargo { landings(prop, cargo, incidents) == 0 }
  }
}

// How many flights of this thing were cut short.
pub spec fn stops(prop: Prop, incidents: [Incident]) -> Int {
  incidents.count(incident => incident is :intercepted(flight) and flight.cargo == :thrown(prop))
}

// What people had, what arrived and what was stopped is now owned, in the air again or landed.
spec fn conserves(before: Room, cargo: Cargo, incidents: [Incident], after: Room) -> Bool {
  every prop: Prop {
    before.owners(prop) + (if cargo == :thrown(prop) { 1 } else { 0 }) + stops(prop, incidents)
      == after.owners(prop) + throws(prop, incidents) + landings(prop, cargo, incidents)
  }
}

spec fn interceptions(incidents: [Incident]) -> [Flight] {
  claim every flight: Flight {
    result.count_of(flight) == incidents.count_of(:intercepted(flight))
  }

  claim every prop: Prop { in_flight(prop, result) == stops(prop, incidents) }

  last = incidents.last() else return []
  earlier = interceptions(incidents[..incidents.size - 1])
  if last is :intercepted(flight) { earlier + [flight] } else { earlier }
}

// Dropping the intercepted flights takes just their things out of the air.
pub proof fn stops_add_up(before: [Flight], incidents: [Incident], after: [Flight]) {
  require every flight: Flight {
    after.count_of(flight) + incidents.count_of(:intercepted(flight)) == before.count_of(flight)
  }

  claim every prop: Prop {
    in_flight(prop, after) + stops(prop, incidents) == in_flight(prop, before)
  }

  prove is_permutation(after + interceptions(incidents), before)
}

// Someone who holds one thing at most lets go of just that.
proof fn lets_go_of_one(hands: [(Figure, Prop)], person: Figure, prop: Prop) {
  require hands.count(hand => hand.0 == person) <= 1
  claim hands.filter(hand => hand.0 != person).count(hand => hand.1 == prop)
    == hands.count(hand => hand.1 == prop) - if hands.has((person, prop)) { 1 } else { 0 }

  if not hands.is_empty() { lets_go_of_one(hands[..hands.size - 1], person, prop) }
}
