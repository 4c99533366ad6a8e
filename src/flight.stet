// Where things are heading. What the waiter is told and what then happens both start from here.
import ./arrangement { Arrangement, Nudge }
import ./cast { Figure, Prop, Tick }

// The Colonel, the dog and the trolley travel in person.
pub type Cargo = thrown(Prop) | offered(Prop) | colonel | dog | trolley

pub data Flight { source: Figure, cargo: Cargo, target: Figure, due: Tick }

// Where a figure will send something if it's disturbed. Each reflex works only once.
pub data Reflex { figure: Figure, target: Figure }

// Only Edwin offers anything, and those who travel in person set off from where they are.
pub spec fn Flight.is_sound(self) -> Bool {
  match @cargo {
    :thrown(_) => true
    :offered(_) => @source == :edwin
    :colonel => @source == :colonel
    :dog => @source == :dog
    :trolley => @source == :trolley
  }
}

// The reflex that it would take to set this off.
pub spec fn Flight.needed_reflex(self) -> Reflex { Reflex { figure: @source, target: @target } }

// Whether something that arrives at `struck` could cut this flight short. Of the things that are
// thrown, only the one that's passing through midair can be hit.
pub spec fn Flight.can_be_stopped_at(self, struck: Figure) -> Bool {
  match @cargo {
    :thrown(_) => @source == :midair and struck == :midair
    :offered(_) => struck is :edwin | :gong
    :colonel => struck == :colonel
    :dog => struck == :dog
    :trolley => false
  }
}

pub table Cargo.travel_time(self) -> Tick {
  :trolley => 30
  else     => 20
}

fn nudged_due(due: Tick, nudge: Nudge) -> Tick {
  match nudge {
    :forward => due / 2
    :untouched => due
    :back => due + due / 2
  }
}

fn cargo_of(arrangement: Arrangement, figure: Figure) -> Cargo? {
  match figure {
    :colonel => :colonel
    :dog => :dog
    :trolley => :trolley
    :edwin => :offered(try arrangement.load(figure))
    else => :thrown(try arrangement.load(figure))
  }
}

// The journey that a figure or its load has already begun, or none if it's still.
pub fn heading(arrangement: Arrangement, figure: Figure) -> Flight? {
  // Five things are found moving, a forward nudge sets off any other, and each goes the way it
  // faces.
  claim (result is not none) == match figure {
    :midair | :bottle | :edwin | :colonel | :dog => true
    :tank | :gong => false
    else => arrangement.nudge(figure) == :forward
  }

  claim if result is some(flight) { arrangement.aim(figure) == flight.target }

  claim if result is some(flight) {
    flight.source == figure
      and flight.is_sound()
      and reflex(arrangement, figure) != flight.needed_reflex()
  }

  claim every prop: Prop {
    if result is some(flight)
        and (flight.cargo == :thrown(prop) or flight.cargo == :offered(prop)) {
      arrangement.holder(prop) == figure
    }
  }

  target = try arrangement.aim(figure)
  cargo = try cargo_of(arrangement, figure)
  nudge = arrangement.nudge(figure)
  due = match figure.found_due() {
    some(found) => nudged_due(found, nudge)
    none if nudge == :forward => cargo.travel_time()
    none => return none
  }

  Flight { source: figure, cargo, target, due }
}

pub fn reflex(arrangement: Arrangement, figure: Figure) -> Reflex? {
  target: Figure = match figure {
    :midair => :head_waiter  // He's standing underneath.
    :edwin => :tank          // It's behind him, and he throws things over his shoulder.
    _ if heading(arrangement, figure) is not none => return none
    else => try arrangement.aim(figure)
  }

  Reflex { figure, target }
}

pub spec fn starts_in_the_air(arrangement: Arrangement, prop: Prop) -> Bool {
  heading(arrangement, arrangement.holder(prop))?.cargo == :thrown(prop)
}

pub spec fn in_flight(prop: Prop, flights: [Flight]) -> Int {
  flights.count(flight => flight.cargo == :thrown(prop))
}

// Everything that's moving when time resumes.
pub fn headings(arrangement: Arrangement) -> List<Flight> {
  claim every flight in result { heading(arrangement, flight.source) == flight }
  claim every flight: Flight {
    result.count_of(flight) == if heading(arrangement, flight.source) == flight { 1 } else { 0 }
  }

  claim every prop: Prop {
    in_flight(prop, result) == if starts_in_the_air(arrangement, prop) { 1 } else { 0 }
  }

  var flights = List<Flight>()
  for at, figure in Figure.all {
    invariant every prop: Prop {
      in_flight(prop, flights)
        == if Int(arrangement.holder(prop)) < at and starts_in_the_air(arrangement, prop) {
          1
        } else {
          0
        }
    }

    invariant every flight: Flight {
      flights.count_of(flight)
        == if Int(flight.source) < at and heading(arrangement, flight.source) == flight {
          1
        } else {
          0
        }
    }

    if heading(arrangement, figure) is some(flight) { flights.push(flight) }
  }

  flights
}

pub fn reflexes(arrangement: Arrangement) -> List<Reflex> {
  claim every each: Reflex {
    result.count_of(each) == if reflex(arrangement, each.figure) == each { 1 } else { 0 }
  }

  var found = List<Reflex>()
  for at, figure in Figure.all {
    invariant every each: Reflex {
      found.count_of(each)
        == if Int(each.figure) < at and reflex(arrangement, each.figure) == each { 1 } else { 0 }
    }

    if reflex(arrangement, figure) is some(each) { found.push(each) }
  }

  found
}
