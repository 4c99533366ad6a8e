// Where things are heading. What the waiter is told and what then happens both start from here.
import ./arrangement { Arrangement, Nudge }
import ./cast { Figure, Prop, Tick }

// The Colonel, the dog and the trolley travel in person.
pub type Cargo = thrown(Prop) | offered(Prop) | colonel | dog | trolley

pub data Flight { source: Figure, cargo: Cargo, target: Figure, due: Tick }

// Where a figure will send something if it's disturbed. Each reflex works only once.
pub data Reflex { figure: Figure, target: Figure }

pub table Cargo.travel_time(self) -> Tick {
  :trolley => 30
  else     => 20
}

fn nudged_due(due: Tick, nudge: Nudge) -> Tick {
  match nudge {
    :forward => due / 2
    :untouched => due
    :back => due + due / 2
  }
}

fn cargo_of(arrangement: Arrangement, figure: Figure) -> Cargo? {
  match figure {
    :colonel => :colonel
    :dog => :dog
    :trolley => :trolley
    :edwin => :offered(try arrangement.load(figure))
    else => :thrown(try arrangement.load(figure))
  }
}

// The journey that a figure or its load has already begun, or none if it's still.
pub fn heading(arrangement: Arrangement, figure: Figure) -> Flight? {
  target = try arrangement.aim(figure)
  cargo = try cargo_of(arrangement, figure)
  nudge = arrangement.nudge(figure)
  due = match figure.found_due() {
    some(found) => nudged_due(found, nudge)
    none if nudge == :forward => cargo.travel_time()
    none => return none
  }

  Flight { source: figure, cargo, target, due }
}

pub fn reflex(arrangement: Arrangement, figure: Figure) -> Reflex? {
  target: Figure = match figure {
    :midair => :head_waiter  // He's standing underneath.
    :edwin => :tank          // It's behind him, and he throws things over his shoulder.
    _ if heading(arrangement, figure) is not none => return none
    else => try arrangement.aim(figure)
  }

  Reflex { figure, target }
}
