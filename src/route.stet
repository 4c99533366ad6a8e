// The shortest way from the room as it stands to an ending. It has to be searched for, since
// counting the differences between two rooms may assume a fourth adjustment on the way.
// Throughout, `reset_to` is the room that `reset` goes back to.
part proofs/searching

import ./arrangement { Adjustment, Arrangement, Nudge, looks_are_all }
import ./cast { Figure, Prop }
import ./evening { play }
import ./verdict { Ending, ending }

// One move of a route. `undo` and `recall` change the room too, but they aren't steps.
pub type Step = adjust(Adjustment) | reset

pub data Route { first: Step, length: Int }

// A room that the search has reached, and the first step toward it, unless it's the start.
data Trail { room: Arrangement, first: Step? }

// The game would accept this step in one room, and it would make the other.
pub spec fn Step.leads(
  self,
  before: Arrangement,
  reset_to: Arrangement,
  after: Arrangement,
) -> Bool {
  match self {
    :reset => after == reset_to
    :adjust(adjustment) => adjustment.is_possible()
      and adjustment.leads(before, after)
      and after.cost() <= 3
      and match adjustment {
        :nudge(figure, nudge) => (Int(nudge) - Int(before.nudge(figure))).abs() == 1
        else => true
      }
  }
}

pub spec fn is_one_step(before: Arrangement, reset_to: Arrangement, after: Arrangement) -> Bool {
  any step: Step { step.leads(before, reset_to, after) }
}

// This is never none. It's optional so that a proof needn't show that every evening can be played.
fn outcome(room: Arrangement) -> Ending? { ending(play(room)) }

// Some way to the ending takes this many steps or fewer.
spec fn is_within(room: Arrangement, reset_to: Arrangement, wanted: Ending, steps: Int) -> Bool {
  decreases steps

  if steps < 0 { return false }
  outcome(room) == wanted
    or (steps > 0 and any next: Arrangement {
      is_one_step(room, reset_to, next) and is_within(next, reset_to, wanted, steps - 1)
    })
}

// The game would accept this step, and the ending is then within so many more.
spec fn Step.begins_a_way(
  self,
  start: Arrangement,
  reset_to: Arrangement,
  wanted: Ending,
  more: Int,
) -> Bool {
  any next: Arrangement {
    @leads(start, reset_to, next) and is_within(next, reset_to, wanted, more)
  }
}

// `reset` has to come last, since the search prefers the route whose first step is earliest here.
pub fn every_step() -> List<Step> {
  claim has_every_step(result)

  var steps = List<Step>()
  for at, figure in Figure.all {
    invariant every each: Adjustment {
      if each is :turn(done, _) | :nudge(done, _) and Int(done) < at and is_listed(each) {
        steps.has(:adjust(each))
      }
    }

    steps += figure.aims().map(aim => Step.adjust(:turn(figure, aim)))
    steps += Nudge.all.map(nudge => Step.adjust(:nudge(figure, nudge)))
  }

  for at, one in Prop.all {
    invariant every each: Adjustment {
      if is_listed(each) and not (each is :swap(later, _) and Int(later) >= at) {
        steps.has(:adjust(each))
      }
    }

    steps += Prop.all[at + 1..].map(other => Step.adjust(:swap(one, other)))
  }

  steps + [:reset]
}

// The room after this step, or none if the step is refused or changes nothing.
pub fn Step.taken_from(self, room: Arrangement, reset_to: Arrangement) -> Arrangement? {
  claim if result is some(next) { @leads(room, reset_to, next) }
  claim every next: Arrangement {
    if @leads(room, reset_to, next) and next != room { result == next }
  }

  next = match self {
    :reset => reset_to

    // It takes two nudges to get from back to forward.
    :adjust(:nudge(figure, nudge)) if (nudge == :untouched) == (room.nudge(figure) == :untouched) =>
      return none
    :adjust(adjustment) => room.adjusted(adjustment) catch _ { return none }
  }

  if next == room { none } else { next }
}

// This is none if the room is already set for that ending. The search is breadth first.
pub fn shortest_route(start: Arrangement, reset_to: Arrangement, wanted: Ending) -> Route?
    uses nothing {
  claim (result is none) == (outcome(start) == wanted)

  // There's no shorter way.
  claim if result is some(route) {
    route.length >= 1 and every steps: Int {
      if is_within(start, reset_to, wanted, steps) { steps >= route.length }
    }
  }

  // The first step is accepted, and the rest of the way is one step shorter.
  claim if result is some(route) {
    route.first.begins_a_way(start, reset_to, wanted, route.length - 1)
  }

  if outcome(start) == wanted { return none }
  steps = every_step()

  // The frontier has the rooms that are just `length` steps away.
  var frontier: List<Trail> = [Trail { room: start, first: none }], length = 0
  var seen = Set.of([start])
  while not frontier.is_empty() {
    invariant length >= 0
      and misses(seen, wanted)
      and bars_the_way(start, reset_to, wanted, seen, length)
    invariant every trail in frontier { trail.is_sound(start, reset_to, wanted, length) }

    spec nearer = seen
    var beyond = List<Trail>()
    for at, trail in frontier {
      invariant misses(seen, wanted) and every room in nearer { seen.has(room) }
      invariant every room in seen { nearer.has(room) or ends_in(beyond, room) }
      invariant every room in nearer {
        ends_in(frontier[at..], room) or surrounds(seen, room, reset_to)
      }

      spec so_far = seen
      for tried, step in steps {
        invariant misses(seen, wanted) and every room in so_far { seen.has(room) }
        invariant every done in steps[..tried] { covers(seen, trail.room, reset_to, done) }

        next = step.taken_from(trail.room, reset_to) else continue
        if seen.has(next) { continue }
        first = trail.first else step
        proof one_step_on(start, reset_to, wanted, trail, length, step, next)
        if outcome(next) == wanted { return Route { first, length: length + 1 } }
        seen.add(next)
        beyond.push(Trail { room: next, first })
      }

      proof every_step_surrounds(seen, trail.room, reset_to, steps)
    }

    proof one_step_out(start, reset_to, wanted, nearer, seen, length)
    frontier = beyond
    length += 1
  }

  panic("every ending can be had")
}

// Each step that's advised brings the ending just one step nearer, so the count comes true.
pub proof fn advice_counts_down(
  room: Arrangement,
  reset_to: Arrangement,
  wanted: Ending,
  next: Arrangement,
) {
  claim if shortest_route(room, reset_to, wanted) returns some(route)
      and route.first.leads(room, reset_to, next) {
    if shortest_route(next, reset_to, wanted) returns rest {
      (rest?.length else 0) == route.length - 1
    }
  }

  prove every step: Step {
    every other: Arrangement {
      if step.leads(room, reset_to, next) and step.leads(room, reset_to, other) { other == next }
    }
  } by {
    has_one_result(room, reset_to, step, next)
  }

  prove every steps: Int {
    if steps >= 0
        and is_one_step(room, reset_to, next)
        and is_within(next, reset_to, wanted, steps) {
      is_within(room, reset_to, wanted, steps + 1)
    }
  }

  if shortest_route(next, reset_to, wanted) returns some(rest) {
    prove is_within(next, reset_to, wanted, rest.length)
  }
}
