// The shortest way from the room as it stands to an ending. It has to be searched for, since
// counting the differences between two rooms may assume a fourth adjustment on the way.
import ./arrangement { Adjustment, Arrangement, Nudge }
import ./cast { Figure, Prop }
import ./evening { play }
import ./verdict { Ending, ending }

// What one command can do.
pub type Step = adjust(Adjustment) | reset

pub data Route { first: Step, length: Int }

// `reset` has to come last, since the search prefers the route whose first step is earliest here.
pub fn every_step() -> List<Step> {
  var adjustments = List<Adjustment>()
  for figure in Figure.all {
    for target in figure.aims() { adjustments.push(:turn(figure, target)) }
    for nudge in Nudge.all { adjustments.push(:nudge(figure, nudge)) }
  }

  for at, one in Prop.all {
    for other in Prop.all[at + 1..] { adjustments.push(:swap(one, other)) }
  }

  adjustments.filter(each => each.refusal() is none).map(each => Step.adjust(each)) + [:reset]
}

// The room after this step, or none if the step is refused or changes nothing.
pub fn Step.taken_from(self, room: Arrangement) -> Arrangement? {
  next = match self {
    :reset => Arrangement.as_found()

    // It takes two nudges to get from back to forward.
    :adjust(:nudge(figure, nudge)) if (nudge == :untouched) == (room.nudge(figure) == :untouched) =>
      return none
    :adjust(adjustment) => room.adjusted(adjustment) catch _ { return none }
  }

  if next == room { none } else { next }
}

// This is none if the room is already set for that ending. The search is breadth first.
pub fn shortest_route(start: Arrangement, wanted: Ending) -> Route? uses nothing {
  if ending(play(start)) == wanted { return none }
  steps = every_step()

  // Each room that's `length` steps away, with the first step toward it.
  var frontier: List<(Arrangement, Step?)> = [(start, none)], length = 0
  var seen = Set.of([start])
  while not frontier.is_empty() {
    var beyond = List<(Arrangement, Step?)>()
    for (room, first_so_far) in frontier {
      for step in steps {
        next = step.taken_from(room) else continue
        if seen.has(next) { continue }
        first = first_so_far else step
        if ending(play(next)) == wanted { return Route { first, length: length + 1 } }
        seen.add(next)
        beyond.push((next, first))
      }
    }

    frontier = beyond
    length += 1
  }

  panic("every ending can be had")
}
