// Why a breadth-first search finds a shortest route.
part of route

// A swap is listed only one way round, and never of a thing with itself.
spec fn is_listed(adjustment: Adjustment) -> Bool {
  if adjustment is :swap(one, other) { Int(one) < Int(other) } else { adjustment.is_possible() }
}

spec fn has_every_step(steps: [Step]) -> Bool {
  steps.has(:reset) and every each: Adjustment {
    if is_listed(each) { steps.has(:adjust(each)) }
  }
}

spec fn misses(rooms: Set<Arrangement>, wanted: Ending) -> Bool {
  every room in rooms { outcome(room) != wanted }
}

spec fn ends_in(trails: [Trail], room: Arrangement) -> Bool {
  any trail in trails { trail.room == room }
}

spec fn covers(
  rooms: Set<Arrangement>,
  room: Arrangement,
  reset_to: Arrangement,
  step: Step,
) -> Bool {
  every next: Arrangement {
    if step.leads(room, reset_to, next) and next != room { rooms.has(next) }
  }
}

spec fn surrounds(rooms: Set<Arrangement>, room: Arrangement, reset_to: Arrangement) -> Bool {
  every next: Arrangement {
    if is_one_step(room, reset_to, next) and next != room { rooms.has(next) }
  }
}

// Any way from the start to the ending is at least `length` longer than one from among these rooms.
spec fn bars_the_way(
  start: Arrangement,
  reset_to: Arrangement,
  wanted: Ending,
  rooms: Set<Arrangement>,
  length: Int,
) -> Bool {
  every steps: Int {
    if is_within(start, reset_to, wanted, steps) {
      any room in rooms { is_within(room, reset_to, wanted, steps - length) }
    }
  }
}

// The trail's room can be reached in `length` steps, beginning with its first.
spec fn Trail.is_sound(
  self,
  start: Arrangement,
  reset_to: Arrangement,
  wanted: Ending,
  length: Int,
) -> Bool {
  first = @first else return @room == start and length == 0
  every steps: Int {
    if is_within(@room, reset_to, wanted, steps - length) {
      first.begins_a_way(start, reset_to, wanted, steps - 1)
    }
  }
}

proof fn one_step_on(
  start: Arrangement,
  reset_to: Arrangement,
  wanted: Ending,
  trail: Trail,
  length: Int,
  step: Step,
  next: Arrangement,
) {
  require trail.is_sound(start, reset_to, wanted, length) and step.leads(trail.room, reset_to, next)
  claim Trail { room: next, first: trail.first else step }.is_sound(
    start,
    reset_to,
    wanted,
    length + 1,
  )
}

proof fn every_step_surrounds(
  rooms: Set<Arrangement>,
  room: Arrangement,
  reset_to: Arrangement,
  steps: [Step],
) {
  require has_every_step(steps) and every step in steps { covers(rooms, room, reset_to, step) }
  claim surrounds(rooms, room, reset_to)

  prove every step: Step { covers(rooms, room, reset_to, step) } by {
    any_step_is_covered(rooms, room, reset_to, steps, step)
  }
}

proof fn any_step_is_covered(
  rooms: Set<Arrangement>,
  room: Arrangement,
  reset_to: Arrangement,
  steps: [Step],
  step: Step,
) {
  require has_every_step(steps) and every each in steps { covers(rooms, room, reset_to, each) }
  claim covers(rooms, room, reset_to, step)

  // A swap that isn't listed either changes nothing, or is a listed one the other way round.
  if step is :adjust(:swap(one, other)) {
    if one == other {
      prove every next: Arrangement {
        if step.leads(room, reset_to, next) { next == room }
      } by {
        looks_are_all(next, room)
      }
    } else if Int(one) > Int(other) {
      prove covers(rooms, room, reset_to, :adjust(:swap(other, one)))
    }
  }
}

proof fn one_step_out(
  start: Arrangement,
  reset_to: Arrangement,
  wanted: Ending,
  nearer: Set<Arrangement>,
  seen: Set<Arrangement>,
  length: Int,
) {
  require misses(nearer, wanted) and bars_the_way(start, reset_to, wanted, nearer, length)
  require every room in nearer { seen.has(room) and surrounds(seen, room, reset_to) }
  claim bars_the_way(start, reset_to, wanted, seen, length + 1)
}

proof fn has_one_result(room: Arrangement, reset_to: Arrangement, step: Step, next: Arrangement) {
  claim every other: Arrangement {
    if step.leads(room, reset_to, next) and step.leads(room, reset_to, other) { other == next }
  } by {
    looks_are_all(other, next)
  }
}
