// The frozen room as the waiter has left it. An Arrangement keeps no record of how it was made, so
// nothing that's worked out from one can depend on the order of the adjustments.
import ./cast { Figure, Prop, figure_count, prop_count }

pub const max_adjustments = 3

// A forward nudge makes a moving thing arrive sooner, and sets a still one going.
pub type Nudge = back | untouched | forward

pub type Adjustment = turn(Figure, toward: Figure) | nudge(Figure, Nudge) | swap(Prop, Prop)

pub type Refusal = immovable | out_of_reach | not_moving | too_many

pub type Arrangement {
  aims: [Figure?; figure_count],
  nudges: [Nudge; figure_count],
  holders: [Figure; prop_count],
}
  // Everything but the fixtures faces one of its own aims.
  claim every figure: Figure { may_face(figure, @aims[Int(figure)]) }

  // Each thing is where one of them was found, and no two share a place.
  claim every prop: Prop { is_a_home(@holders[Int(prop)]) }
  claim every one: Prop {
    every other: Prop { one == other or @holders[Int(one)] != @holders[Int(other)] }
  }

spec fn may_face(figure: Figure, aim: Figure?) -> Bool {
  match aim {
    some(target) => figure.aims().has(target)
    none => figure is :tank | :gong
  }
}

spec fn is_a_home(figure: Figure) -> Bool {
  any prop: Prop { prop.home == figure }
}

Arrangement is Equal

pub fn Arrangement.as_found() -> Arrangement {
  claim every figure: Figure {
    result.aim(figure) == figure.aims().first() and result.nudge(figure) == :untouched
  }

  claim every prop: Prop { result.holder(prop) == prop.home }

  var aims: [Figure?; figure_count] = [none; figure_count]
  for figure in Figure.all { aims[Int(figure)] = figure.aims().first() }
  var holders = [Figure.midair; prop_count]
  for prop in Prop.all { holders[Int(prop)] = prop.home }
  Arrangement { aims, nudges: [:untouched; figure_count], holders }
}

// This is none for the fixtures, which face nothing.
pub fn Arrangement.aim(self, figure: Figure) -> Figure? { @aims[Int(figure)] }

pub fn Arrangement.nudge(self, figure: Figure) -> Nudge { @nudges[Int(figure)] }

pub fn Arrangement.holder(self, prop: Prop) -> Figure { @holders[Int(prop)] }

pub fn Arrangement.load(self, figure: Figure) -> Prop? {
  claim every prop: Prop { (result == prop) == (@holder(prop) == figure) }

  Prop.all.first_where(prop => @holder(prop) == figure)
}

// The shortest list of adjustments that makes this arrangement from the room as it was found.
pub fn Arrangement.changes(self) -> List<Adjustment> {
  var changes = List<Adjustment>()

  // Each swap sends one thing home, so they're listed in reverse.
  var holders = @holders
  for prop in Prop.all {
    if Prop.all.first_where(other => holders[Int(other)] == prop.home) is some(lodger)
        and lodger != prop {
      holders.swap(Int(prop), Int(lodger))
      changes.insert(0, :swap(prop, lodger))
    }
  }

  for figure in Figure.all {
    if @aim(figure) is some(aim) and figure.aims().first() != aim {
      changes.push(:turn(figure, aim))
    }

    if @nudge(figure) != :untouched { changes.push(:nudge(figure, @nudge(figure))) }
  }

  changes
}

// Why this adjustment can never be made, if it can't.
pub fn Adjustment.refusal(self) -> Refusal? {
  match self {
    :turn(figure, _) | :nudge(figure, _) if figure.aims().is_empty() => :immovable
    :turn(figure, target) if not figure.aims().has(target) => :out_of_reach
    :nudge(figure, :back) if figure.found_due() is none => :not_moving
    else => none
  }
}

fn Arrangement.with_change(self, adjustment: Adjustment) -> Arrangement {
  proved require adjustment.refusal() is none

  var next = self
  match adjustment {
    :turn(figure, target) => next.aims[Int(figure)] = target
    :nudge(figure, nudge) => next.nudges[Int(figure)] = nudge
    :swap(one, other) => next.holders.swap(Int(one), Int(other))
  }

  next
}

pub fn Arrangement.adjusted(self, adjustment: Adjustment) -> Arrangement {
  // What the waiter names moves as he asked, and nothing else moves.
  claim if succeeds {
    every figure: Figure {
      result.aim(figure) == match adjustment {
        :turn(turned, target) if turned == figure => some(target)
        else => @aim(figure)
      }
    }
  }

  claim if succeeds {
    every figure: Figure {
      result.nudge(figure) == match adjustment {
        :nudge(nudged, nudge) if nudged == figure => nudge
        else => @nudge(figure)
      }
    }
  }

  claim if succeeds {
    every prop: Prop {
      result.holder(prop) == match adjustment {
        :swap(one, other) if one == prop => @holder(other)
        :swap(one, other) if other == prop => @holder(one)
        else => @holder(prop)
      }
    }
  }

  if adjustment.refusal() is some(refusal) { fail refusal }
  next = @with_change(adjustment)
  if next.changes().size > max_adjustments { fail Refusal.too_many }
  next
}

// Two adjustments overlap if they turn the same figure, nudge the same figure or swap the same
// thing.
spec fn overlap(first: Adjustment, second: Adjustment) -> Bool {
  match (first, second) {
    (:turn(one, _), :turn(other, _)) | (:nudge(one, _), :nudge(other, _)) => one == other
    (:swap(a, b), :swap(c, d)) => a == c or a == d or b == c or b == d
    else => false
  }
}

pub proof fn order_is_ignored(start: Arrangement, first: Adjustment, second: Adjustment) {
  require not overlap(first, second)

  // Either order may be refused, as when one adjustment frees room for the other.
  claim if start.adjusted(first) returns one and one.adjusted(second) returns one_way {
    if start.adjusted(second) returns other and other.adjusted(first) returns other_way {
      one_way == other_way
    }
  }
}

// Two rooms that look alike are the same arrangement, so nothing of how one was made is hidden in
// it.
pub proof fn looks_are_all(one: Arrangement, other: Arrangement) {
  require every figure: Figure {
    one.aim(figure) == other.aim(figure) and one.nudge(figure) == other.nudge(figure)
  }

  require every prop: Prop { one.holder(prop) == other.holder(prop) }

  claim identical(one, other)
}
