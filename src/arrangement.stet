// The frozen room as the waiter has left it. An Arrangement keeps no record of how it was made, so
// nothing that's worked out from one can depend on the order of the adjustments.
part proofs/counting

import ./cast { Figure, Prop, figure_count, prop_count }

pub const max_adjustments = 3

// A forward nudge makes a moving thing arrive sooner, and sets a still one going.
pub type Nudge = back | untouched | forward

pub type Adjustment = turn(Figure, toward: Figure) | nudge(Figure, Nudge) | swap(Prop, Prop)

pub type Refusal = immovable | out_of_reach(turned: Figure) | not_moving | too_many

pub type Arrangement {
  aims: [Figure?; figure_count],
  nudges: [Nudge; figure_count],
  holders: [Figure; prop_count],
}
  // Everything but the fixtures faces one of its own aims.
  claim every figure: Figure { may_face(figure, @aims[Int(figure)]) }

  // Each thing is where one of them was found, and no two share a place.
  claim every prop: Prop { is_a_home(@holders[Int(prop)]) and @holders.has(prop.home) }
  claim every one: Prop {
    every other: Prop { one == other or @holders[Int(one)] != @holders[Int(other)] }
  }

spec fn may_face(figure: Figure, aim: Figure?) -> Bool {
  match aim {
    some(target) => figure.aims().has(target)
    none => figure is :tank | :gong
  }
}

spec fn is_a_home(figure: Figure) -> Bool {
  any prop: Prop { prop.home == figure }
}

Arrangement is Equal

pub fn Arrangement.as_found() -> Arrangement {
  claim every figure: Figure {
    result.aim(figure) == figure.aims().first() and result.nudge(figure) == :untouched
  }

  claim every prop: Prop { result.holder(prop) == prop.home }
  claim result.cost() == 0

  var aims: [Figure?; figure_count] = [none; figure_count]
  for figure in Figure.all { aims[Int(figure)] = figure.aims().first() }
  var holders = [Figure.midair; prop_count]
  for prop in Prop.all { holders[Int(prop)] = prop.home }
  Arrangement { aims, nudges: [:untouched; figure_count], holders }
}

// This is none for the fixtures, which face nothing.
pub fn Arrangement.aim(self, figure: Figure) -> Figure? { @aims[Int(figure)] }

pub fn Arrangement.nudge(self, figure: Figure) -> Nudge { @nudges[Int(figure)] }

pub fn Arrangement.holder(self, prop: Prop) -> Figure { @holders[Int(prop)] }

pub fn Arrangement.load(self, figure: Figure) -> Prop? {
  claim every prop: Prop { (result == prop) == (@holder(prop) == figure) }

  Prop.all.first_where(prop => @holder(prop) == figure)
}

// How many adjustments this arrangement uses up.
pub spec fn Arrangement.cost(self) -> Int {
  swaps_needed(@holders, 0) + turns_and_nudges(self, figure_count)
}

// The swaps that take each thing from its home to where it is now.
fn Arrangement.swaps(self) -> List<Adjustment> {
  claim result.size == swaps_needed(@holders, 0)

  // So the count is never too low. `one_swap_costs_one` shows that it's never too high.
  claim after_swaps(homes(), result) == @holders

  // Each swap sends one thing home, so they're listed in reverse.
  var swaps = List<Adjustment>(), holders = @holders
  for at, prop in Prop.all {
    invariant swaps.size + swaps_needed(holders, at) == swaps_needed(@holders, 0)
    invariant after_swaps(holders, swaps) == @holders
    invariant every done in 0..at { holders[done] == Prop.all[done].home }
    invariant every each: Prop { holders.has(each.home) }
    invariant are_distinct(holders)

    if Prop.all.first_where(other => holders[Int(other)] == prop.home) is some(lodger)
        and lodger != prop {
      holders.swap(Int(prop), Int(lodger))
      swaps.insert(0, :swap(prop, lodger))
    }
  }

  swaps
}

// The shortest list of adjustments that makes this arrangement from the room as it was found.
pub fn Arrangement.changes(self) -> List<Adjustment> {
  claim result.size == @cost()

  var changes = @swaps()
  for at, figure in Figure.all {
    invariant changes.size == swaps_needed(@holders, 0) + turns_and_nudges(self, at)

    if @aim(figure) is some(aim) and figure.aims().first() != aim {
      changes.push(:turn(figure, aim))
    }

    if @nudge(figure) != :untouched { changes.push(:nudge(figure, @nudge(figure))) }
  }

  changes
}

// Why this figure can't be turned toward anything but its own aims.
pub fn why_no_turn(figure: Figure) -> Refusal {
  if figure.is_fixture() { :immovable } else { :out_of_reach(figure) }
}

// Why this adjustment can never be made, if it can't.
pub fn Adjustment.refusal(self) -> Refusal? {
  match self {
    :turn(figure, target) if not figure.aims().has(target) => why_no_turn(figure)
    :nudge(figure, _) if figure.is_fixture() => :immovable
    :nudge(figure, :back) if figure.found_due() is none => :not_moving
    else => none
  }
}

pub spec fn Adjustment.is_possible(self) -> Bool {
  match self {
    :turn(figure, target) => figure.aims().has(target)
    :nudge(figure, :back) => figure is :bottle | :colonel | :midair | :dog | :edwin
    :nudge(figure, _) => figure is not :tank | :gong
    :swap(_, _) => true
  }
}

// What the waiter names moves as he asked, and nothing else moves.
pub spec fn Adjustment.leads(self, before: Arrangement, after: Arrangement) -> Bool {
  every figure: Figure {
    after.aim(figure) == match self {
      :turn(turned, target) if turned == figure => some(target)
      else => before.aim(figure)
    }
  }
    and every figure: Figure {
      after.nudge(figure) == match self {
        :nudge(nudged, nudge) if nudged == figure => nudge
        else => before.nudge(figure)
      }
    }
    and every prop: Prop {
      after.holder(prop) == match self {
        :swap(one, other) if one == prop => before.holder(other)
        :swap(one, other) if other == prop => before.holder(one)
        else => before.holder(prop)
      }
    }
}

// The waiter has an adjustment to spare, or this one leaves him within three.
pub spec fn Arrangement.can_afford(self, adjustment: Adjustment) -> Bool {
  @cost() < 3 or any next: Arrangement { adjustment.leads(self, next) and next.cost() <= 3 }
}

fn Arrangement.with_change(self, adjustment: Adjustment) -> Arrangement {
  proved require adjustment.is_possible()
  claim adjustment.leads(self, result)

  var next = self
  match adjustment {
    :turn(figure, target) => next.aims[Int(figure)] = target
    :nudge(figure, nudge) => next.nudges[Int(figure)] = nudge
    :swap(one, other) => next.holders.swap(Int(one), Int(other))
  }

  next
}

pub fn Arrangement.adjusted(self, adjustment: Adjustment) -> Arrangement {
  claim if succeeds { adjustment.is_possible() and adjustment.leads(self, result) }

  // The waiter never has more than three adjustments, and is never charged twice for one.
  claim if succeeds { result.cost() <= 3 and result.cost() <= @cost() + 1 }

  claim if adjustment.is_possible() and @can_afford(adjustment) { succeeds }

  if adjustment.refusal() is some(refusal) { fail refusal }
  next = @with_change(adjustment)
  proof one_adjustment_costs_one(self, adjustment, next)
  prove every other: Arrangement {
    if adjustment.leads(self, other) { other == next }
  } by {
    looks_are_all(other, next)
  }

  if next.changes().size > max_adjustments { fail Refusal.too_many }
  next
}

// Two adjustments overlap if they turn the same figure, nudge the same figure or swap the same
// thing.
spec fn overlap(first: Adjustment, second: Adjustment) -> Bool {
  match (first, second) {
    (:turn(one, _), :turn(other, _)) | (:nudge(one, _), :nudge(other, _)) => one == other
    (:swap(a, b), :swap(c, d)) => a == c or a == d or b == c or b == d
    else => false
  }
}

pub proof fn order_is_ignored(start: Arrangement, first: Adjustment, second: Adjustment) {
  require not overlap(first, second)

  // Either order may be refused, as when one adjustment frees room for the other.
  claim if start.adjusted(first) returns one and one.adjusted(second) returns one_way {
    if start.adjusted(second) returns other and other.adjusted(first) returns other_way {
      one_way == other_way
    }
  }
}

// Two rooms that look alike are the same arrangement, so nothing of how one was made is hidden in
// it.
pub proof fn looks_are_all(one: Arrangement, other: Arrangement) {
  require every figure: Figure {
    one.aim(figure) == other.aim(figure) and one.nudge(figure) == other.nudge(figure)
  }

  require every prop: Prop { one.holder(prop) == other.holder(prop) }

  claim identical(one, other)
}
