import ./helpers { arranged, attempted, every_arrangement }

expect Arrangement.as_found().changes().is_empty()
expect Arrangement.as_found().load(:edwin) == :ring
expect Arrangement.as_found().load(:colonel) is none

test "impossible adjustments are refused" {
  expect arranged([:turn(:tank, :gong)]) fails :immovable
  expect arranged([:nudge(:gong, :forward)]) fails :immovable
  expect arranged([:turn(:edwin, :dog)]) fails :out_of_reach(:edwin)
  expect arranged([:nudge(:chef, :back)]) fails :not_moving
}

test "a fourth adjustment is refused, but one of the three can be changed or put back" {
  full = arranged([:turn(:midair, :critic), :nudge(:dog, :forward), :swap(:ring, :cork)])
  expect full.adjusted(:turn(:bottle, :gong)) fails :too_many
  expect full.adjusted(:swap(:ring, :tray)) fails :too_many
  expect full.adjusted(:turn(:midair, :aunt)).changes().size == 3
  expect full.adjusted(:turn(:midair, :beatrice)).changes().size == 2
  expect full.adjusted(:nudge(:dog, :untouched)).changes().size == 2
  expect full.adjusted(:swap(:cork, :ring)).changes().size == 2
}

test "swaps are counted by the fewest that would do" {
  long_way = arranged([:swap(:ring, :cork), :swap(:ring, :tray), :swap(:cork, :tray)])
  expect long_way.changes().size == 1
}

test "the listed changes make the arrangement again" (adjustments: List<Adjustment>) {
  arrangement = attempted(adjustments)
  expect arrangement.changes().size <= min(3, adjustments.size)
  expect arranged(arrangement.changes()) == arrangement
}

// The tests that play every evening rely on this, since every_arrangement finds its way by the code
// that they test. This counts the arrangements from the cast alone.
test "every_arrangement leaves none out" {
  set_time_limit(120s)

  // ways[n] starts as the number of orders of nine things that take just n swaps.
  var ways = [1, 36, 546, 4536]
  for figure in Figure.all.filter(each => not each.aims().is_empty()) {
    other_aims = figure.aims().size - 1
    nudges = if figure.found_due() is none { 1 } else { 2 }
    for choices in [other_aims, nudges] {
      for used in reverse 1..4 { ways[used] += choices * ways[used - 1] }
    }
  }

  arrangements = every_arrangement(3)
  for used in 0..4 {
    expect arrangements.count(each => each.changes().size == used) == ways[used]
  }

  expect arrangements.size == ways.sum()
}
