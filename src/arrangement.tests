import ./helpers { arranged, attempted }

expect Arrangement.as_found().changes().is_empty()
expect Arrangement.as_found().load(:edwin) == :ring
expect Arrangement.as_found().load(:colonel) is none

test "impossible adjustments are refused" {
  expect arranged([:turn(:tank, :gong)]) fails :immovable
  expect arranged([:nudge(:gong, :forward)]) fails :immovable
  expect arranged([:turn(:edwin, :dog)]) fails :out_of_reach
  expect arranged([:nudge(:chef, :back)]) fails :not_moving
}

test "a fourth adjustment is refused, but one of the three can be changed or put back" {
  full = arranged([:turn(:midair, :critic), :nudge(:dog, :forward), :swap(:ring, :cork)])
  expect full.adjusted(:turn(:bottle, :gong)) fails :too_many
  expect full.adjusted(:swap(:ring, :tray)) fails :too_many
  expect full.adjusted(:turn(:midair, :aunt)).changes().size == 3
  expect full.adjusted(:turn(:midair, :beatrice)).changes().size == 2
  expect full.adjusted(:nudge(:dog, :untouched)).changes().size == 2
  expect full.adjusted(:swap(:cork, :ring)).changes().size == 2
}

test "swaps are counted by the fewest that would do" {
  long_way = arranged([:swap(:ring, :cork), :swap(:ring, :tray), :swap(:cork, :tray)])
  expect long_way.changes().size == 1
}

test "the listed changes make the arrangement again" (adjustments: List<Adjustment>) {
  arrangement = attempted(adjustments)
  expect arrangement.changes().size <= min(3, adjustments.size)
  expect arranged(arrangement.changes()) == arrangement
}
