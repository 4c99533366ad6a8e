// Counting swaps, and why no adjustment adds more than one to an arrangement's cost.
part of arrangement

// How many turns and nudges the first few figures have had.
spec fn turns_and_nudges(arrangement: Arrangement, figures: Int) -> Int {
  if not (0 < figures <= figure_count) { return 0 }
  figure = Figure.all[figures - 1]
  turns = if arrangement.aim(figure) == figure.aims().first() { 0 } else { 1 }
  nudges = if arrangement.nudge(figure) == :untouched { 0 } else { 1 }
  turns_and_nudges(arrangement, figures - 1) + turns + nudges
}

spec fn homes() -> [Figure] { Prop.all.map(prop => prop.home) }

spec fn are_distinct(holders: [Figure]) -> Bool {
  every one in 0..holders.size {
    every other in 0..holders.size { one == other or holders[one] != holders[other] }
  }
}

spec fn swapped(holders: [Figure], one: Int, other: Int) -> [Figure] {
  claim result.size == holders.size

  if not (0 <= one < holders.size and 0 <= other < holders.size) { return holders }
  holders.with_item_at(one, holders[other]).with_item_at(other, holders[one])
}

spec fn after_swaps(holders: [Figure], swaps: [Adjustment]) -> [Figure] {
  some(:swap(one, other)) = swaps.first() else return holders
  after_swaps(swapped(holders, Int(one), Int(other)), swaps[1..])
}

// How many swaps it takes to send each thing home in turn, beginning with the one at `from`.
spec fn swaps_needed(holders: [Figure], from: Int) -> Int {
  claim result >= 0
  decreases prop_count - from

  if not (0 <= from < prop_count) { return 0 }
  lodger = holders.find(Prop.all[from].home) else from
  (if lodger == from { 0 } else { 1 }) + swaps_needed(swapped(holders, from, lodger), from + 1)
}

// Sending the next thing home in both rooms leaves them the same, or still just one swap apart.
proof fn one_swap_costs_one(holders: [Figure], one: Int, other: Int, from: Int) {
  require holders.size == prop_count and are_distinct(holders)
  require 0 <= one < prop_count and 0 <= other < prop_count and 0 <= from <= prop_count
  claim swaps_needed(swapped(holders, one, other), from) <= swaps_needed(holders, from) + 1
  decreases prop_count - from

  if from == prop_count { return }
  changed = swapped(holders, one, other)
  if one == other { return }

  home = Prop.all[from].home
  lodger = holders.find(home) else from
  new_lodger = changed.find(home) else from
  next = swapped(holders, from, lodger)
  new_next = swapped(changed, from, new_lodger)
  if not holders.has(home) {
    one_swap_costs_one(next, one, other, from + 1)
    return
  }

  moved = if lodger == one { other } else if lodger == other { one } else { lodger }
  prove changed[moved] == home
  prove new_lodger == moved
  if one != from and other != from {
    prove new_next == swapped(next, one, other)
    one_swap_costs_one(next, one, other, from + 1)
  } else if lodger == one or lodger == other {
    // The extra swap either did this step's work or undid it.
    prove new_next == next
  } else {
    partner = if one == from { other } else { one }
    prove new_next == swapped(next, partner, lodger)
    one_swap_costs_one(next, partner, lodger, from + 1)
  }
}

proof fn one_touch_costs_one(
  before: Arrangement,
  adjustment: Adjustment,
  after: Arrangement,
  figures: Int,
) {
  require adjustment.leads(before, after) and 0 <= figures <= figure_count
  claim turns_and_nudges(after, figures)
    <= turns_and_nudges(before, figures) + match adjustment {
      :turn(figure, _) | :nudge(figure, _) if Int(figure) < figures => 1
      else => 0
    }

  decreases figures

  if figures > 0 { one_touch_costs_one(before, adjustment, after, figures - 1) }
}

proof fn one_adjustment_costs_one(before: Arrangement, adjustment: Adjustment, after: Arrangement) {
  require adjustment.leads(before, after)
  claim after.cost() <= before.cost() + 1

  one_touch_costs_one(before, adjustment, after, figure_count)

  if adjustment is :swap(one, other) { one_swap_costs_one(before.holders, Int(one), Int(other), 0) }
}
