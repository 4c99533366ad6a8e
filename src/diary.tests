import ./arrangement { Adjustment }
import ./helpers { arranged }

// Each of these leaves the Colonel in the aquarium.
fn dunked(also: [Adjustment]) -> Arrangement { arranged([Adjustment.turn(:colonel, :tank)] + also) }

fn kept_of(first: Arrangement, second: Arrangement) -> Arrangement? {
  var diary = Diary()
  diary.enter(first)
  diary.enter(second)
  diary.entry(:colonel_dunked)
}

test "an ending keeps the most stars, though they take more adjustments" {
  one_star = dunked([])
  three_stars = dunked([:turn(:violinist, :beatrice)])
  expect kept_of(one_star, three_stars) == three_stars
  expect kept_of(three_stars, one_star) == three_stars
}

test "of those with as many stars, it keeps the fewest adjustments" {
  plain = dunked([])
  fussy = dunked([:swap(:violin, :tray)])
  expect kept_of(plain, fussy) == plain and kept_of(fussy, plain) == plain
}

test "of those that are equally good, it keeps the earliest" {
  one = dunked([:turn(:violinist, :beatrice)])
  other = dunked([:turn(:violinist, :midair)])
  expect kept_of(one, other) == one and kept_of(other, one) == other
}
