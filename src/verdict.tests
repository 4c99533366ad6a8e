import ./arrangement { Adjustment }
import ./evening { play }
import ./helpers { arranged, every_arrangement }

fn judge(adjustments: [Adjustment]) -> (Int, Ending) {
  evening = play(arranged(adjustments))
  (stars(evening), ending(evening))
}

expect judge([]) == (0, :catastrophe)

expect judge([:turn(:midair, :critic), :nudge(:midair, :back), :turn(:bottle, :colonel)])
  == (5, :perfect)

test "the endings that are one or two adjustments away" {
  expect judge([:turn(:aunt, :tank)]).1 == :lobster_home
  expect judge([:turn(:midair, :aunt)]).1 == :fire_brigade
  expect judge([:turn(:colonel, :tank)]).1 == :colonel_dunked
  expect judge([:turn(:bottle, :gong)]).1 == :juggling
  expect judge([:swap(:ring, :chop)]).1 == :ring_swallowed
  expect judge([:nudge(:edwin, :forward)]).1 == :engaged
  expect judge([:nudge(:edwin, :forward), :turn(:edwin, :aunt)]).1 == :aunt_engaged
  expect judge([:nudge(:edwin, :forward), :swap(:ring, :lobster)]).1 == :odd_token
}

test "the soup gets no credit for a Colonel who is wet from the aquarium" {
  expect judge([:swap(:chop, :crepe), :turn(:colonel, :tank), :turn(:critic, :colonel)]).1
    == :colonel_dunked
}

test "every ending can be had, and a perfect evening takes all three adjustments" {
  set_time_limit(120s)
  var endings = Set<Ending>(), perfect = 0
  for arrangement in every_arrangement(3) {
    evening = play(arrangement)
    endings.add(ending(evening))
    if stars(evening) == 5 {
      perfect += 1
      expect arrangement.changes().size == 3
    }
  }

  expect endings == Set.of(Ending.all)
  expect perfect == 7
}
