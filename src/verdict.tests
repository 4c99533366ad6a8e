import ./arrangement { Adjustment }
import ./evening { play }
import ./helpers { arranged, every_arrangement }
import ./story { tell }

fn judge(adjustments: [Adjustment]) -> (Int, Ending) {
  evening = play(arranged(adjustments))
  (stars(evening), ending(evening))
}

expect judge([]) == (0, :catastrophe)

expect judge([:turn(:midair, :critic), :nudge(:midair, :back), :turn(:bottle, :colonel)])
  == (5, :perfect)

test "the endings that are one or two adjustments away" {
  expect judge([:turn(:aunt, :tank)]).1 == :lobster_home
  expect judge([:turn(:midair, :aunt)]).1 == :fire_brigade
  expect judge([:turn(:colonel, :tank)]).1 == :colonel_dunked
  expect judge([:turn(:bottle, :gong)]).1 == :juggling
  expect judge([:swap(:ring, :chop)]).1 == :ring_swallowed
  expect judge([:nudge(:edwin, :forward)]).1 == :engaged
  expect judge([:nudge(:edwin, :forward), :turn(:edwin, :aunt)]).1 == :aunt_engaged
  expect judge([:nudge(:edwin, :forward), :swap(:ring, :lobster)]).1 == :odd_token
}

test "the ring that reaches Beatrice by accident" {
  expect judge([:swap(:tureen, :ring), :swap(:bouquet, :tray)]) == (2, :ring_caught)
  expect judge([:swap(:tureen, :ring), :turn(:violinist, :beatrice)]) == (2, :engaged)
  expect judge([:swap(:ring, :bouquet), :turn(:bottle, :midair)]) == (2, :engaged)
}

test "the soup gets no credit for a Colonel who is wet from the aquarium" {
  expect judge([:swap(:chop, :crepe), :turn(:colonel, :tank), :turn(:critic, :colonel)]).1
    == :colonel_dunked
}

fn soup_stops_a_fire(story: Str) -> Bool {
  story.contains("which does at least put out") or Figure.all.any(person => {
    later = story.cut_text("{person.title} and empties four pints").1 else ""
    later.contains("{person.title}, who is by now too wet to burn")
  })
}

// Whether a reader of this story has seen what the ending's title and epilogue speak of.
fn bears_out(story: Str, reached: Ending) -> Bool {
  wears_ring = story.contains("has it on her finger") or story.contains("puts on the ring")
  aunt_accepts = story.contains("is not going to quibble")
  critic_accepts = story.contains("the sentiment fresh, and accepts")
  catches: List<Str> = [
    "and takes it", "fields it", "gets it", "receives it", "catches it", "tucks him",
  ]
  match reached {
    :perfect => story.ends_with("goes on with its dinner.")
    :two_fiancees => wears_ring and (aunt_accepts or critic_accepts)
    :aunt_engaged => aunt_accepts
    :critic_engaged => critic_accepts
    :odd_token => story.contains("says yes anyway") and not wears_ring
    :ring_swallowed => story.contains("who swallows it")
      or story.contains("who is back for more and swallows it")
      or story.contains("lifts the ring out")
    :ring_caught => wears_ring
    :fire_brigade => soup_stops_a_fire(story)
    :new_dessert => story.contains("browns beautifully") and not story.contains("all three tiers")
    :juggling => catches.sum(words => story.count(words)) >= 4
    :colonel_dunked => story.contains("submerges to the spurs")
    :lobster_home => story.contains("slips in among its relations")
    :not_now => story.contains("Not now, Edwin") and not wears_ring
    :engaged => story.contains("says yes")
    :catastrophe => story.ends_with("a teaspoon stops spinning.")
    :muddle => not (wears_ring or aunt_accepts or critic_accepts or story.contains("says yes"))
  }
}

test "every ending speaks of something that its story told" {
  set_time_limit(120s)
  for arrangement in every_arrangement(3) {
    evening = play(arrangement)
    expect bears_out(tell(evening), ending(evening))
  }
}

test "every ending can be had, and a perfect evening takes all three adjustments" {
  set_time_limit(120s)
  var endings = Set<Ending>(), perfect = 0
  for arrangement in every_arrangement(3) {
    evening = play(arrangement)
    endings.add(ending(evening))
    if stars(evening) == 5 {
      perfect += 1
      expect arrangement.changes().size == 3
    }
  }

  expect endings == Set.of(Ending.all)
  expect perfect == 7
}
