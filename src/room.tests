import ./helpers { arranged }

fn throw(prop: Prop, target: Figure) -> Flight {
  Flight { source: :bottle, cargo: :thrown(prop), target, due: 10 }
}

fn rebound(source: Figure, prop: Prop, target: Figure) -> Flight {
  Flight { source, cargo: :thrown(prop), target, due: 30 }
}

fn found_heading(figure: Figure) -> Flight {
  heading(Arrangement.as_found(), figure) else panic("it isn't moving")
}

test "full hands are hit and throw what they hold, and then they're free to catch" {
  var room = Room(Arrangement.as_found())
  expect room.arrive(throw(:cork, :beatrice), [])
    == [:struck, :launched(:startled, rebound(:beatrice, :bouquet, :colonel))]
  expect room.arrive(throw(:tureen, :beatrice), []) == [:caught]

  // Nobody throws twice.
  expect room.arrive(throw(:chop, :beatrice), []) == [:struck]
  expect room.has(:beatrice, :tureen) and room.marks == [(:beatrice, :gravy)]
}

test "the violin bats once, and the tray receives once" {
  var room = Room(Arrangement.as_found())
  expect room.arrive(throw(:cork, :violinist), [])
    == [:launched(:batted, rebound(:violinist, :cork, :chef))]
  expect room.arrive(throw(:ring, :violinist), []) == [:struck]
  expect room.arrive(throw(:tureen, :head_waiter), []) == [:served]
  expect room.arrive(throw(:chop, :head_waiter), []) == [:caught]
}

test "soup and fire cancel in either order" {
  var first = Room(Arrangement.as_found()), second = Room(Arrangement.as_found())
  _ = first.arrive(throw(:crepe, :aunt), [])
  expect first.arrive(throw(:tureen, :aunt), []) == [:struck, :doused]
  expect first.marks == [(:aunt, :singed), (:aunt, :soaked)]

  _ = second.arrive(throw(:tureen, :aunt), [])
  expect second.arrive(throw(:cork, :aunt), []) == [:caught]
  expect second.arrive(throw(:crepe, :aunt), []) == [:fizzled]
}

test "the chair, the dog, the tureen and the proposal can each be intercepted" {
  target = each(Figure.colonel, :dog, :midair, :edwin)
  var room = Room(Arrangement.as_found())
  journey = found_heading(target)
  expect room.arrive(throw(:cork, target), [journey]).has(:intercepted(journey))
}

test "the gong startles everyone who is holding something" {
  var room = Room(Arrangement.as_found())
  expect room.arrive(throw(:cork, :gong), []).count(each => each is :launched(_, _)) == 7
  expect room.arrive(throw(:ring, :gong), []) == [:gong_rung]
}

test "the dog steals a mouthful, and pounces on anything larger" {
  var room = Room(Arrangement.as_found())
  expect room.arrive(found_heading(:dog), []) == [:stolen(:chop)]

  var swapped = Room(arranged([:swap(:chop, :lobster)]))
  expect swapped.arrive(found_heading(:dog), []) is [:pounced, :launched(:startled, _)]
}

test "a proposal is accepted unless she's wearing the dinner" {
  var dry = Room(Arrangement.as_found()), wet = Room(Arrangement.as_found())
  expect dry.arrive(found_heading(:edwin), []) == [:accepted]
  expect dry.engaged_to == [:beatrice] and dry.has(:beatrice, :ring)

  _ = wet.arrive(throw(:tureen, :beatrice), [])
  expect wet.arrive(found_heading(:edwin), []) == [:refused]
  expect wet.engaged_to.is_empty() and wet.has(:edwin, :ring)
}
