import ./helpers { arranged }

fn throw(prop: Prop, target: Figure) -> Flight {
  Flight { source: :bottle, cargo: :thrown(prop), target, due: 10 }
}

fn rebound(source: Figure, prop: Prop, target: Figure) -> Flight {
  Flight { source, cargo: :thrown(prop), target, due: 30 }
}

fn found_heading(figure: Figure) -> Flight {
  heading(Arrangement.as_found(), figure) else panic("it isn't moving")
}

test "full hands are hit and throw what they hold, and then they're free to catch" {
  var room = Room(Arrangement.as_found())
  expect room.arrive(throw(:cork, :beatrice), [])
    == [:struck, :launched(:startled, rebound(:beatrice, :bouquet, :colonel))]
  expect room.arrive(throw(:tureen, :beatrice), []) == [:caught]

  // Nobody throws twice.
  expect room.arrive(throw(:chop, :beatrice), []) == [:struck]
  expect room.has(:beatrice, :tureen) and room.marks == [(:beatrice, :gravy)]
}

test "the violin bats once, and the tray receives once" {
  var room = Room(Arrangement.as_found())
  expect room.arrive(throw(:cork, :violinist), [])
    == [:launched(:batted, rebound(:violinist, :cork, :chef))]
  expect room.arrive(throw(:ring, :violinist), []) == [:struck]
  expect room.arrive(throw(:tureen, :head_waiter), []) == [:served]
  expect room.arrive(throw(:chop, :head_waiter), []) == [:caught]
}

test "soup and fire cancel in either order" {
  var first = Room(Arrangement.as_found()), second = Room(Arrangement.as_found())
  _ = first.arrive(throw(:crepe, :aunt), [])
  expect first.arrive(throw(:tureen, :aunt), []) == [:struck, :doused]
  expect first.marks == [(:aunt, :singed), (:aunt, :soaked)]

  _ = second.arrive(throw(:tureen, :aunt), [])
  expect second.arrive(throw(:cork, :aunt), []) == [:caught]
  expect second.arrive(throw(:crepe, :aunt), []) == [:fizzled]
}

test "the chair, the dog, the tureen and the proposal can each be intercepted" {
  target = each(Figure.colonel, :dog, :midair, :edwin)
  var room = Room(Arrangement.as_found())
  journey = found_heading(target)
  expect room.arrive(throw(:cork, target), [journey]).has(:intercepted(journey))
}

test "the gong startles everyone who is holding something" {
  var room = Room(Arrangement.as_found())
  expect room.arrive(throw(:cork, :gong), []).count(each => each is :launched(_, _)) == 7
  expect room.arrive(throw(:ring, :gong), []) == [:gong_rung]
}

test "the dog steals a mouthful, and pounces on anything larger" {
  var room = Room(Arrangement.as_found())
  expect room.arrive(found_heading(:dog), []) == [:stolen(:chop)]

  var swapped = Room(arranged([:swap(:chop, :lobster)]))
  expect swapped.arrive(found_heading(:dog), []) is [:pounced, :launched(:startled, _)]
}

test "a proposal is accepted unless she's wearing the dinner" {
  var dry = Room(Arrangement.as_found()), wet = Room(Arrangement.as_found())
  expect dry.arrive(found_heading(:edwin), []) == [:accepted]
  expect dry.engaged_to == [:beatrice] and dry.has(:beatrice, :ring)

  _ = wet.arrive(throw(:tureen, :beatrice), [])
  expect wet.arrive(found_heading(:edwin), []) == [:refused]
  expect wet.engaged_to.is_empty() and wet.has(:edwin, :ring)
}

test "Beatrice puts on a ring that she catches, even when she's soaked" {
  var room = Room(Arrangement.as_found())
  _ = room.arrive(throw(:tureen, :beatrice), [])
  expect room.arrive(throw(:ring, :beatrice), []) == [:caught, :ring_put_on]
  expect room.engaged_to == [:beatrice]
}

test "soup that hits the gong splashes nobody" {
  var room = Room(Arrangement.as_found())
  expect room.arrive(throw(:tureen, :gong), []).all(each => each is :gong_rung | :launched(_, _))
  expect room.marks.is_empty()
}

test "the Colonel catches from inside the aquarium" {
  var room = Room(Arrangement.as_found())
  _ = room.arrive(Flight { ..found_heading(:colonel), target: :tank }, [])
  expect room.arrive(throw(:bouquet, :colonel), []) == [:caught]
}

test "someone on fire catches the dog, and someone who has the dog still catches" {
  var burning = Room(Arrangement.as_found()), laden = Room(Arrangement.as_found())
  _ = burning.arrive(throw(:crepe, :critic), [])
  expect burning.arrive(found_heading(:dog), []) == [:caught]

  _ = laden.arrive(throw(:cork, :critic), [])
  expect laden.arrive(found_heading(:dog), []) == [:caught]
  expect laden.arrive(throw(:tureen, :critic), []) == [:caught]
}

test "a squashed cake is still delivered" {
  var room = Room(Arrangement.as_found())
  expect room.arrive(throw(:tureen, :trolley), []) == [:cake_squashed]
  roll = Flight { source: :trolley, cargo: :trolley, target: :critic, due: 40 }
  expect room.arrive(roll, []).has(:cake_delivered)
}
