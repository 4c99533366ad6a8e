import ./helpers { arranged, every_arrangement }

fn length_from(adjustments: [Adjustment], wanted: Ending) -> Int {
  shortest_route(arranged(adjustments), Arrangement.as_found(), wanted)?.length else 0
}

expect length_from([], :catastrophe) == 0
expect length_from([], :colonel_dunked) == 1
expect length_from([], :perfect) == 3

test "a nudge that's the wrong way takes two steps to mend" {
  expect length_from(
    [:turn(:bottle, :colonel), :turn(:midair, :critic), :nudge(:dog, :back)],
    :perfect,
  ) == 2
}

test "a reset is a step to wherever it leads" {
  astray = arranged([:turn(:chef, :tank), :turn(:aunt, :tank)])
  good_start = arranged([:turn(:bottle, :colonel), :turn(:midair, :critic)])
  expect shortest_route(astray, good_start, :perfect) == Route { first: :reset, length: 2 }
  expect shortest_route(astray, astray, :perfect)?.length == 5
}

// A plain model of a step, as README.md defines one. These are the rooms that one turn, nudge or
// swap leads to.
fn neighbors(room: Arrangement) -> List<Arrangement> {
  var adjustments = List<Adjustment>()
  for figure in Figure.all {
    for target in figure.aims() { adjustments.push(:turn(figure, target)) }
    if room.nudge(figure) == :untouched {
      adjustments += [:nudge(figure, :back), :nudge(figure, :forward)]
    } else {
      adjustments.push(:nudge(figure, :untouched))
    }
  }

  for one in Prop.all {
    for other in Prop.all[..Int(one)] { adjustments.push(:swap(one, other)) }
  }

  adjustments.filter_map(each => some(room.adjusted(each) catch _ { return none }))
}

// How far each room is from these without a reset, if that's five steps or fewer. No route is
// longer than six: three adjustments put back, and three made. It works backward, since any turn,
// nudge or swap can be put back by another.
fn distances_to(goals: [Arrangement]) -> Map<Arrangement, Int> {
  var distances = Map.of(goals, goal => (goal, 0))
  for distance in 0..5 {
    for room in distances.keys().filter(room => distances.get(room) == distance) {
      for next in neighbors(room) {
        if not distances.has(next) { distances[next] = distance + 1 }
      }
    }
  }

  distances
}

test "routes to the rarest endings match a plain model, and begin with a reset only if they must" {
  set_time_limit(120s)
  wanted = each(Ending.two_fiancees, :perfect, :critic_engaged, :new_dessert)
  rooms = every_arrangement(3)
  distances = distances_to(rooms.filter(room => ending(play(room)) == wanted))
  for at in [1, 30, 70, 200, 900, 2500] + List.filled_by(12, n => (n + 1) * 6007) {
    room = rooms[at]
    by_hand = neighbors(room).filter_map(next => distances.get(next)).min().map(rest => rest + 1)

    // Nothing is kept, or this room is, or some other one.
    for reset_to in [Arrangement.as_found(), room, rooms[at / 2]] {
      by_reset = distances.get(reset_to).map(rest => rest + 1)
      route = shortest_route(room, reset_to, wanted) else panic("the room isn't set for it")
      expect route.length == [by_hand, by_reset].filter_map(length => length).min()
      expect (route.first == :reset) == (by_hand != route.length)
    }
  }
}
