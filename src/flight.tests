import ./helpers { arranged }

test "five things are moving when time stops" {
  expect Figure.all.filter_map(figure => heading(Arrangement.as_found(), figure)) == [
    Flight { source: :midair, cargo: :thrown(:tureen), target: :beatrice, due: 56 },
    Flight { source: :bottle, cargo: :thrown(:cork), target: :violinist, due: 12 },
    Flight { source: :edwin, cargo: :offered(:ring), target: :beatrice, due: 90 },
    Flight { source: :colonel, cargo: :colonel, target: :trolley, due: 38 },
    Flight { source: :dog, cargo: :dog, target: :critic, due: 66 },
  ]
}

test "a swap changes what flies, a turn where and a nudge when" {
  arrangement = arranged([:swap(:tureen, :ring), :turn(:midair, :dog), :nudge(:midair, :back)])
  expect heading(arrangement, :midair)
    == Flight { source: :midair, cargo: :thrown(:ring), target: :dog, due: 84 }
  expect heading(arrangement, :edwin)?.cargo == :offered(:tureen)
  expect heading(arranged([:nudge(:dog, :forward)]), :dog)?.due == 33
}

test "a still thing waits to be disturbed, unless it's nudged" {
  expect heading(Arrangement.as_found(), :chef) is none
  expect reflex(Arrangement.as_found(), :chef) == Reflex { figure: :chef, target: :aunt }

  nudged = arranged([:nudge(:chef, :forward)])
  expect heading(nudged, :chef)
    == Flight { source: :chef, cargo: :thrown(:crepe), target: :aunt, due: 20 }
  expect reflex(nudged, :chef) is none
}
