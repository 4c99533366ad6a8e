import ./evening { play }
import ./helpers { arranged, every_arrangement }

test "forecasts follow the adjustments" {
  expect forecast(Arrangement.as_found(), :midair)
    == "The tureen is heading for Beatrice, and will get there in 0.56 seconds."
  expect forecast(arranged([:swap(:ring, :crepe), :turn(:chef, :tank)]), :chef)
    == "If the chef is startled, he will throw the ring at the aquarium."
  expect forecast(Arrangement.as_found(), :trolley)
    == "If anyone falls on the cake trolley, it will roll toward the critic."
  expect forecast(arranged([:nudge(:trolley, :forward)]), :trolley)
    == "The cake trolley is rolling toward the critic, and will get there in 0.30 seconds."
  expect forecast(Arrangement.as_found(), :gong) is none
}

test "in every evening, the words of each forecast come true unless it's intercepted" {
  set_time_limit(120s)
  for arrangement in every_arrangement(3) {
    beats = play(arrangement).beats
    for figure in Figure.all {
      words = forecast(arrangement, figure) else continue
      first = beats.first_where(beat => beat.flight.source == figure)?.flight
      if words.starts_with("If") {
        if first is some(flight) { expect words.ends_with(" {flight.target.title}.") }
      } else if not beats.any(
        beat => beat.incidents.any(
          incident => incident is :intercepted(stopped) and stopped.source == figure
        )
      ) {
        flight = first else panic("nothing came of: {words}")
        expect words.starts_with(capitalized(cargo_title(flight.cargo)))
        expect words.ends_with(
          " {flight.target.title}, and will get there in {seconds(flight.due)}."
        )
      }
    }
  }
}

test "a place shows what's there now" {
  expect describe_place(arranged([:swap(:tureen, :tray), :nudge(:head_waiter, :forward)]), :aisle)
    .contains("The tray hangs in midair. The head waiter has just lost hold of the tureen.")
}

test "the map is a rectangle that marks where the waiter is" {
  map = draw_map(each(Place.all))
  expect map.count("(you)") == 1 and map.lines().all(line => line.size == 76)
}
