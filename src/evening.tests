import ./arrangement { Adjustment }
import ./cast { Prop }
import ./flight { reflex }
import ./helpers { arranged, attempted, every_arrangement }
import ./onlooker { Onlooker }

fn arrivals(adjustments: [Adjustment]) -> List<Text> {
  play(arranged(adjustments)).beats.map(beat => "{beat.flight.due} {beat.flight.target.name}")
}

test "left alone, the disaster takes just under a second" {
  expect arrivals([]) == [
    "12 violinist", "32 chef", "38 trolley", "52 aunt", "56 beatrice", "66 critic", "68 critic",
    "72 edwin", "76 colonel", "92 tank",
  ]
}

test "an intercepted thing never arrives" {
  expect arrivals([:turn(:bottle, :colonel)])
    == ["12 colonel", "56 beatrice", "66 critic", "76 colonel", "90 beatrice"]
}

test "of two things that arrive together, the one that set off first is first" {
  beats = play(arranged([:nudge(:chef, :forward), :nudge(:aunt, :forward)])).beats
  expect beats.filter(beat => beat.flight.due == 20).map(beat => beat.flight.source)
    == [:aunt, :chef]
}

test "of two things thrown in the same instant, the one whose throw is told first is first" {
  beats = play(arranged([
    :turn(:beatrice, :edwin),
    :nudge(:chef, :forward),
    :nudge(:head_waiter, :forward),
  ])).beats
  throws = beats
    .flat_map(beat => launched_flights(beat.incidents))
    .filter(flight => flight.target == :edwin)
  expect throws.map(flight => (flight.source, flight.due)) == [(:aunt, 40), (:beatrice, 40)]
  expect beats.map(beat => beat.flight).filter(flight => throws.has(flight)) == throws
}

test "in every evening, each thing is in just one place, and ends where it was last seen" {
  set_time_limit(120s)
  for arrangement in every_arrangement(3) {
    evening = play(arrangement)
    var onlooker = Onlooker(arrangement)
    for beat in evening.beats { onlooker.watch(beat) }
    expect onlooker.moving.is_empty()
    for prop in Prop.all {
      owners = Figure.all.filter(figure => evening.aftermath.has(figure, prop))
      match onlooker.spot(prop) {
        :held(owner) | :put_by(owner) => expect owners == [owner]
        :landed(_) => expect owners.is_empty()
        :flying => panic("{prop} never came down")
      }
    }
  }
}

test "in every evening, what's set off goes where the waiter was told that it would" {
  set_time_limit(120s)
  for arrangement in every_arrangement(3) {
    for beat in play(arrangement).beats {
      for flight in launched_flights(beat.incidents) {
        expect reflex(arrangement, flight.source)?.target == flight.target
      }
    }
  }
}

test "the order of the adjustments doesn't matter" (adjustments: List<Adjustment>) {
  arrangement = attempted(adjustments)
  changes = arrangement.changes()

  // Two swaps that share a thing make different arrangements in different orders.
  swaps = changes.filter(change => change is :swap(_, _))
  others = changes.filter(change => change is not :swap(_, _))
  expect play(arranged(others.reversed() + swaps)).beats == play(arrangement).beats
}
