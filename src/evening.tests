import ./arrangement { Adjustment }
import ./cast { Prop }
import ./flight { reflex }
import ./helpers { arranged, attempted, every_arrangement }

fn arrivals(adjustments: [Adjustment]) -> List<Text> {
  play(arranged(adjustments)).beats.map(beat => "{beat.flight.due} {beat.flight.target.name}")
}

test "left alone, the disaster takes just under a second" {
  expect arrivals([]) == [
    "12 violinist", "32 chef", "38 trolley", "52 aunt", "56 beatrice", "66 critic", "68 critic",
    "72 edwin", "76 colonel", "92 tank",
  ]
}

test "an intercepted thing never arrives" {
  expect arrivals([:turn(:bottle, :colonel)])
    == ["12 colonel", "56 beatrice", "66 critic", "76 colonel", "90 beatrice"]
}

test "of two things that arrive together, the one that set off first is first" {
  beats = play(arranged([:nudge(:chef, :forward), :nudge(:aunt, :forward)])).beats
  expect beats.filter(beat => beat.flight.due == 20).map(beat => beat.flight.source)
    == [:aunt, :chef]
}

// Follows an evening as an onlooker would, knowing only where each thing was said to be.
type Onlooker { hands: List<(Figure, Prop)> = [], moving: List<Flight> = [], now: Int = 0 }

fn Onlooker.new(arrangement: Arrangement) -> Onlooker {
  var onlooker = Onlooker { moving: Figure.all.filter_map(figure => heading(arrangement, figure)) }
  for prop in Prop.all {
    if not onlooker.moving.any(flight => flight.cargo == :thrown(prop)) {
      onlooker.hands.push((arrangement.holder(prop), prop))
    }
  }

  onlooker
}

fn Onlooker.see_stop(edit self, flight: Flight) {
  _ = @moving.remove(@moving.find(flight) else panic("{flight} wasn't moving"))
}

fn Onlooker.see_release(edit self, person: Figure, prop: Prop) {
  _ = @hands.remove(@hands.find((person, prop)) else panic("{person} wasn't holding {prop}"))
}

fn Onlooker.watch(edit self, beat: Beat) {
  flight = beat.flight
  expect flight.due >= @now
  @now = flight.due
  @see_stop(flight)
  if flight.cargo is :offered(token) { expect @hands.has((:edwin, token)) }

  for incident in beat.incidents {
    match (incident, flight.cargo) {
      (:intercepted(stopped), _) => @see_stop(stopped)
      (:launched(impulse, next), _) => {
        match (impulse, next.cargo) {
          (:startled, :thrown(prop)) => @see_release(next.source, prop)
          (:batted, _) => expect next.cargo == flight.cargo and @hands.has((next.source, :violin))
          (:knocked, :thrown(prop)) => expect beat.incidents.has(:collided(prop))
          else => expect impulse == :shoved and next.cargo == :trolley
        }

        @moving.push(next)
      }
      (:caught, :thrown(prop)) => {
        expect not @hands.any(((holder, _)) => holder == flight.target)
        @hands.push((flight.target, prop))
      }
      (:served, _) => @see_release(flight.target, :tray)
      (:stolen(prop), _) => @see_release(flight.target, prop)
      (:accepted, :offered(token)) => @see_release(:edwin, token)
      (:ring_put_on, _) if not beat.incidents.has(:served) => @see_release(flight.target, :ring)
      else => {}
    }
  }

  for prop in Prop.all {
    held = @hands.count(((_, each)) => each == prop)
    expect held + @moving.count(each => each.cargo == :thrown(prop)) <= 1
  }
}

test "in every evening, things come from where they were, and all that's thrown comes down" {
  set_time_limit(120s)
  for arrangement in every_arrangement(3) {
    evening = play(arrangement)
    var onlooker = Onlooker(arrangement)
    for beat in evening.beats {
      expect not beat.incidents.is_empty()
      onlooker.watch(beat)
    }

    expect onlooker.moving.is_empty()
    expect onlooker.hands.all(((holder, prop)) => evening.aftermath.has(holder, prop))
  }
}

test "in every evening, what's set off goes where the waiter was told that it would" {
  set_time_limit(120s)
  for arrangement in every_arrangement(3) {
    for beat in play(arrangement).beats {
      for flight in launched_flights(beat.incidents) {
        expect reflex(arrangement, flight.source)?.target == flight.target
      }
    }
  }
}

test "the order of the adjustments doesn't matter" (adjustments: List<Adjustment>) {
  arrangement = attempted(adjustments)
  changes = arrangement.changes()

  // Two swaps that share a thing make different arrangements in different orders.
  swaps = changes.filter(change => change is :swap(_, _))
  others = changes.filter(change => change is not :swap(_, _))
  expect play(arranged(others.reversed() + swaps)).beats == play(arrangement).beats
}
