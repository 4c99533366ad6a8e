import ./evening { Beat, play }
import ./helpers { arranged, every_arrangement }
import ./onlooker { Onlooker }
import ./room { Impulse, Room }

test "forecasts follow the adjustments" {
  expect forecast(Arrangement.as_found(), :midair)
    == "The tureen is heading for Beatrice, and will get there in 0.56 seconds."
  expect forecast(arranged([:swap(:ring, :crepe), :turn(:chef, :tank)]), :chef)
    == "If the chef is startled while he still has the ring, he will throw it at the aquarium."
  expect forecast(Arrangement.as_found(), :trolley)
    == "If anyone falls on the cake trolley, it will roll toward the critic."
  expect forecast(arranged([:nudge(:trolley, :forward)]), :trolley)
    == "The cake trolley is rolling toward the critic, and will get there in 0.30 seconds."
  expect forecast(Arrangement.as_found(), :gong) is none
}

test "in every evening, the words of each forecast come true unless it's intercepted" {
  set_time_limit(120s)
  for arrangement in every_arrangement(3) {
    beats = play(arrangement).beats
    for figure in Figure.all {
      words = forecast(arrangement, figure) else continue
      first = beats.first_where(beat => beat.flight.source == figure)?.flight
      if words.starts_with("If") {
        if first is some(flight) { expect words.ends_with(" {flight.target.title}.") }
      } else if not beats.any(
        beat => beat.incidents.any(
          incident => incident is :intercepted(stopped) and stopped.source == figure
        )
      ) {
        flight = first else panic("nothing came of: {words}")
        expect words.starts_with(capitalized(cargo_title(flight.cargo)))
        expect words.ends_with(
          " {flight.target.title}, and will get there in {seconds(flight.due)}."
        )
      }
    }
  }
}

// What this beat sent off for this reason, from this figure.
fn sent(beat: Beat, impulse: Impulse, source: Figure) -> Flight? {
  for incident in beat.incidents {
    if incident is :launched(why, flight) and why == impulse and flight.source == source {
      return flight
    }
  }

  none
}

fn startles(beat: Beat, person: Figure) -> Bool {
  is_blow = beat.incidents.any(each => each is :struck | :fizzled | :pounced | :cake_delivered)
  beat.incidents.has(:gong_rung) or (is_blow and beat.flight.target == person)
}

fn is_thrown_at(beat: Beat, figure: Figure) -> Bool {
  beat.flight.cargo is :thrown(_) and beat.flight.target == figure
}

// Shows `check` each beat of each evening, along with how things stood just before it.
fn for_every_beat(check: fn(Onlooker, Beat)) {
  for arrangement in every_arrangement(3) {
    var onlooker = Onlooker(arrangement)
    for beat in play(arrangement).beats {
      check(onlooker, beat)
      onlooker.watch(beat)
    }
  }
}

// Each of these tests quotes the promise that it checks, so that neither can change alone.

test "the gong and the violin both say how a throw is spent" {
  expect each(portrait(:gong), close_up(:violin)).ends_with(
    "Each person has just one throw, and spends it by throwing, by batting or by being nudged into letting go. The Colonel has none."
  )
}

test "the gong keeps its promise" {
  set_time_limit(120s)
  expect portrait(:gong)
    .contains("everyone with a throw left would throw whatever they were holding")
  for_every_beat((before, beat) => if beat.flight.target == :gong {
    for person in Figure.all {
      prop = if before.has_throw_left(person) { before.held_by(person) } else { none }
      expect sent(beat, :startled, person)?.cargo == prop.map(held => Cargo.thrown(held))
    }
  })
}

test "the violin keeps its promise" {
  set_time_limit(120s)
  expect close_up(:violin)
    .contains("Whoever holds it with a throw left will bat the next thing that's thrown at them")
  for_every_beat((before, beat) => {
    if before.spot(:violin) is :held(person) and is_thrown_at(beat, person) {
      expect (sent(beat, :batted, person) is not none) == before.has_throw_left(person)
    }
  })
}

test "the violinist has batted the cork, so the gong leaves him his violin" {
  beats = play(arranged([:turn(:colonel, :gong)])).beats
  crash = beats.first_where(beat => beat.flight.target == :gong) else panic("it wasn't rung")
  expect sent(beats[0], :batted, :violinist) is not none
  expect sent(crash, :startled, :violinist) is none and sent(crash, :startled, :aunt) is not none
}

test "Beatrice has thrown the bouquet, so she catches the violin but doesn't bat the tray" {
  beats = play(arranged([:turn(:bottle, :gong), :turn(:violinist, :beatrice)])).beats
  at_beatrice = beats.filter(beat => is_thrown_at(beat, :beatrice))
  expect sent(beats[0], :startled, :beatrice)?.cargo == :thrown(:bouquet)
  expect at_beatrice[0].flight.cargo == :thrown(:violin) and at_beatrice[0].incidents == [:caught]
  expect at_beatrice[1].flight.cargo == :thrown(:tray) and at_beatrice[1].incidents == [:struck]
}

test "the tray keeps its promise" {
  set_time_limit(120s)
  expect close_up(:tray).contains("the first thing thrown at them lands on it safely")
  for_every_beat((before, beat) => {
    if before.spot(:tray) is :held(person) and is_thrown_at(beat, person) {
      expect beat.incidents[0] == :served
    }
  })
}

test "empty hands keep their promise, and so does the Colonel's chair" {
  set_time_limit(120s)
  expect portrait(:beatrice)
    .contains("anyone who isn't tipping or on fire, she could catch anything that's thrown")
  expect portrait(:colonel)
    .contains("the slightest tap, or something wedged behind him, would set him right")
  for_every_beat((before, beat) => {
    person = beat.flight.target
    if person == :colonel
        and before.moving.first_where(each => each.cargo == :colonel) is some(fall) {
      expect beat.incidents.has(:intercepted(fall)) and not beat.incidents.has(:caught)
    } else if person.is_person and is_thrown_at(beat, person) {
      can_catch = before.held_by(person) is none and not before.alight.has(person)
      expect beat.incidents.has(:caught) == can_catch
    }
  })
}

test "the dog keeps his promises" {
  set_time_limit(120s)
  expect portrait(:dog)
    .contains("steal a mouthful so neatly that nobody jumps, but anything larger")
  expect portrait(:dog).contains("easily distracted")
  for_every_beat((before, beat) => {
    person = beat.flight.target
    if beat.flight.cargo == :dog and before.held_by(person) is some(prop) {
      if prop is :chop | :ring | :cork {
        expect beat.incidents[0] == :stolen(prop) and sent(beat, :startled, person) is none
      } else {
        expect beat.incidents[0] == :pounced
      }
    }

    if person == :dog and before.moving.first_where(each => each.cargo == :dog) is some(leap) {
      expect beat.incidents.has(:intercepted(leap))
    }
  })
}

test "what's knocked out of the air comes down on the head waiter" {
  set_time_limit(120s)
  expect portrait(:midair).contains("head waiter. Anything knocked out of it will come down on him")
  for_every_beat(
    (_, beat) => for incident in beat.incidents {
      if incident is :launched(:knocked, falling) { expect falling.target == :head_waiter }
      if incident is :intercepted(stopped) and stopped.source == :midair {
        expect stopped.target != :head_waiter
      }
    }
  )
}

test "the cork and the bouquet hurt nobody" {
  expect close_up(:cork).contains("Too small to hurt") and close_up(:bouquet).contains("harmless")
  flight = Flight {
    source: :bottle,
    cargo: :thrown(each(Prop.cork, :bouquet)),
    target: each(Figure.all.filter(figure => figure.is_person)),
    due: 10,
  }

  var room = Room(Arrangement.as_found())
  for _ in 0..3 { _ = room.arrive(flight, []) }
  expect room.marks.is_empty()
}

// Holds what examining a figure says that it would do to what it does, for as long as it still has
// what it began with.
fn check_prospects(arrangement: Arrangement, figure: Figure, beats: [Beat]) {
  words = prospects(arrangement, figure)
  they = pronouns(figure).they
  first_prop = arrangement.load(figure)
  var onlooker = Onlooker(arrangement), has_batted = false
  for beat in beats {
    if figure.is_person and onlooker.held_by(figure) != first_prop { return }
    if words.contains("will be batted") and is_thrown_at(beat, figure) and not has_batted {
      flight = sent(beat, :batted, figure) else panic("nothing came of: {words}")
      expect words.contains("at {flight.target.title}. The first thing thrown at {figure.title} ")
      has_batted = true
    }

    is_due = if figure == :edwin {
      onlooker.moving.any(each => each.cargo is :offered(_))
    } else {
      not (has_batted and words.contains("before {they} has batted anything"))
    }

    if words.contains("is startled") and startles(beat, figure) and is_due {
      flight = sent(beat, :startled, figure) else panic("nothing came of: {words}")
      expect flight.cargo is :thrown(prop) and prop == first_prop
      expect words.contains(" at {flight.target.title}.")
    }

    if words.contains("it will roll")
        and beat.flight.cargo == :colonel
        and beat.flight.target == figure {
      flight = sent(beat, :shoved, figure) else panic("nothing came of: {words}")
      expect words.contains("it will roll toward {flight.target.title}.")
    }

    onlooker.watch(beat)
  }
}

test "in every evening, whoever is startled, thrown at or fallen on does as was foretold" {
  set_time_limit(120s)
  for arrangement in every_arrangement(3) {
    beats = play(arrangement).beats
    for figure in Figure.all { check_prospects(arrangement, figure, beats) }
  }
}

test "a forecast says what it depends on" {
  expect prospects(Arrangement.as_found(), :violinist).starts_with(
    "If the violinist is startled before he has batted anything, he will throw the violin at the chef. The first thing thrown at the violinist while he still has the violin will be batted that way instead."
  )
  expect prospects(Arrangement.as_found(), :edwin).contains(
    "If Edwin is startled while he's offering it, it will go over his shoulder at the aquarium."
  )
}

test "a violin that nobody holds isn't said to bat" {
  expect not prospects(
    arranged([:swap(:violin, each(Prop.tureen, :cork))]),
    each(Figure.midair, :bottle),
  ).contains("batted")
}

test "a place shows what's there now" {
  expect describe_place(arranged([:swap(:tureen, :tray), :nudge(:head_waiter, :forward)]), :aisle)
    .contains("The tray hangs in midair. The head waiter has just lost hold of the tureen.")
}

test "the map is a rectangle that marks where the waiter is" {
  map = draw_map(each(Place.all))
  expect map.count("(you)") == 1 and map.lines().all(line => line.size == 76)
}
