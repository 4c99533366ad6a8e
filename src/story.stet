// Tells an evening as one sentence, with a clause for each arrival and a phrase for each incident.
import ./cast { Figure, Prop }
import ./evening { Beat, Evening }
import ./flight { Flight }
import ./room { Impulse, Incident }
import ./wording { cargo_title, pronouns }

table travel(prop: Prop) -> Str {
  :tureen  => "completes a stately somersault and descends upon"
  :cork    => "whistles across to"
  :ring    => "goes twinkling over to"
  :bouquet => "sails, moulting, over to"
  :lobster => "travels claws first to"
  :chop    => "spins, trailing gravy, over to"
  :violin  => "cartwheels, humming to itself, over to"
  :crepe   => "flaps, blazing, over to"
  :tray    => "skims like a discus up to"
}

// What a person does on being startled, up to the verb for throwing.
table outburst(person: Figure) -> Str {
  :edwin       => "yelps and jerks"
  :beatrice    => "shrieks and bowls"
  :aunt        => "says a word she picked up in Cairo and slings"
  :critic      => "is lost for an adjective and hurls"
  :violinist   => "cries out for his mother and launches"
  :chef        => "invokes Escoffier and tosses"
  :head_waiter => "flinches for the first time since 1904 and lets fly with"
  else         => "throws"
}

table kindling(person: Figure) -> Str {
  :edwin     => "hair oil"
  :beatrice  => "sash"
  :aunt      => "ostrich feathers"
  :colonel   => "moustache"
  :critic    => "notes"
  :violinist => "artistic forelock"
  :chef      => "tall white hat"
  else       => "side whiskers"
}

table outfit(person: Figure) -> Str {
  :edwin     => "hired dinner jacket"
  :beatrice  => "new dress"
  :aunt      => "ancestral lace"
  :colonel   => "medals"
  :critic    => "tweeds"
  :violinist => "cummerbund"
  :chef      => "clean whites"
  else       => "famous shirt front"
}

fn blow(prop: Prop, person: Figure) -> Text {
  words = pronouns(person)
  match prop {
    :tureen => " and empties four pints of mock turtle soup over {words.their} {outfit(person)}"
    :cork => " and raps {words.them} smartly behind the ear"
    :ring => " and pings off {words.their} forehead and down a crack in the floorboards"
    :bouquet => " and bursts in {words.their} face like a small wedding"
    :lobster => " and takes a firm hold of {words.their} nose"
    :chop => " and slides thoughtfully down {words.their} {outfit(person)}"
    :violin => " and meets {words.their} skull on a perfect open G"
    :crepe => " and sets light to {words.their} {kindling(person)}"
    :tray => " and rings on {words.their} head like noon"
  }
}

table grip(prop: Prop) -> Str {
  :tureen  => "by both handles without losing a drop"
  :cork    => "between finger and thumb"
  :ring    => "an inch above the carpet"
  :bouquet => "like a bridesmaid"
  :lobster => "by the safe end"
  :chop    => "by its paper frill"
  :violin  => "under the chin"
  :crepe   => "in a napkin, still blazing"
  :tray    => "on five fingertips"
}

table catching_style(person: Figure) -> Str {
  :beatrice => "has not kept wicket for nothing and takes it"
  :colonel  => "has been under heavier fire than this and fields it"
  :edwin    => "has never caught anything but measles and somehow gets it"
  :aunt     => "does not trouble to look up and takes it"
  :critic   => "misses nothing and receives it"
  :chef     => "has had worse thrown at him and catches it"
  else      => "has both hands free and catches it"
}

table dogs_answer(prop: Prop) -> Str {
  :tureen  => "climbs in and begins drinking his way to the bottom"
  :cork    => "snaps it up and retires to kill it"
  :ring    => "swallows it"
  :bouquet => "goes through it like a circus hoop and comes out garlanded"
  :lobster => "has met his match at last and is ridden away under a table"
  :chop    => "has always believed that this would happen one day"
  :violin  => "takes it for a rival and sees it off the premises"
  :crepe   => "sneezes it out and eats it"
  :tray    => "boards it and toboggans away toward the cloakroom"
}

table splash(prop: Prop) -> Str {
  :tureen  => " and goes down with all hands"
  :cork    => " and bobs there"
  :ring    => " and sinks, winking, to where a lobster tries it on"
  :bouquet => " and floats there like a tribute to those lost at sea"
  :lobster => " and slips in among its relations without a word"
  :chop    => " and is divided among the residents"
  :violin  => " and puts out to sea"
  :crepe   => " and goes out with a sigh"
  :tray    => " and skips twice before it sinks"
}

fn acceptance(person: Figure, token: Prop) -> Text {
  match person {
    :beatrice if token == :ring => ", who says yes before he has reached the verb"
    :beatrice => ", who looks at {token.title}, and at Edwin, and says yes anyway"
    :aunt => ", who has waited forty years to be asked and is not going to quibble"
    else => ", who finds the delivery overdone but the sentiment fresh, and accepts"
  }
}

fn interception(stopped: Flight) -> Text {
  match stopped.cargo {
    :offered(_) => " (and there goes the proposal)"
    :colonel => ", which rocks his chair back onto all four legs"
    :dog => ", forgetting all about {stopped.target.title}"
    :thrown(_) | :trolley => ", knocking it off its course for {stopped.target.title}"
  }
}

fn departure(impulse: Impulse, flight: Flight, struck: Figure) -> Text {
  thrower = flight.source
  target = flight.target.title
  way = if thrower == :edwin { "over his shoulder at {target}" } else { "at {target}" }
  match impulse {
    :startled => {
      subject = if thrower == struck {
        "so that {pronouns(thrower).they}"
      } else {
        "and {thrower.title}"
      }

      ", {subject} {outburst(thrower)} {cargo_title(flight.cargo)} {way}"
    }
    :batted => ", who plays it off the back of the violin {way}"
    :knocked => " and straight down {way}"
    :shoved if flight.target == :colonel =>
      ", sending it around the room and back like a tram toward {target}"
    :shoved => ", sending it off like a tram toward {target}"
  }
}

fn prop_of(flight: Flight) -> Prop {
  match flight.cargo {
    :thrown(prop) | :offered(prop) => prop
    :colonel | :dog | :trolley => panic("this incident only happens to props")
  }
}

// The Colonel's fall always sets the trolley off, unless a nudge has done so first.
fn finds_trolley_rolling(fall: Beat) -> Bool {
  not fall.incidents.any(incident => incident is :launched(:shoved, _))
}

// The trolley may have been nudged away before the Colonel gets to it.
fn crash(beat: Beat, earlier: [Beat]) -> Str {
  match beat.flight.target {
    :tank => " and submerges to the spurs"
    :trolley if earlier.any(each => each.flight.cargo == :trolley) =>
      ", which has rebounded just in time to receive him"
    :trolley if finds_trolley_rolling(beat) => ", just catching its tail as it leaves"
    else => " with a noise like a dropped drawer of cutlery"
  }
}

fn happened_to(figure: Figure, incident: Incident, beats: [Beat]) -> Bool {
  beats.any(beat => beat.flight.target == figure and beat.incidents.has(incident))
}

fn phrase(incident: Incident, beat: Beat, earlier: [Beat]) -> Text {
  flight = beat.flight
  target = flight.target
  words = pronouns(target)
  match incident {
    :launched(impulse, next) => departure(impulse, next, target)
    :intercepted(stopped) => interception(stopped)
    :caught if flight.cargo == :dog => ", who tucks him under one arm like a parcel"
    :caught => ", who {catching_style(target)} {grip(prop_of(flight))}"
    :served =>
      " and lands dead centre on the tray, which {words.they} sets down as if it had been ordered"
    :ring_put_on if flight.cargo is :offered(_) =>
      ", and puts on the ring that she happens to be holding"
    :ring_put_on if happened_to(target, :accepted, earlier) =>
      ", and has it on her finger, which makes it official"
    :ring_put_on if happened_to(target, :refused, earlier) =>
      ", and has it on her finger and finds that now will do after all"
    :ring_put_on => ", and has it on her finger and the answer out before anyone can ask"
    :struck => blow(prop_of(flight), target)
    :doused => ", which does at least put out {words.their} {kindling(target)}"
    :fizzled => ", who is by now too wet to burn"
    :missed => ", finds that it has just missed everything, and lodges in the chandelier"
    :collided(prop) => " and meets {prop.title} there"
    :lodged => ", while {prop_of(flight).title} lodges in the chandelier"
    :sunk => splash(prop_of(flight))
    :gong_rung if flight.cargo == :colonel => ", and the gong says BONG"
    :gong_rung => ", which says BONG"
    :left_to_dog if happened_to(target, :left_to_dog, earlier) =>
      ", who is back for more and {dogs_answer(prop_of(flight))}"
    :left_to_dog => ", who {dogs_answer(prop_of(flight))}"
    :cake_lit => " and drapes itself over the cake, which browns beautifully"
    :cake_decorated => " and settles on the top tier as though it were in the recipe"
    :cake_squashed => " and buries itself in what was lately a cake"
    :toppled => crash(beat, earlier)
    :wedged => " and wedges itself under him"
    :cake_delivered => " and stops, though the cake does not, until all three tiers have met {words.their} {outfit(target)}"
    :stolen(prop) =>
      ", lifts {prop.title} out of {words.their} hand in passing and swallows it whole"
    :pounced => " and goes for {words.their} ear with his tongue"
    :accepted => {
      token = prop_of(flight)
      acceptance(target, token)
        + if token == :ring { "" } else { ", and sets {token.title} down beside her" }
    }
    :refused if happened_to(target, :ring_put_on, earlier) =>
      ", who is already wearing his ring and says, \"Once will do, Edwin\""
    :refused => ", who looks down at herself and says, \"Not now, Edwin\""
  }
}

// The first words about an arrival, which always name what arrived and where.
fn arrival(flight: Flight, earlier: [Beat]) -> Text {
  target = flight.target.title
  match flight.cargo {
    :offered(token) => "Edwin gets to \"Will you\" and holds out {token.title} to {target}"
    :colonel => "the Colonel, chair and all, goes over backward into {target}"
    :dog => "the Pekingese comes in, ears streaming, to land on {target}"
    :trolley => "the cake trolley rattles up to {target}"
    :thrown(prop) if earlier.any(beat => beat.flight.cargo == flight.cargo) =>
      "{prop.title}, off again, reaches {target}"
    :thrown(prop) if flight.source.is_person and not earlier.any(beat => sets_off(beat, flight)) =>
      "{prop.title} slips away from {flight.source.title} and {travel(prop)} {target}"
    :thrown(prop) => "{prop.title} {travel(prop)} {target}"
  }
}

fn sets_off(beat: Beat, flight: Flight) -> Bool {
  beat.incidents.any(incident => incident is :launched(_, next) and next == flight)
}

const links: List<Text> = [
  "and meanwhile",
  "by which time",
  "and before anyone can breathe",
  "and a blink later",
  "and now",
  "after which",
  "and on top of that",
]

// The words that lead into an arrival, which say how it stands to the one before.
fn link(flight: Flight, earlier: [Beat]) -> Text {
  previous = earlier.last() else return "Time resumes, and"
  if previous.flight.due == flight.due {
    return if earlier.size % 2 == 0 { ", and in the same instant" } else { ", even as" }
  }

  if sets_off(previous, flight) {
    return if earlier.size % 2 == 0 { ", and sure enough" } else { ", whereupon" }
  }

  ", {links[earlier.size % links.size]}"
}

pub fn tell(evening: Evening) -> Text uses nothing {
  var story = ""
  for at, beat in evening.beats {
    earlier = evening.beats[..at]
    story += "{link(beat.flight, earlier)} {arrival(beat.flight, earlier)}"
    for incident in beat.incidents { story += phrase(incident, beat, earlier) }
  }

  if evening.aftermath.marks.is_empty() {
    story + ", and the room, on reflection, goes on with its dinner."
  } else {
    story + ", and somewhere, in the silence, a teaspoon stops spinning."
  }
}
