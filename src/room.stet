// The room once time is running, and what happens when one thing arrives somewhere.
part ledger

import ./arrangement { Arrangement }
import ./cast { Figure, Prop, Tick }
import ./flight { Cargo, Flight, Reflex, heading, in_flight, reflex, reflexes, starts_in_the_air }

// What the evening can do to a person.
pub type Mark = soaked | alight | singed | gravy | caked | bruised | pinched

pub type Cake = whole | flambeed | ruined

// Why something set off after time resumed.
pub type Impulse = startled | batted | knocked | shoved

// One consequence of an arrival. Those that name nobody are about the arrival's cargo and target.
pub type Incident =
  | launched(Impulse, Flight)
  | intercepted(Flight)
  | caught
  | served  // It landed on the tray, which was then put down.
  | ring_put_on
  | struck
  | doused
  | fizzled
  | missed
  | collided(Prop)
  | lodged  // It glanced off what it collided with, into the chandelier.
  | sunk
  | gong_rung
  | left_to_dog
  | cake_lit
  | cake_decorated
  | cake_squashed
  | toppled
  | wedged
  | cake_delivered
  | stolen(Prop)
  | pounced
  | accepted
  | refused

pub fn launched_flights(incidents: [Incident]) -> List<Flight> {
  claim result.size == launches(incidents)
  claim every now: Tick {
    if launches_after(now, incidents) {
      every flight in result { flight.due > now }
    }
  }

  claim every flight: Flight { result.count_of(flight) == launches_of(flight, incidents) }
  claim every prop: Prop { in_flight(prop, result) == throws(prop, incidents) }
  claim if launches_soundly(incidents) {
    every flight in result { flight.is_sound() and flight.cargo is not :offered(_) }
  }

  var flights = List<Flight>()
  for incident in incidents {
    if incident is :launched(_, flight) { flights.push(flight) }
  }

  flights
}

pub type Room {
  hands: List<(Figure, Prop)>,
  pub readonly reflexes: List<Reflex>,
  pub readonly marks: List<(Figure, Mark)> = [],
  pub readonly cake: Cake = :whole,

  // What each person has safely put down or put on.
  put_by: List<(Figure, Prop)> = [],
  pub readonly engaged_to: List<Figure> = [],
}
  // Only people hold things, and nobody holds two.
  claim every hand in @hands { hand.0.is_person }
  claim every person: Figure { @hands.count(hand => hand.0 == person) <= 1 }
  claim every each in @reflexes { each.figure != :colonel }

pub fn Room.new(arrangement: Arrangement) -> Room {
  claim every each: Reflex {
    result.reflexes.count_of(each) <= if reflex(arrangement, each.figure) == each { 1 } else { 0 }
  }

  claim every prop: Prop {
    result.owners(prop) == if starts_in_the_air(arrangement, prop) { 0 } else { 1 }
  }

  claim every prop: Prop {
    starts_in_the_air(arrangement, prop) or result.hands.has((arrangement.holder(prop), prop))
  }

  var hands = List<(Figure, Prop)>()
  for at, prop in Prop.all {
    invariant every hand in hands {
      hand.0.is_person and Int(hand.1) < at and hand.0 == arrangement.holder(hand.1)
    }

    invariant every person: Figure { hands.count(hand => hand.0 == person) <= 1 }
    invariant every each: Prop {
      hands.count(hand => hand.1 == each)
        == if Int(each) < at and not starts_in_the_air(arrangement, each) { 1 } else { 0 }
    }

    holder = arrangement.holder(prop)
    if heading(arrangement, holder)?.cargo != :thrown(prop) { hands.push((holder, prop)) }
  }

  Room { hands, reflexes: reflexes(arrangement) }
}

pub fn Room.has(self, figure: Figure, prop: Prop) -> Bool {
  @hands.has((figure, prop)) or @put_by.has((figure, prop))
}

pub fn Room.is_marked(self, figure: Figure) -> Bool {
  @marks.any(((marked, _)) => marked == figure)
}

fn Room.held_by(self, figure: Figure) -> Prop? {
  @hands.first_where(((holder, _)) => holder == figure)?.1
}

fn Room.empty_hands(edit self, figure: Figure) {
  claim every prop: Prop {
    @owners(prop)
      == (old self).owners(prop) - if (old self).held_by(figure) == prop { 1 } else { 0 }
  }

  prove every prop: Prop { (@held_by(figure) == prop) == @hands.has((figure, prop)) }
  prove every prop: Prop {
    @hands.filter(hand => hand.0 != figure).count(hand => hand.1 == prop)
      == @hands.count(hand => hand.1 == prop) - if @hands.has((figure, prop)) { 1 } else { 0 }
  } by {
    lets_go_of_one(@hands, figure, prop)
  }

  @hands.retain(((holder, _)) => holder != figure)
}

// Uses up a figure's reflex to send something on its way, if it still has one.
fn Room.launch(edit self, source: Figure, cargo: Cargo, now: Tick) -> Flight? {
  target = @reflexes.remove(try @reflexes.find_where(each => each.figure == source)).target
  Flight { source, cargo, target, due: now + cargo.travel_time() }
}

table mark_left_by(prop: Prop) -> Mark? {
  :tureen                    => :soaked
  :crepe                     => :alight
  :chop                      => :gravy
  :lobster                   => :pinched
  :violin or :tray           => :bruised
  :cork or :ring or :bouquet => none
}

fn is_mouthful(prop: Prop) -> Bool { prop is :chop | :ring | :cork }

// The journey that a figure is still part of, and that disturbing it would cut short. What a person
// has thrown is out of their hands, and flies on whatever happens to them.
fn unfinished_journey(pending: [Flight], figure: Figure) -> Flight? {
  pending.first_where(flight => flight.source == figure and flight.cargo is not :thrown(_))
}

fn interruption(pending: [Flight], figure: Figure) -> List<Incident> {
  if unfinished_journey(pending, figure) is some(flight) { [:intercepted(flight)] } else { [] }
}

// A startled person throws whatever they're holding.
fn Room.startle(edit self, figure: Figure, now: Tick, pending: [Flight]) -> List<Incident> {
  proved require are_sound(pending)
  claim is_orderly(old self, figure, now, pending, result, self)
  claim only_throws(old self, result, self)
  claim every stopped: Flight {
    if result.has(:intercepted(stopped)) { figure == :edwin and stopped.cargo is :offered(_) }
  }

  prop = @held_by(figure) else return []
  flight = @launch(figure, :thrown(prop), now) else return []
  @empty_hands(figure)
  interruption(pending, figure) + [:launched(:startled, flight)]
}

fn Room.ring_gong(edit self, now: Tick, pending: [Flight]) -> List<Incident> {
  proved require are_sound(pending)
  claim is_orderly(old self, :gong, now, pending, result, self)
  claim every cargo: Cargo { conserves(old self, cargo, result, self) }

  var incidents: List<Incident> = [:gong_rung]
  for at, figure in Figure.all {
    invariant is_orderly(old self, :gong, now, pending, incidents, self)
    invariant every cargo: Cargo { conserves(old self, cargo, incidents, self) }
    invariant every stopped: Flight {
      at > Int(Figure.edwin) or not incidents.has(:intercepted(stopped))
    }

    incidents += @startle(figure, now, pending)
  }

  incidents
}

// Soup puts out a fire, whichever of the two comes first.
fn Room.strike(edit self, person: Figure, prop: Prop) -> List<Incident> {
  mark = mark_left_by(prop) else return [:struck]
  if mark == :alight and @marks.has((person, :soaked)) { return [:fizzled] }
  @marks.push((person, mark))
  if mark == :soaked and @marks.find((person, :alight)) is some(at) {
    @marks[at] = (person, :singed)
    return [:struck, :doused]
  }

  [:struck]
}

// Whoever is hit is startled too.
fn Room.hit(edit self, person: Figure, prop: Prop, now: Tick, pending: [Flight]) -> List<Incident> {
  proved require are_sound(pending)
  claim is_orderly(old self, person, now, pending, result, self)
  claim conserves(old self, :thrown(prop), result, self)

  blow = @strike(person, prop)
  blow + @startle(person, now, pending)
}

fn Room.engage(edit self, person: Figure, token: Prop) {
  @engaged_to.push_unique(person)
  @put_by.push((person, token))
}

// The two ways for a thing to reach someone safely.
type Catch = in_hand | on_tray

// Beatrice doesn't wait to be asked. If the ring reaches her safely, she puts it on and is engaged.
fn Room.take_safely(edit self, person: Figure, prop: Prop, how: Catch) -> List<Incident> {
  proved require person.is_person and @held_by(person) is none

  if person == :beatrice and prop == :ring {
    @engage(person, prop)
    return [:ring_put_on]
  }

  match how {
    :in_hand => @hands.push((person, prop))
    :on_tray => @put_by.push((person, prop))
  }

  []
}

// Empty hands catch a thing, the tray receives it and the violin bats it on. Anyone else is hit.
fn Room.reach_person(
  edit self,
  person: Figure,
  prop: Prop,
  now: Tick,
  pending: [Flight],
) -> List<Incident> {
  proved require person.is_person and are_sound(pending)
  claim is_orderly(old self, person, now, pending, result, self)
  claim conserves(old self, :thrown(prop), result, self)

  // The Colonel can't catch while he's tipping, and any blow rocks him upright.
  if person == :colonel and unfinished_journey(pending, person) is some(fall) {
    return @strike(person, prop) + [:intercepted(fall)]
  }

  // Someone who's on fire is too busy to do anything about it.
  if @marks.has((person, :alight)) { return @hit(person, prop, now, pending) }

  match @held_by(person) {
    none => [Incident.caught] + @take_safely(person, prop, :in_hand)
    some(:tray) => {
      @empty_hands(person)
      @put_by.push((person, :tray))
      [Incident.served] + @take_safely(person, prop, :on_tray) + interruption(pending, person)
    }
    some(held) => {
      if held == :violin and @launch(person, :thrown(prop), now) is some(flight) {
        return [Incident.launched(:batted, flight)] + interruption(pending, person)
      }

      @hit(person, prop, now, pending)
    }
  }
}

fn Room.reach_midair(edit self, now: Tick, pending: [Flight]) -> List<Incident> {
  claim is_orderly(old self, :midair, now, pending, result, self)
  claim every prop: Prop { conserves(old self, :thrown(prop), result, self) }

  passing = pending.first_where(flight => flight.source == :midair) else return [:missed]
  :thrown(prop) = passing.cargo else panic("only props fly through midair")

  // If it's been knocked once already, it's on its way down.
  falling = @launch(:midair, passing.cargo, now) else return [:missed]
  [:collided(prop), :intercepted(passing), :launched(:knocked, falling), :lodged]
}

fn Room.reach_cake(edit self, prop: Prop) -> Incident {
  if @cake == :ruined { return :cake_squashed }
  match prop {
    :cork | :ring | :bouquet => :cake_decorated
    :crepe => {
      @cake = :flambeed
      :cake_lit
    }
    :tureen | :lobster | :chop | :violin | :tray => {
      @cake = :ruined
      :cake_squashed
    }
  }
}

fn Room.receive(
  edit self,
  target: Figure,
  prop: Prop,
  now: Tick,
  pending: [Flight],
) -> List<Incident> {
  proved require are_sound(pending)
  claim is_orderly(old self, target, now, pending, result, self)
  claim conserves(old self, :thrown(prop), result, self)

  match target {
    :midair => @reach_midair(now, pending)
    :dog => [Incident.left_to_dog] + interruption(pending, target)
    :trolley => [@reach_cake(prop)]
    :tank => [:sunk]
    :gong => @ring_gong(now, pending)
    :bottle => panic("nothing can be aimed at the bottle")
    :edwin | :beatrice | :aunt | :colonel | :critic | :violinist | :chef | :head_waiter =>
      @reach_person(target, prop, now, pending)
  }
}

fn Room.topple_colonel(edit self, target: Figure, now: Tick, pending: [Flight]) -> List<Incident> {
  proved require are_sound(pending)
  claim is_orderly(old self, target, now, pending, result, self)
  claim conserves(old self, :colonel, result, self)

  @marks.push((:colonel, :bruised))
  var incidents: List<Incident> = [:toppled]
  match target {
    :trolley => if @launch(:trolley, :trolley, now) is some(roll) {
      incidents.push(:launched(:shoved, roll))
    }
    :tank => @marks.push((:colonel, :soaked))
    :gong => incidents += @ring_gong(now, pending)
    else => panic("the chair can only fall on furniture")
  }

  incidents
}

// Nobody can catch a trolley, but it can prop up a chair.
fn Room.stop_trolley(edit self, person: Figure, now: Tick, pending: [Flight]) -> List<Incident> {
  proved require are_sound(pending)
  claim is_orderly(old self, person, now, pending, result, self)
  claim conserves(old self, :trolley, result, self)

  if person == :colonel and unfinished_journey(pending, person) is some(fall) {
    return [:wedged, :intercepted(fall)]
  }

  @cake = :ruined
  @marks.push((person, :caked))
  [Incident.cake_delivered] + @startle(person, now, pending)
}

fn Room.land_dog(edit self, person: Figure, now: Tick, pending: [Flight]) -> List<Incident> {
  proved require are_sound(pending)
  claim is_orderly(old self, person, now, pending, result, self)
  claim conserves(old self, :dog, result, self)

  held = @held_by(person) else return [:caught]
  if not is_mouthful(held) { return [Incident.pounced] + @startle(person, now, pending) }
  @empty_hands(person)
  [Incident.stolen(held)] + interruption(pending, person)
}

// Anyone will have Edwin, with any token, unless they're in no state to be asked.
fn Room.propose(edit self, person: Figure, token: Prop) -> List<Incident> {
  proved require @is_holding(:edwin, token)
  claim conserves(old self, :offered(token), result, self)
  claim @reflexes == old @reflexes
  claim result == [:refused] or result == [:accepted] or result == [:accepted, :ring_put_on]

  if @is_marked(person) { return [:refused] }
  @empty_hands(:edwin)
  @engage(person, token)
  if @held_by(person) != :ring { return [:accepted] }
  @empty_hands(person)
  @engage(person, :ring)
  [:accepted, :ring_put_on]
}

// What happens when a flight arrives, in order. `pending` is everything else that's on its way.
pub fn Room.arrive(edit self, flight: Flight, pending: [Flight]) -> List<Incident> {
  proved require are_sound(pending)
  proved require if flight.cargo is :offered(token) {
    @is_holding(:edwin, token) and every other in pending { other.cargo is not :offered(_) }
  }

  claim is_orderly(old self, flight.target, flight.due, pending, result, self)
  claim conserves(old self, flight.cargo, result, self)

  match flight.cargo {
    :thrown(prop) => @receive(flight.target, prop, flight.due, pending)
    :offered(token) => @propose(flight.target, token)
    :colonel => @topple_colonel(flight.target, flight.due, pending)
    :dog => @land_dog(flight.target, flight.due, pending)
    :trolley => @stop_trolley(flight.target, flight.due, pending)
  }
}
