// Follows an evening as an onlooker would, knowing only how the room stood and what each beat says.
// It never looks inside the Room, so tests can hold the Room and the prose to what it saw.
import ./arrangement { Arrangement }
import ./cast { Figure, Prop }
import ./evening { Beat }
import ./flight { Flight, heading }
import ./room { Impulse, Incident }

// `put_by` is put down or put on, and `landed` is out of play where it hit.
pub type Spot = held(Figure) | flying | put_by(Figure) | landed(Figure)

pub type Onlooker {
  spots: List<Spot> = [],

  // These are in the order that they set off.
  pub readonly moving: List<Flight> = [],
  pub readonly alight: List<Figure> = [],
  throwers: List<Figure> = [],
}

pub fn Onlooker.new(arrangement: Arrangement) -> Onlooker {
  var onlooker = Onlooker { moving: Figure.all.filter_map(figure => heading(arrangement, figure)) }
  for prop in Prop.all {
    is_flying = onlooker.moving.any(flight => flight.cargo == :thrown(prop))
    onlooker.spots.push(if is_flying { :flying } else { :held(arrangement.holder(prop)) })
    if is_flying { onlooker.throwers.push(arrangement.holder(prop)) }
  }

  onlooker
}

pub fn Onlooker.spot(self, prop: Prop) -> Spot { @spots[Int(prop)] }

pub fn Onlooker.held_by(self, figure: Figure) -> Prop? {
  Prop.all.first_where(prop => @spot(prop) == :held(figure))
}

pub fn Onlooker.has_throw_left(self, person: Figure) -> Bool {
  person != :colonel and not @throwers.has(person)
}

fn Onlooker.see_move(edit self, prop: Prop, from: Spot, to: Spot) {
  expect @spot(prop) == from
  if to is :held(catcher) { expect @held_by(catcher) is none }
  @spots[Int(prop)] = to
}

fn Onlooker.see_stop(edit self, flight: Flight) {
  _ = @moving.remove(@moving.find(flight) else panic("{flight} wasn't moving"))
}

fn Onlooker.see_launch(edit self, impulse: Impulse, next: Flight, beat: Beat) {
  match (impulse, next.cargo) {
    (:startled, :thrown(prop)) => @see_move(prop, :held(next.source), :flying)
    (:batted, _) => expect next.cargo == beat.flight.cargo and @held_by(next.source) == :violin
    (:knocked, :thrown(prop)) => expect beat.incidents.has(:collided(prop))
    else => expect impulse == :shoved and next.cargo == :trolley
  }

  if next.source.is_person { expect @has_throw_left(next.source) }
  @throwers.push(next.source)
  @moving.push(next)
}

fn Onlooker.see(edit self, incident: Incident, beat: Beat) {
  target = beat.flight.target
  if incident == :struck and beat.flight.cargo == :thrown(:crepe) { @alight.push(target) }
  if incident == :doused { @alight.retain(person => person != target) }
  match (incident, beat.flight.cargo) {
    (:intercepted(stopped), _) => @see_stop(stopped)
    (:launched(impulse, next), _) => @see_launch(impulse, next, beat)
    (:caught, :thrown(prop)) => @see_move(prop, :flying, :held(target))
    (:served, :thrown(prop)) => {
      @see_move(:tray, :held(target), :put_by(target))
      @see_move(prop, :flying, :put_by(target))
    }
    (:stolen(prop), _) => @see_move(prop, :held(target), :landed(:dog))
    (:accepted, :offered(token)) => @see_move(token, :held(:edwin), :put_by(target))
    (:ring_put_on, _) => {
      from: Spot = if beat.incidents.has(:served) { :put_by(target) } else { :held(target) }
      @see_move(:ring, from, :put_by(target))
    }
    (_, :thrown(prop)) if is_landing(incident) => @see_move(prop, :flying, :landed(target))
    else => {}
  }
}

fn is_landing(incident: Incident) -> Bool {
  incident is :struck | :fizzled | :missed | :lodged | :sunk | :gong_rung | :left_to_dog
    or incident is :cake_lit | :cake_decorated | :cake_squashed
}

pub fn Onlooker.watch(edit self, beat: Beat) {
  flight = beat.flight
  expect not beat.incidents.is_empty()

  // The soonest arrives next, and of two that are due together, the one that set off first.
  expect @moving.all(other => flight.due <= other.due)
  expect @moving.first_where(other => other.due == flight.due) == flight
  @see_stop(flight)
  if flight.cargo is :offered(token) { expect @held_by(:edwin) == token }
  for incident in beat.incidents { @see(incident, beat) }

  // A thing is on one flight if it was last seen in the air, and otherwise on none.
  for prop in Prop.all {
    flights = @moving.count(each => each.cargo == :thrown(prop))
    expect flights == if @spot(prop) == :flying { 1 } else { 0 }
  }

  expect @moving.all(other => flight.due <= other.due)
}
