// Judges an evening: a star for each thing that went right, and a name for how it ended.
import ./cast { Figure }
import ./evening { Evening }
import ./flight { Cargo }
import ./room { Incident, Mark }

pub table Goal | wish: Str {
  engagement   | "Beatrice gets the ring, and has Edwin to herself"
  review       | "The critic gets her soup, and nothing worse"
  cake         | "The cake survives"
  dress        | "Beatrice's new dress survives"
  peace        | "Nobody is hurt or left wearing the dinner"
}

fn stains(mark: Mark) -> Bool { mark is not :bruised | :pinched }

pub fn Goal.is_met(self, evening: Evening) -> Bool {
  room = evening.aftermath
  match self {
    :engagement => room.engaged_to == [:beatrice] and room.has(:beatrice, :ring)
    :review => room.has(:critic, :tureen) and not room.is_marked(:critic)
    :cake => room.cake != :ruined
    :dress => not room.marks.any(((person, mark)) => person == :beatrice and stains(mark))
    :peace => room.marks.is_empty()
  }
}

pub fn stars(evening: Evening) -> Int { Goal.all.count(goal => goal.is_met(evening)) }

// An evening gets the first ending here that fits it.
pub table Ending | title: Str {
  perfect        | "Nothing Whatever Happened"
  two_fiancees   | "An Embarrassment of Fiancées"
  aunt_engaged   | "The Wrong Miss Lark"
  critic_engaged | "A Favourable Notice"
  odd_token      | "It's the Thought That Counts"
  ring_swallowed | "A Three-Day Wait"
  ring_caught    | "Caught Behind"
  fire_brigade   | "Soup to the Rescue"
  new_dessert    | "Gâteau Accident"
  juggling       | "The Flying Circus"
  colonel_dunked | "Naval Manoeuvres"
  lobster_home   | "The Lobster's Night Off"
  not_now        | "Not Now, Edwin"
  engaged        | "Yes, on the Whole"
  catastrophe    | "The Full Catastrophe"
  muddle         | "Least Said, Soonest Mended"
}

fn count_of(evening: Evening, incident: Incident) -> Int {
  evening.beats.count(beat => beat.incidents.has(incident))
}

fn arrives(evening: Evening, cargo: Cargo, target: Figure) -> Bool {
  evening.beats.any(beat => beat.flight.cargo == cargo and beat.flight.target == target)
}

// Someone who is too wet to burn may owe it to the aquarium.
fn soup_beats_fire(evening: Evening) -> Bool {
  var in_the_soup = List<Figure>()
  for beat in evening.beats {
    person = beat.flight.target
    if beat.flight.cargo == :thrown(:tureen) and beat.incidents.has(:struck) {
      in_the_soup.push(person)
    }

    if in_the_soup.has(person) and beat.incidents.any(each => each is :doused | :fizzled) {
      return true
    }
  }

  false
}

fn Ending.fits(self, evening: Evening) -> Bool {
  room = evening.aftermath
  match self {
    :perfect => stars(evening) == Goal.all.size
    :two_fiancees => room.engaged_to.size > 1
    :aunt_engaged => room.engaged_to.has(:aunt)
    :critic_engaged => room.engaged_to.has(:critic)
    :odd_token => room.engaged_to.has(:beatrice) and not room.has(:beatrice, :ring)
    :ring_swallowed =>
      arrives(evening, :thrown(:ring), :dog) or count_of(evening, :stolen(:ring)) > 0
    :ring_caught => room.engaged_to.has(:beatrice) and count_of(evening, :accepted) == 0
    :fire_brigade => soup_beats_fire(evening)
    :new_dessert => room.cake == :flambeed
    :juggling => count_of(evening, :caught) >= 4
    :colonel_dunked => arrives(evening, :colonel, :tank)
    :lobster_home => arrives(evening, :thrown(:lobster), :tank)
    :not_now => count_of(evening, :refused) > 0
    :engaged => room.engaged_to.has(:beatrice)
    :catastrophe => stars(evening) == 0
    :muddle => true
  }
}

pub fn ending(evening: Evening) -> Ending {
  Ending.all.first_where(each => each.fits(evening)) else panic("a muddle fits any evening")
}
