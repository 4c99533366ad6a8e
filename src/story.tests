import ./arrangement { Adjustment }
import ./evening { play }
import ./helpers { arranged, every_arrangement }
import ./onlooker { Onlooker, Spot }

fn told(adjustments: [Adjustment]) -> Text { tell(play(arranged(adjustments))) }

test "a perfect evening, word for word" {
  expect told([:turn(:midair, :critic), :nudge(:midair, :back), :turn(:bottle, :colonel)])
    == [
      "Time resumes, and the cork whistles across to the Colonel and raps him smartly behind the",
      "ear, which rocks his chair back onto all four legs, by which time the Pekingese comes in,",
      "ears streaming, to land on the critic, lifts the chop out of her hand in passing and",
      "swallows it whole, and before anyone can breathe the tureen completes a stately somersault",
      "and descends upon the critic, who misses nothing and receives it by both handles without",
      "losing a drop, and a blink later Edwin gets to \"Will you\" and holds out the ring to",
      "Beatrice, who says yes before he has reached the verb, and the room, on reflection, goes on",
      "with its dinner.",
    ].join(" ")
}

test "the story says what intercepted each thing" {
  expect told([]).contains("hold of his nose (and there goes the proposal)")
  expect told([:turn(:bottle, :dog)]).contains("forgetting all about the critic")
  expect told([:turn(:bottle, :midair)]).contains("knocking it off its course for Beatrice")
  expect told([:turn(:trolley, :colonel), :nudge(:trolley, :forward)])
    .contains("wedges itself under him, which rocks his chair back onto all four legs")
}

test "a tureen that hits something in midair comes to rest somewhere" {
  expect told([:swap(:tureen, :cork), :turn(:bottle, :midair)])
    .contains("straight down at the head waiter, while the tureen lodges in the chandelier")
}

test "Beatrice puts on the ring, whether her hands or the tray receive it" {
  unasked = "and has it on her finger and the answer out before anyone can ask"
  expect told([:swap(:tureen, :ring), :turn(:violinist, :beatrice)])
    .contains("takes it an inch above the carpet, {unasked}")
  expect told([:swap(:tureen, :ring), :swap(:bouquet, :tray)])
    .contains("which she sets down as if it had been ordered, {unasked}")
}

test "Beatrice doesn't put Edwin off when she's already engaged to him" {
  story = told([:swap(:ring, :lobster), :turn(:aunt, :beatrice)])
  expect story.contains("has it on her finger") and not story.contains("Not now, Edwin")
}

test "Beatrice doesn't answer before anyone can ask when Edwin has just asked" {
  story = told([:swap(:ring, :tray), :turn(:bottle, :dog)])
  expect story.contains("holds out the tray to Beatrice") and story.contains("has it on her finger")
  expect not story.contains("before anyone can ask")
}

test "whoever accepts anything but the ring sets it down at once" {
  tray: List<Adjustment> = [:swap(:ring, :tray), :nudge(:edwin, :forward)]
  expect told(tray)
    .contains("says yes anyway, and sets the tray down beside her, and now the crêpe")
  expect told(tray + [:turn(:edwin, :aunt)])
    .contains("not going to quibble, and sets the tray down beside her, and now the crêpe")
  expect told([:turn(:bottle, :colonel), :swap(:tureen, :ring), :turn(:edwin, :critic)])
    .contains("and accepts, and sets the tureen down beside her, and the room")
  expect told([:swap(:ring, :bouquet), :nudge(:edwin, :forward)])
    .contains("says yes anyway, and sets the bouquet down beside her, and puts on the ring")
  expect told([:nudge(:edwin, :forward)]).contains("has reached the verb, and now the crêpe")
}

test "a dog who has left the premises comes back before the soup lands on him" {
  expect told([:swap(:cork, :violin), :turn(:bottle, :dog), :turn(:midair, :dog)])
    .contains("descends upon the Pekingese, who is back for more and climbs in")
}

test "a trolley that the Colonel sends away turns back before it hits him" {
  expect told([:turn(:trolley, :colonel)])
    .contains("sending it around the room and back like a tram toward the Colonel")
}

test "the Colonel still meets a trolley that was nudged away" {
  expect told([:nudge(:trolley, :forward)]).contains("rebounded just in time")
  expect told([:nudge(:trolley, :forward), :nudge(:colonel, :forward)]).contains("its tail")
}

test "every story is one sentence that names each arrival and its target, in order" {
  set_time_limit(120s)
  for arrangement in every_arrangement(3) {
    evening = play(arrangement)
    story = tell(evening)
    expect story.find('.') == story.size - 1 and not story.has('\n')
    var rest = story[..]
    for beat in evening.beats {
      mover = if beat.flight.cargo is :offered(_) {
        "Edwin"
      } else {
        cargo_title(beat.flight.cargo)
      }

      for name in [mover[..], beat.flight.target.title] {
        rest = rest.cut_text(name).1 else panic("{name} is missing from: {story}")
      }
    }
  }
}

// What the story goes on to say after it names each arrival, up to the next one.
fn consequences(evening: Evening) -> List<Text> {
  story = tell(evening)
  var rest = story[..], pieces = List<Text>()
  for at, beat in evening.beats {
    opening = arrival(beat.flight, evening.beats[..at])
    (before, some(after)) = rest.cut_text(opening) else panic("{opening} is missing from: {story}")
    if at > 0 { pieces.push(before) }
    rest = after
  }

  pieces + [Text(rest)]
}

// The words by which a reader learns that this won't arrive.
fn news_of(stopped: Flight) -> Text {
  match stopped.cargo {
    :offered(_) => "there goes the proposal"
    :colonel => "rocks his chair back onto all four legs"
    :dog => "forgetting all about {stopped.target.title}"
    :thrown(prop) =>
      "meets {prop.title} there, knocking it off its course for {stopped.target.title}"
    :trolley => panic("nothing stops the trolley")
  }
}

test "every story tells of each interception, and of no other, with the arrival that caused it" {
  set_time_limit(120s)
  signs: List<Str> = ["there goes", "rocks his chair", "forgetting", "off its course"]
  for arrangement in every_arrangement(3) {
    evening = play(arrangement)
    for at, words in consequences(evening) {
      incidents = evening.beats[at].incidents
      for incident in incidents {
        if incident is :intercepted(stopped) { expect words.contains(news_of(stopped)) }
      }

      expect signs.sum(sign => words.count(sign))
        == incidents.count(each => each is :intercepted(_))
    }
  }
}

test "every story says what was set off or stolen, and where it went" {
  set_time_limit(120s)
  for arrangement in every_arrangement(3) {
    evening = play(arrangement)
    for at, words in consequences(evening) {
      for incident in evening.beats[at].incidents {
        if incident is :stolen(prop) { expect words.contains("lifts {prop.title} out of") }
        :launched(impulse, next) = incident else continue
        lead: Text = match impulse {
          :startled if next.source == :edwin => "{cargo_title(next.cargo)} over his shoulder at"
          :startled => "{cargo_title(next.cargo)} at"
          :batted if next.source == :edwin => "violin over his shoulder at"
          :batted => "violin at"
          :knocked => "straight down at"
          :shoved => "like a tram toward"
        }

        expect words.contains("{lead} {next.target.title}")
      }
    }
  }
}

// Whether these words tell a reader where a thing has gone, now that it has left someone's hands.
fn accounts_for(words: Str, prop: Prop, now: Spot) -> Bool {
  match now {
    :flying => words.contains("{prop.title} at") or words.contains("{prop.title} over his shoulder")
    :landed(_) => words.contains("lifts {prop.title} out of")

    // A ring that's accepted is taken to be worn.
    :put_by(_) if prop == :ring =>
      ["the verb", "to quibble", "and accepts", "puts on the ring"].any(yes => words.contains(yes))
    :put_by(person) => words.contains("sets {prop.title} down beside her")
      or words.contains("{prop.title}, which {pronouns(person).they} sets down")
    :held(_) => false
  }
}

test "every story says where each thing goes when it leaves someone's hands, and sets nothing else down" {
  set_time_limit(120s)
  for arrangement in every_arrangement(3) {
    evening = play(arrangement)
    var onlooker = Onlooker(arrangement)
    for at, words in consequences(evening) {
      held = Prop.all.filter(prop => onlooker.spot(prop) is :held(_))
      onlooker.watch(evening.beats[at])
      let_go = held.filter(prop => onlooker.spot(prop) is not :held(_))
      for prop in let_go { expect accounts_for(words, prop, onlooker.spot(prop)) }
      expect words.count("down beside her") + words.count("sets down")
        == let_go.count(prop => prop != :ring and onlooker.spot(prop) is :put_by(_))
    }
  }
}

test "in every story, each answer follows from the ones before, and the last one is what's scored" {
  set_time_limit(120s)
  yeses: List<Str> = ["says yes", "not going to quibble", "and accepts", "has it on her finger"]
  for arrangement in every_arrangement(3) {
    evening = play(arrangement)
    var asked = Set<Figure>(), willing = Set<Figure>()
    for at, words in consequences(evening) {
      flight = evening.beats[at].flight
      person = flight.target
      if flight.cargo is :offered(_) { asked.add(person) }
      if words.contains("before anyone can ask") { expect not asked.has(person) }
      if words.contains("Not now, Edwin") { expect not willing.has(person) }
      if yeses.any(yes => words.contains(yes)) { willing.add(person) }
    }

    expect willing == Set.of(evening.aftermath.engaged_to)
  }
}

test "in every story, a dog or a trolley that has gone off is said to be back before it's met again" {
  set_time_limit(120s)
  for arrangement in every_arrangement(3) {
    evening = play(arrangement)
    var has_dog_gone = false, has_trolley_gone = false
    for at, words in consequences(evening) {
      flight = evening.beats[at].flight

      // He goes off with most things, so any second delivery has to account for him.
      if flight.target == :dog {
        expect words.contains("is back") == has_dog_gone
        has_dog_gone = true
      }

      if flight.cargo == :trolley { has_trolley_gone = true }
      if flight.cargo == :colonel and flight.target == :trolley {
        expect words.contains("has rebounded") == has_trolley_gone
        expect words.contains("and back") == words.contains("toward the Colonel")
      }
    }
  }
}
