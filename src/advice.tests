// `clue` and `spoil`. route.tests has the search behind them.
import server/scenarios
import ./arrangement { Adjustment }
import ./game { Game }
import ./helpers { after, arranged, attempted, every_arrangement, last_reply }
import ./route { every_step }
import ./transcript { check_transcript }

const found = Arrangement.as_found()

test "a clue counts the steps, and a spoiler adds the first, unless the room is set"
    with scenarios {
  check_transcript("""
    > clue 1
    "Nothing Whatever Happened" is 3 steps away.
    > clue 15
    The room is set for "The Full Catastrophe". RESUME when you dare.
    > spoil 15
    The room is set for "The Full Catastrophe". RESUME when you dare.
    > clue 11
    "Naval Manoeuvres" is 1 step away.
    > spoil 11
    "Naval Manoeuvres" is 1 step away.
    Try: turn the Colonel toward the aquarium
    > turn the Colonel toward the aquarium
    (You thread your way to table six.)
    You apply two fingers, as if straightening a fork. The Colonel is falling
    toward the aquarium, and will get there in 0.38 seconds.
    (1 of 3 adjustments used.)
    > clue 11
    The room is set for "Naval Manoeuvres". RESUME when you dare.
    > spoil 9
    "Gâteau Accident" is 1 step away.
    Try: turn the chef toward the cake trolley
    """)
}

test "spoilers from a room with no adjustment to spare" with scenarios {
  check_transcript("""
    > turn the cork toward the Colonel
    (You thread your way to the bar.)
    You apply two fingers, as if straightening a fork. The cork is heading for the
    Colonel, and will get there in 0.12 seconds.
    (1 of 3 adjustments used.)
    > turn the tureen toward the critic
    (You thread your way to the aisle.)
    You apply two fingers, as if straightening a fork. The tureen is heading for
    the critic, and will get there in 0.56 seconds.
    (2 of 3 adjustments used.)
    > nudge the Pekingese back
    (You thread your way to table two.)
    You give it the merest touch of the elbow. The Pekingese is leaping at the
    critic, and will get there in 0.99 seconds.
    (3 of 3 adjustments used.)
    > spoil 2
    "An Embarrassment of Fiancées" is 4 steps away.
    Try: reset
    > spoil 1
    "Nothing Whatever Happened" is 2 steps away.
    Try: nudge the Pekingese forward
    > nudge the Pekingese forward
    You give it the merest touch of the elbow. The Pekingese is leaping at the
    critic, and will get there in 0.66 seconds.
    (2 of 3 adjustments used.)
    > clue 1
    "Nothing Whatever Happened" is 1 step away.
    > nudge the Pekingese forward
    You give it the merest touch of the elbow. The Pekingese is leaping at the
    critic, and will get there in 0.33 seconds.
    (3 of 3 adjustments used.)
    > spoil 1
    The room is set for "Nothing Whatever Happened". RESUME when you dare.
    > resume
    ~ Nothing Whatever Happened ~
    5 of 5 stars
    """)
}

test "a clue or a spoiler changes nothing" {
  expect after([each("clue 1", "clue 11", "clue 15", "spoil 11")]) == Game()
}

test "a clue or a spoiler counts reset as a step to the kept room" {
  astray: List<Str> = ["turn chef to tank", "turn aunt to tank"]
  good_start: List<Str> = ["turn cork to colonel", "turn soup to critic", "keep", "undo", "undo"]
  expect last_reply(good_start + astray + ["spoil 1"]).ends_with("2 steps away.\nTry: reset")
  expect last_reply(astray + ["keep", "clue 1"]).ends_with("5 steps away.")
  expect last_reply(astray + ["keep", "forget", "spoil 1"]).ends_with("4 steps away.\nTry: reset")
}

test "it advises a reset only when nothing else is as short" {
  expect spoiler(arranged([:turn(:chef, :tank)]), found, :perfect)
    .ends_with("4 steps away.\nTry: turn the tureen toward the critic")
  expect spoiler(arranged([:turn(:chef, :tank), :turn(:aunt, :tank)]), found, :perfect)
    .ends_with("4 steps away.\nTry: reset")
}

test "it names what's flying, as the pad does" {
  room = arranged([:swap(:tureen, :ring), :nudge(:midair, :forward)])
  expect instruction(room, :adjust(:nudge(:midair, :untouched))) == "nudge the ring back"
  expect instruction(room, :adjust(:turn(:bottle, :midair)))
    == "turn the cork toward the air above the aisle"
}

// Makes a room from the one that was found.
fn arrange(edit game: Game, room: Arrangement) {
  for change in room.changes() {
    _ = game.respond(instruction(game.arrangement, :adjust(change)))
  }

  expect game.arrangement == room
}

fn game_in(room: Arrangement, kept: Arrangement? = none) -> Game {
  var game = Game()
  if kept is some(start) {
    arrange(edit game, start)
    _ = game.respond("keep")
    for _ in start.changes() { _ = game.respond("undo") }
  }

  arrange(edit game, room)
  game
}

// One adjustment is enough to put any thing in any place, and any nudge on any figure.
test "every instruction, typed as it's written, takes its step" {
  set_time_limit(120s)
  for room in every_arrangement(1) {
    for step in every_step() {
      next = step.taken_from(room, found) else continue
      var game = game_in(room)
      _ = game.respond(instruction(room, step))
      expect game.arrangement == next
    }
  }
}

test "typing what the spoilers say counts down to the ending" (
  adjustments: List<Adjustment>,
  kept_adjustments: List<Adjustment>?,
  wanted: Ending,
) {
  set_time_limit(120s)
  kept = kept_adjustments.map(each => attempted(each))
  var game = game_in(attempted(adjustments), kept)
  ask = "spoil {Int(wanted) + 1}"
  told = shortest_route(game.arrangement, kept else found, wanted)?.length else 0
  for left in reverse 1..=told {
    (promise, some(command)) =
      game.respond(ask).text.cut_text("\nTry: ") else panic("no step is given")
    expect promise.contains(" is {left} step")
    expect command != "forget"
    expect game.respond(command).text.ends_with("adjustments used.)")
  }

  expect game.respond(ask).text.starts_with("The room is set")
  expect game.respond("resume").text.contains("~ {wanted.title} ~")
}
