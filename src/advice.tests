import ./arrangement { Adjustment }
import ./game { Game }
import ./helpers { arranged, attempted, every_arrangement }
import ./route { every_step }

const found = Arrangement.as_found()

test "a spoiler adds the first step, unless the room is set" {
  expect spoiler(found, found, :catastrophe) == clue(found, found, :catastrophe)
  expect spoiler(found, found, :colonel_dunked)
    == "\"Naval Manoeuvres\" is 1 step away.\nTry: turn the Colonel toward the aquarium"
}

test "it advises a reset only when nothing else is as short" {
  expect spoiler(arranged([:turn(:chef, :tank)]), found, :perfect)
    .ends_with("4 steps away.\nTry: turn the tureen toward the critic")
  expect spoiler(arranged([:turn(:chef, :tank), :turn(:aunt, :tank)]), found, :perfect)
    .ends_with("4 steps away.\nTry: reset")
}

test "it names what's flying, as the pad does" {
  room = arranged([:swap(:tureen, :ring), :nudge(:midair, :forward)])
  expect instruction(room, :adjust(:nudge(:midair, :untouched))) == "nudge the ring back"
  expect instruction(room, :adjust(:turn(:bottle, :midair)))
    == "turn the cork toward the air above the aisle"
}

// Makes a room from the one that was found.
fn arrange(edit game: Game, room: Arrangement) {
  for change in room.changes() {
    _ = game.respond(instruction(game.arrangement, :adjust(change)))
  }

  expect game.arrangement == room
}

fn game_in(room: Arrangement, kept: Arrangement? = none) -> Game {
  var game = Game()
  if kept is some(start) {
    arrange(edit game, start)
    _ = game.respond("keep")
    for _ in start.changes() { _ = game.respond("undo") }
  }

  arrange(edit game, room)
  game
}

// One adjustment is enough to put any thing in any place, and any nudge on any figure.
test "every instruction, typed as it's written, takes its step" {
  set_time_limit(120s)
  for room in every_arrangement(1) {
    for step in every_step() {
      next = step.taken_from(room, found) else continue
      var game = game_in(room)
      _ = game.respond(instruction(room, step))
      expect game.arrangement == next
    }
  }
}

test "typing what the spoilers say counts down to the ending" (
  adjustments: List<Adjustment>,
  kept_adjustments: List<Adjustment>?,
  wanted: Ending,
) {
  set_time_limit(120s)
  kept = kept_adjustments.map(each => attempted(each))
  var game = game_in(attempted(adjustments), kept)
  ask = "spoil {Int(wanted) + 1}"
  told = shortest_route(game.arrangement, kept else found, wanted)?.length else 0
  for left in reverse 1..=told {
    (promise, some(command)) = game.respond(ask).cut_text("\nTry: ") else panic("no step is given")
    expect promise.contains(" is {left} step")
    expect command != "forget"
    expect game.respond(command).ends_with("adjustments used.)")
  }

  expect game.respond(ask).starts_with("The room is set")
  expect game.respond("resume").contains("~ {wanted.title} ~")
}
