// Walking, examining, `reset` and `resume`.
import ./helpers { after, changes_after, every_arrangement, last_reply }

// These three let the tests in other files reach inside a Game.

pub fn with_room(game: Game, room: Arrangement) -> Game { Game { ..game, arrangement: room } }

pub fn with_kept_room(game: Game, room: Arrangement?) -> Game { Game { ..game, kept: room } }

pub fn try_command(edit game: Game, command: Command) {
  _ = game.obey(command) catch _ { return }
}

test "the waiter walks by the compass or by name, and not through walls" {
  expect last_reply(["n", "e"]).starts_with("TABLE TWO")
  expect last_reply(["go to the chef"]).starts_with("THE KITCHEN DOOR")
  expect after(["s"]).place == :aisle
}

test "he walks over to what he examines" {
  expect last_reply(["x ring"]).starts_with("(You thread your way to table nine.)\n")
  expect last_reply(["x ring", "x beatrice"]).starts_with("Miss Beatrice Lark")
}

test "help lists keep and forget" { expect last_reply(["help"]).contains("\n  keep, forget  ") }

test "a reset puts everything back, and can be undone" {
  three: List<Str> = ["turn cork", "nudge dog", "swap ring tray"]
  expect changes_after(three + ["reset"]).is_empty()
  expect changes_after(three + ["reset", "undo"]) == changes_after(three)
}

test "the same arrangement reads the same, however it was reached" {
  direct = last_reply(["turn soup to critic", "pull soup", "turn cork to colonel", "resume"])
  expect direct.contains("5 of 5 stars")
  expect direct == last_reply([
    "swap ring cork",
    "turn ring",
    "resume",
    "swap cork ring",
    "n",
    "pull soup",
    "turn soup to dog",
    "turn soup to critic",
    "resume",
  ])
}

test "the summary gives the ending, the stars and the casualties" {
  reply = last_reply(["turn tureen toward aunt", "resume"])
  expect reply.contains("~ Soup to the Rescue ~") and reply.contains("1 of 5 stars")
  expect reply.contains("[*] Beatrice's new dress") and reply.contains("[ ] The cake")
  expect reply.contains(
    "Casualties: Edwin (pinched), Aunt Augusta (singed and soaked), the Colonel (bruised) and the critic (caked)."
  )
}

test "every reply to resume opens with the story as a paragraph, and ticks as many stars as it gives" {
  set_time_limit(120s)
  for arrangement in every_arrangement(3) {
    evening = play(arrangement)
    reply = account(arrangement, evening)
    expect reply.starts_with("{story.tell(evening)}\n\n~ ")
    expect reply.contains("\n{reply.count("[*]")} of 5 stars\n")
  }
}
