// What a player is told when a command is refused. adjustment_limit.tests has the fourth
// adjustment, and names.tests has the names that aren't understood.
import ./game { Game }
import ./helpers { after }

fn check_refused(take game: Game, line: Str, reason: Str) {
  before = copy game
  expect game.respond(line).text == reason
  expect game == before
}

test "what can't be done is explained, and changes nothing" {
  (line, reason) = each(
    ("turn gong", "It's much too heavy to move."),
    ("nudge aquarium", "It's much too heavy to move."),
    ("turn gong toward table two", "It's much too heavy to move."),
    ("nudge me", "That's not a small adjustment."),
    ("turn bar", "That's not a small adjustment."),
    (
      "turn edwin toward dog",
      "That would be more than a small turn. You could try Aunt Augusta or the critic.",
    ),
    (
      "turn cork toward me",
      "That would be more than a small turn. You could try the Colonel, the Pekingese, the dinner gong or the air above the aisle.",
    ),
    (
      "turn tureen toward the bar",
      "That would be more than a small turn. You could try the critic, Aunt Augusta or the Pekingese.",
    ),
    (
      "turn tureen toward table two",
      "That could mean Aunt Augusta or the Pekingese. Be more particular.",
    ),
    (
      "turn cork toward bandstand",
      "That could mean the violinist or the dinner gong. Be more particular.",
    ),
    (
      "turn cork toward the bandstand",
      "That could mean the violinist or the dinner gong. Be more particular.",
    ),
    ("turn lobster toward table nine", "That could mean Edwin or Beatrice. Be more particular."),
    (
      "turn chef toward the alcove",
      "That could mean the cake trolley or the aquarium. Be more particular.",
    ),
    ("turn tureen toward beatrice", "That's how it is already."),
    ("swap ring with ring", "That's how it is already."),
    ("swap ring with edwin", "That's how it is already."),
    (
      "swap dog with ring",
      "You can only swap what you can carry: the tureen, the cork, the ring, the bouquet, the lobster, the chop, the violin, the crêpe and the tray.",
    ),
    ("pull chef", "That isn't going anywhere yet, so there's nothing to hold back."),
    ("south", "That way is the wall, which was always like that."),
    ("undo", "There's nothing to take back."),
    ("forget", "You aren't keeping anything."),
    ("recall 11", "You haven't seen that ending yet."),
    ("eat the cake", "That's not among your duties. HELP lists them."),
    ("keep cork", "That's not among your duties. HELP lists them."),
    ("forget dog", "That's not among your duties. HELP lists them."),
    ("nudge the ceiling", "You don't see that here. LOOK or MAP will show you what matters."),
    ("swap ring", "Try it like this: swap the ring with the cork."),
    ("", "No time passes."),
  )
  check_refused(Game(), line, reason)
}

test "a second nudge the same way is refused" {
  check_refused(after(["nudge dog"]), "nudge dog", "Any further and it would be a shove.")
}

test "a recall, a clue or a spoiler needs an ending's number" {
  line = each("recall", "spoil", "clue", "clue 0", "clue 17", "spoil 17", "recall dog", "clue 1 2")
  check_refused(Game(), line, "Give an ending's number, from 1 to 16.")
}
