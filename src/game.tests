import ./helpers { after, arranged, changes_after, every_arrangement, last_reply }

// These three let the tests in other files reach inside a Game.

pub fn with_room(game: Game, room: Arrangement) -> Game { Game { ..game, arrangement: room } }

pub fn with_kept_room(game: Game, room: Arrangement?) -> Game { Game { ..game, kept: room } }

pub fn try_command(edit game: Game, command: Command) {
  _ = game.obey(command) catch _ { return }
}

test "the waiter walks by the compass or by name, and not through walls" {
  expect last_reply(["n", "e"]).starts_with("TABLE TWO")
  expect last_reply(["go to the chef"]).starts_with("THE KITCHEN DOOR")
  expect after(["s"]).place == :aisle
}

test "he walks over to what he examines" {
  expect last_reply(["x ring"]).starts_with("(You thread your way to table nine.)\n")
  expect last_reply(["x ring", "x beatrice"]).starts_with("Miss Beatrice Lark")
}

test "a turn takes a figure, a thing, a place or no target at all" {
  expect changes_after(["turn cork toward gong"]) == [:turn(:bottle, :gong)]
  expect changes_after(["turn cork toward tureen"]) == [:turn(:bottle, :midair)]
  expect changes_after(["turn soup to table four"]) == [:turn(:midair, :critic)]
  expect changes_after(["turn chair"]) == [:turn(:colonel, :tank)]
  expect changes_after(["turn chair", "turn chair", "turn chair"]).is_empty()
}

test "examining a figure offers just the turns that can then be typed" (figure: Figure) {
  offer = last_reply(["x {figure.title}"]).cut_text("You could turn").1 else ""
  for target in Figure.all {
    turns: List<Adjustment> = if offer.contains(target.title) {
      [:turn(figure, target)]
    } else {
      []
    }

    expect changes_after(["turn {figure.title} toward {target.title}"]) == turns
  }
}

test "a missing word doesn't get the wrong thing moved" {
  line =
    each("turn cork colonel", "turn tureen critic", "nudge dog, cork", "swap ring, cork and tray")
  var game = Game()
  expect game.respond(line).starts_with("Try it like this")
  expect game == Game()
}

test "a swap that names only one thing moves nothing" {
  expect changes_after(["swap cork with tray", "swap champagne cork"]) == [:swap(:cork, :tray)]
}

test "opposite nudges cancel" {
  expect changes_after(["nudge dog", "nudge dog back"]).is_empty()
  expect changes_after(["nudge chef", "pull chef"]).is_empty()
  expect changes_after(["pull dog", "pull dog"]) == [:nudge(:dog, :back)]
}

test "a heading stays with the place when things are swapped" {
  expect last_reply(["turn tureen toward dog", "swap edwin with tureen"])
    .contains("The ring is heading for the Pekingese")
}

test "what can't be done is explained, and changes nothing" {
  (line, reason) = each(
    ("turn gong", "too heavy"),
    ("nudge me", "not a small adjustment"),
    ("turn edwin toward dog", "You could try Aunt Augusta or the critic."),
    ("turn cork toward bandstand", "That could mean the violinist or the dinner gong."),
    ("turn tureen toward the bar", "You could try the critic, Aunt Augusta or the Pekingese."),
    ("turn tureen toward beatrice", "already"),
    ("swap ring with ring", "already"),
    ("swap dog with ring", "what you can carry"),
    ("pull chef", "nothing to hold back"),
    ("undo", "nothing to take back"),
    ("", "No time passes"),
    ("eat the cake", "not among your duties"),
    ("keep cork", "That's not among your duties. HELP lists them."),
    ("forget dog", "That's not among your duties. HELP lists them."),
    ("nudge the ceiling", "don't see that here"),
    ("swap ring", "Try it like this"),
    ("recall 11", "You haven't seen that ending yet."),
  )
  var game = Game()
  expect game.respond(line).contains(reason)
  expect game == Game()
}

test "a recall, a clue or a spoiler needs an ending's number, and changes nothing without one" {
  line = each("recall", "spoil", "clue", "clue 0", "clue 17", "spoil 17", "recall dog", "clue 1 2")
  var game = Game()
  expect game.respond(line) == "Give an ending's number, from 1 to 16."
  expect game == Game()
}

test "a reset puts everything back, and can be undone" {
  three: List<Str> = ["turn cork", "nudge dog", "swap ring tray"]
  expect changes_after(three + ["reset"]).is_empty()
  expect changes_after(three + ["reset", "undo"]) == changes_after(three)
}

test "the same arrangement reads the same, however it was reached" {
  direct = last_reply(["turn soup to critic", "pull soup", "turn cork to colonel", "resume"])
  expect direct.contains("5 of 5 stars")
  expect direct == last_reply([
    "swap ring cork",
    "turn ring",
    "resume",
    "swap cork ring",
    "n",
    "pull soup",
    "turn soup to dog",
    "turn soup to critic",
    "resume",
  ])
}

test "the summary gives the ending, the stars and the casualties" {
  reply = last_reply(["turn tureen toward aunt", "resume"])
  expect reply.contains("~ Soup to the Rescue ~") and reply.contains("1 of 5 stars")
  expect reply.contains("[*] Beatrice's new dress") and reply.contains("[ ] The cake")
  expect reply.contains(
    "Casualties: Edwin (pinched), Aunt Augusta (singed and soaked), the Colonel (bruised) and the critic (caked)."
  )
}

test "every reply to resume opens with the story as a paragraph, and ticks as many stars as it gives" {
  set_time_limit(120s)
  for arrangement in every_arrangement(3) {
    evening = play(arrangement)
    reply = account(arrangement, evening)
    expect reply.starts_with("{story.tell(evening)}\n\n~ ")
    expect reply.contains("\n{reply.count("[*]")} of 5 stars\n")
  }
}

test "help lists keep and forget" { expect last_reply(["help"]).contains("\n  keep, forget  ") }

test "people answer to their own names as they do to the game's" {
  (line, as_before) = each(
    ("examine Gaspard", "examine chef"),
    ("x Mrs. Thrale", "x critic"),
    ("Mr Sprague", "head waiter"),
    ("go to Signor Bellini", "go to violinist"),
    ("x Edwin Pell", "x edwin"),
    ("x Miss Beatrice Lark", "x beatrice"),
    ("x Augusta Lark", "x aunt"),
    ("turn cork toward Colonel Bagshot", "turn cork toward colonel"),
    ("nudge Pell back", "nudge edwin back"),
    ("swap Monsieur Gaspard with Thrale", "swap chef with critic"),
    ("swap Thrale Gaspard", "swap critic chef"),
  )
  expect last_reply([line]) == last_reply([as_before]) and after([line]) == after([as_before])
}

test "a name that fits both Miss Larks is refused, and changes nothing" {
  name = each("Lark", "Miss Lark")
  line = each(
    "{name}",
    "x {name}",
    "go to {name}",
    "turn {name}",
    "turn tureen toward {name}",
    "turn chef toward {name}",
    "nudge {name} back",
    "swap {name} with ring",
    "swap ring with {name}",
    "swap Edwin Lark",
  )
  var game = Game()
  expect game.respond(line) == "That could mean Beatrice or Aunt Augusta. Be more particular."
  expect game == Game()
}

test "a turn toward a place with two of its targets names both, and changes nothing" {
  (line, both) = each(
    ("turn tureen toward table two", "Aunt Augusta or the Pekingese"),
    ("turn cork toward the bandstand", "the violinist or the dinner gong"),
    ("turn lobster toward table nine", "Edwin or Beatrice"),
    ("turn chef toward the alcove", "the cake trolley or the aquarium"),
  )
  var game = Game()
  expect game.respond(line) == "That could mean {both}. Be more particular."
  expect game == Game()
}

test "a turn toward a place is answered by what the turns toward each one there would do" {
  for figure in Figure.all {
    for facing in figure.aims() {
      start = Game { ..Game(), arrangement: arranged([:turn(figure, facing)]) }
      for place in Place.all {
        var replies = List<(Text, Text)>()
        for target in place.figures() {
          var game = copy start
          reply = game.respond("turn {figure.title} toward {target.title}")
          if not reply.contains("more than a small turn") { replies.push((target.title, reply)) }
        }

        var game = copy start
        reply = game.respond("turn {figure.title} toward {place.title}")
        match replies {
          [] => expect reply.starts_with("That would be more than a small turn. You could try ")
          [(_, only)] => expect reply == only
          else => expect reply
            == "That could mean {replies.map(each => each.0).join(" or ")}. Be more particular."
        }

        if replies.size != 1 { expect game == start }
      }
    }
  }
}

test "to swap a person is to swap what they have" {
  expect changes_after(["swap chef with critic"]) == [:swap(:chop, :crepe)]
}
