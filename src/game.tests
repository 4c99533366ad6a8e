// Walking, examining, `reset` and `resume`.
import server/scenarios
import ./helpers { after, changes_after, every_arrangement, last_reply }
import ./transcript { check_transcript }

// These three let the tests in other files reach inside a Game.

pub fn with_room(game: Game, room: Arrangement) -> Game { Game { ..game, arrangement: room } }

pub fn with_kept_room(game: Game, room: Arrangement?) -> Game { Game { ..game, kept_room: room } }

pub fn try_command(edit game: Game, command: Command) {
  _ = game.obey(command) catch _ { return }
}

test "the waiter walks by the compass or by name, and not through walls" {
  expect last_reply(["n", "e"]).starts_with("TABLE TWO")
  expect last_reply(["go to the chef"]).starts_with("THE KITCHEN DOOR")
  expect after(["s"]).place == :aisle
}

test "he walks over to what he examines" {
  expect last_reply(["x ring"]).starts_with("(You thread your way to table nine.)\n")
  expect last_reply(["x ring", "x beatrice"]).starts_with("Miss Beatrice Lark")
}

test "a first look around" with scenarios {
  check_transcript("""
    > help
    Looking costs nothing, and you walk over to whatever you name.
      look, map                 where you are, and who is where
      north, go to the bar      walk about
      examine tureen (or x)     what it is, and where it's heading
      pad                       your changes, and the headings you've noted
    You can have three adjustments at a time. Putting one back frees it.
      turn cork toward gong     change where it will go
      nudge dog, nudge dog back make it sooner or later, or set a still thing off
      swap ring with lobster    each takes the other's place and heading
      undo, reset               take back the last change, or all of them
      keep, forget              have RESET come back to this room, or let it go
    And then:
      resume                    let time run, and read what happens
      endings                   your diary: each ending's number and best stars
      recall 11                 set the room as it was for that ending
      clue 11                   how many steps the room is from that ending
      spoil 11                  the same, and the first step to take
      hint, quit
    To keep your diary between runs, start the game with --diary FILE.
    > south
    That way is the wall, which was always like that.
    > west
    THE KITCHEN DOOR
    The door has stopped halfway through its swing, with a slab of steam wedged in
    the gap. The chef is holding the crêpe.
    You can walk north to table six or east to the aisle.
    > north
    TABLE SIX
    The Battle of Omdurman is laid out here in cruets, and has reached a critical
    stage. The Colonel is tipping backward in his chair.
    You can walk north to the alcove, east to table nine or south to the kitchen
    door.
    > map
    +------------------------+------------------------+------------------------+
    | ALCOVE                 | BANDSTAND              | TABLE FOUR             |
    | trolley, aquarium      | violinist, gong        | critic                 |
    +------------------------+------------------------+------------------------+
    | TABLE SIX (you)        | TABLE NINE             | TABLE TWO              |
    | Colonel                | Edwin, Beatrice        | Aunt Augusta, dog      |
    +------------------------+------------------------+------------------------+
    | KITCHEN DOOR           | AISLE                  | BAR                    |
    | chef                   | midair, head waiter    | bottle                 |
    +------------------------+------------------------+------------------------+
    > go to the aquarium
    THE ALCOVE
    A cool green corner, where the management keeps the things that must on no
    account be knocked over. The cake trolley stands here. The aquarium stands
    here.
    You can walk east to the bandstand or south to table six.
    > x me
    The junior waiter, three weeks in the job. When time resumes you'll be face
    down in the aisle, and no use to anyone.
    > x gong
    (You thread your way to the bandstand.)
    A yard of Burmese brass. If it were struck, everyone with a throw left would
    throw whatever they were holding. Each person has just one throw, and spends
    it by throwing, by batting or by being nudged into letting go. The Colonel has
    none.
    It's much too heavy to move.
    > x violin
    Whoever holds it with a throw left will bat the next thing that's thrown at
    them onward, without even meaning to. Each person has just one throw, and
    spends it by throwing, by batting or by being nudged into letting go. The
    Colonel has none.
    If the violinist is startled before he has batted anything, he will throw the
    violin at the chef. The first thing thrown at the violinist while he still has
    the violin will be batted that way instead. You could turn him toward Beatrice
    or the air above the aisle.
    > x edwin
    (You thread your way to table nine.)
    Edwin Pell has rehearsed this for three months, and one good fright will drive
    it clean out of his head.
    The ring is being offered to Beatrice, and will get there in 0.90 seconds. If
    Edwin is startled while he's offering it, it will go over his shoulder at the
    aquarium. You could turn him toward Aunt Augusta or the critic.
    > x trolley
    (You thread your way to the alcove.)
    Three tiers of engagement cake, ordered on spec, riding on four beautifully
    oiled wheels.
    If anyone falls on the cake trolley, it will roll toward the critic. You could
    turn it toward the Colonel or Aunt Augusta.
    """)
}

test "a reset puts everything back, and can be undone" {
  three: List<Str> = ["turn cork", "nudge dog", "swap ring tray"]
  expect changes_after(three + ["reset"]).is_empty()
  expect changes_after(three + ["reset", "undo"]) == changes_after(three)
}

test "the same arrangement reads the same, however it was reached" {
  direct = last_reply(["turn soup to critic", "pull soup", "turn cork to colonel", "resume"])
  expect direct.contains("5 of 5 stars")
  expect direct == last_reply([
    "swap ring cork",
    "turn ring",
    "resume",
    "swap cork ring",
    "n",
    "pull soup",
    "turn soup to dog",
    "turn soup to critic",
    "resume",
  ])
}

test "the summary gives the ending, the stars and the casualties" {
  reply = last_reply(["turn tureen toward aunt", "resume"])
  expect reply.contains("~ Soup to the Rescue ~") and reply.contains("1 of 5 stars")
  expect reply.contains("[*] Beatrice's new dress") and reply.contains("[ ] The cake")
  expect reply.contains(
    "Casualties: Edwin (pinched), Aunt Augusta (singed and soaked), the Colonel (bruised) and the critic (caked)."
  )
}

test "every reply to resume opens with the story as a paragraph, and ticks as many stars as it gives" {
  set_time_limit(120s)
  for arrangement in every_arrangement(3) {
    evening = play(arrangement)
    reply = account(arrangement, evening)
    expect reply.starts_with("{story.tell(evening)}\n\n~ ")
    expect reply.contains("\n{reply.count("[*]")} of 5 stars\n")
  }
}
