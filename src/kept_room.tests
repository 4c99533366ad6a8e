// `keep` and `forget`, and where `reset` leads.
import server/scenarios { read_file, run_command }
import ./arrangement { Adjustment, Arrangement }
import ./command { Command }
import ./game { Game, try_command, with_kept_room, with_room }
import ./helpers { after, attempted }
import ./transcript { check_run, check_transcript, with_game }

test "reset goes back to a good start" with scenarios {
  check_transcript("""
    > turn the cork toward the Colonel
    (You thread your way to the bar.)
    You apply two fingers, as if straightening a fork. The cork is heading for the
    Colonel, and will get there in 0.12 seconds.
    (1 of 3 adjustments used.)
    > keep
    You fix the room in your mind. RESET will bring you back to this. (1 of 3
    adjustments used.)
    > nudge the dog back
    (You thread your way to table two.)
    You give it the merest touch of the elbow. The Pekingese is leaping at the
    critic, and will get there in 0.99 seconds.
    (2 of 3 adjustments used.)
    > swap the ring with the lobster
    You exchange the ring and the lobster. If Aunt Augusta is startled while she
    still has the ring, she will throw it at Edwin. The lobster is being offered
    to Beatrice, and will get there in 0.90 seconds.
    (3 of 3 adjustments used.)
    > reset
    Everything is back as you kept it. (1 of 3 adjustments used.)
    > pad
    Adjustments:
      turned the cork toward the Colonel
    Moving:
      0.12 seconds  The cork is heading for the Colonel.
      0.66 seconds  The Pekingese is leaping at the critic.
      0.90 seconds  The ring is being offered to Beatrice.
    Still, for now:
      If Aunt Augusta is startled while she still has the lobster, she will
        throw it at Edwin.
    > resume
    ~ Not Now, Edwin ~
    1 of 5 stars
    """)
}

test "each word for reset is one change, and undo goes back past a keep without taking it back"
    with scenarios {
  word = each("reset", "restart", "rewind", "again")
  check_transcript("""
    > turn the cork toward the Colonel
    (You thread your way to the bar.)
    You apply two fingers, as if straightening a fork. The cork is heading for the
    Colonel, and will get there in 0.12 seconds.
    (1 of 3 adjustments used.)
    > keep
    You fix the room in your mind. RESET will bring you back to this. (1 of 3
    adjustments used.)
    > nudge the tureen back
    (You thread your way to the aisle.)
    You give it the merest touch of the elbow. The tureen is heading for Beatrice,
    and will get there in 0.84 seconds.
    (2 of 3 adjustments used.)
    > turn the chef
    (You thread your way to the kitchen door.)
    You apply two fingers, as if straightening a fork. If the chef is startled
    while he still has the crêpe, he will throw it at the cake trolley.
    (3 of 3 adjustments used.)
    > {word}
    Everything is back as you kept it. (1 of 3 adjustments used.)
    > {word}
    Everything is back as you kept it. (1 of 3 adjustments used.)
    > undo
    You think better of it. (3 of 3 adjustments used.)
    > undo
    You think better of it. (2 of 3 adjustments used.)
    > undo
    You think better of it. (1 of 3 adjustments used.)
    > undo
    You think better of it. (0 of 3 adjustments used.)
    > undo
    There's nothing to take back.
    > {word}
    Everything is back as you kept it. (1 of 3 adjustments used.)
    > pad
    Adjustments:
      turned the cork toward the Colonel
    Moving:
      0.12 seconds  The cork is heading for the Colonel.
      0.56 seconds  The tureen is heading for Beatrice.
    Still, for now:
      If the chef is startled while he still has the crêpe, he will throw it at
        Aunt Augusta.
    """)
}

test "after forget, reset is as it was before" with scenarios {
  check_transcript("""
    > forget
    You aren't keeping anything.
    > turn the cork toward the Colonel
    (You thread your way to the bar.)
    You apply two fingers, as if straightening a fork. The cork is heading for the
    Colonel, and will get there in 0.12 seconds.
    (1 of 3 adjustments used.)
    > keep
    You fix the room in your mind. RESET will bring you back to this. (1 of 3
    adjustments used.)
    > nudge the dog back
    (You thread your way to table two.)
    You give it the merest touch of the elbow. The Pekingese is leaping at the
    critic, and will get there in 0.99 seconds.
    (2 of 3 adjustments used.)
    > forget
    You let it go. RESET will put everything back as you found it.
    > look
    TABLE TWO
    Chosen for its uninterrupted view of table nine. Aunt Augusta is holding the
    lobster. The Pekingese is four feet off the ground.
    You can walk north to table four, south to the bar or west to table nine.
    > pad
    Adjustments:
      turned the cork toward the Colonel
      nudged the Pekingese back
    Moving:
      0.12 seconds  The cork is heading for the Colonel.
      0.99 seconds  The Pekingese is leaping at the critic.
    Still, for now: nothing that you've examined.
    > forget
    You aren't keeping anything.
    > reset
    Everything is back as you found it, heaven help you. (0 of 3 adjustments
    used.)
    > undo
    You think better of it. (2 of 3 adjustments used.)
    """)
}

test "a later keep replaces the kept room, and its adjustments aren't locked" with scenarios {
  check_transcript("""
    > turn the cork toward the Colonel
    (You thread your way to the bar.)
    You apply two fingers, as if straightening a fork. The cork is heading for the
    Colonel, and will get there in 0.12 seconds.
    (1 of 3 adjustments used.)
    > keep
    You fix the room in your mind. RESET will bring you back to this. (1 of 3
    adjustments used.)
    > turn the tureen toward the critic
    (You thread your way to the aisle.)
    You apply two fingers, as if straightening a fork. The tureen is heading for
    the critic, and will get there in 0.56 seconds.
    (2 of 3 adjustments used.)
    > keep
    You fix the room in your mind. RESET will bring you back to this. (2 of 3
    adjustments used.)
    > nudge the dog back
    (You thread your way to table two.)
    You give it the merest touch of the elbow. The Pekingese is leaping at the
    critic, and will get there in 0.99 seconds.
    (3 of 3 adjustments used.)
    > turn the cork toward the violinist
    (You thread your way to the bar.)
    You apply two fingers, as if straightening a fork. The cork is heading for the
    violinist, and will get there in 0.12 seconds.
    (2 of 3 adjustments used.)
    > again
    Everything is back as you kept it. (2 of 3 adjustments used.)
    > nudge the tureen back
    (You thread your way to the aisle.)
    You give it the merest touch of the elbow. The tureen is heading for the
    critic, and will get there in 0.84 seconds.
    (3 of 3 adjustments used.)
    > resume
    ~ Nothing Whatever Happened ~
    5 of 5 stars
    > rewind
    Everything is back as you kept it. (2 of 3 adjustments used.)
    > pad
    Adjustments:
      turned the tureen toward the critic
      turned the cork toward the Colonel
    Moving:
      0.12 seconds  The cork is heading for the Colonel.
      0.56 seconds  The tureen is heading for the critic.
      0.66 seconds  The Pekingese is leaping at the critic.
    Still, for now: nothing that you've examined.
    """)
}

test "a recall doesn't replace the kept room" with scenarios {
  check_transcript("""
    > turn the Colonel toward the aquarium
    (You thread your way to table six.)
    You apply two fingers, as if straightening a fork. The Colonel is falling
    toward the aquarium, and will get there in 0.38 seconds.
    (1 of 3 adjustments used.)
    > resume
    ~ Naval Manoeuvres ~
    1 of 5 stars
    > reset
    Everything is back as you found it, heaven help you. (0 of 3 adjustments
    used.)
    > swap the ring with the tray
    You exchange the ring and the tray. If the head waiter is startled while he
    still has the ring, he will throw it at Beatrice. The tray is being offered to
    Beatrice, and will get there in 0.90 seconds.
    (1 of 3 adjustments used.)
    > swap the ring with the cork
    (You thread your way to the bar.)
    You exchange the ring and the cork. The ring is heading for the violinist, and
    will get there in 0.12 seconds. If the head waiter is startled while he still
    has the cork, he will throw it at Beatrice.
    (2 of 3 adjustments used.)
    > keep
    You fix the room in your mind. RESET will bring you back to this. (2 of 3
    adjustments used.)
    > recall 11
    You put everything as it was for "Naval Manoeuvres". (1 of 3 adjustments
    used.)
    > restart
    Everything is back as you kept it. (2 of 3 adjustments used.)
    > pad
    Adjustments:
      swapped the ring with the tray
      swapped the cork with the ring
    Moving:
      0.12 seconds  The ring is heading for the violinist.
      0.38 seconds  The Colonel is falling toward the cake trolley.
      0.90 seconds  The tray is being offered to Beatrice.
    Still, for now:
      If the head waiter is startled while he still has the cork, he will throw
        it at Beatrice.
    > undo
    You think better of it. (1 of 3 adjustments used.)
    > pad
    Adjustments:
      turned the Colonel toward the aquarium
    Moving:
      0.12 seconds  The cork is heading for the violinist.
      0.38 seconds  The Colonel is falling toward the aquarium.
      0.90 seconds  The ring is being offered to Beatrice.
    Still, for now:
      If the head waiter is startled while he still has the tray, he will throw
        it at Beatrice.
    """)
}

test "the room can be kept as it was found" with scenarios {
  check_transcript("""
    > KEEP.
    You fix the room in your mind. RESET will bring you back to this. (0 of 3
    adjustments used.)
    > undo
    There's nothing to take back.
    > nudge the dog back
    (You thread your way to table two.)
    You give it the merest touch of the elbow. The Pekingese is leaping at the
    critic, and will get there in 0.99 seconds.
    (1 of 3 adjustments used.)
    > reset
    Everything is back as you kept it. (0 of 3 adjustments used.)
    > nudge the dog back
    You give it the merest touch of the elbow. The Pekingese is leaping at the
    critic, and will get there in 0.99 seconds.
    (1 of 3 adjustments used.)
    > keep
    You fix the room in your mind. RESET will bring you back to this. (1 of 3
    adjustments used.)
    > undo
    You think better of it. (0 of 3 adjustments used.)
    > keep
    You fix the room in your mind. RESET will bring you back to this. (0 of 3
    adjustments used.)
    > turn the cork
    (You thread your way to the bar.)
    You apply two fingers, as if straightening a fork. The cork is heading for the
    Colonel, and will get there in 0.12 seconds.
    (1 of 3 adjustments used.)
    > reset
    Everything is back as you kept it. (0 of 3 adjustments used.)
    > forget
    You let it go. RESET will put everything back as you found it.
    > reset
    Everything is back as you found it, heaven help you. (0 of 3 adjustments
    used.)
    """)
}

test "keep and forget change only what's kept" {
  before = after(["turn colonel to tank", "resume", "turn cork", "x dog"])
  var game = copy before
  _ = game.respond("keep")
  expect game == with_kept_room(before, before.arrangement)
  for _ in 0..2 { _ = game.respond("forget") }
  expect game == before
}

test "whatever is done after keep, reset gives that room until it's replaced or forgotten" (
  adjustments: List<Adjustment>,
  commands: List<Command>,
) {
  set_time_limit(120s)
  var kept = attempted(adjustments)
  var game = with_room(Game(), kept)
  _ = game.respond("keep")
  for command in commands {
    if command == :keep { kept = game.arrangement }
    if command == :forget { kept = Arrangement.as_found() }
    try_command(edit game, command)
  }

  _ = game.respond("reset")
  expect game.arrangement == kept
}

test "a second run starts with nothing kept" with scenarios {
  with_game(() => {
    check_run(
      "--diary evenings",
      """
        > turn the Colonel toward the aquarium
        (You thread your way to table six.)
        You apply two fingers, as if straightening a fork. The Colonel is falling
        toward the aquarium, and will get there in 0.38 seconds.
        (1 of 3 adjustments used.)
        > resume
        ~ Naval Manoeuvres ~
        1 of 5 stars
        > keep
        You fix the room in your mind. RESET will bring you back to this. (1 of 3
        adjustments used.)
        > forget
        You let it go. RESET will put everything back as you found it.
        > turn the cork toward the Colonel
        (You thread your way to the bar.)
        You apply two fingers, as if straightening a fork. The cork is heading for the
        Colonel, and will get there in 0.12 seconds.
        (2 of 3 adjustments used.)
        > keep
        You fix the room in your mind. RESET will bring you back to this. (2 of 3
        adjustments used.)
        > quit
        You hang your apron on the air, where it stays, and leave by the kitchen.
        """,
    )

    check_run(
      "--diary evenings",
      """
        > forget
        You aren't keeping anything.
        > reset
        Everything is back as you found it, heaven help you. (0 of 3 adjustments
        used.)
        > recall 11
        You put everything as it was for "Naval Manoeuvres". (1 of 3 adjustments
        used.)
        > reset
        Everything is back as you found it, heaven help you. (0 of 3 adjustments
        used.)
        """,
    )
  })
}

test "keep and forget don't write the diary's file" with scenarios {
  with_game(() => {
    run = run_command("--diary evenings", input: "turn cork\nkeep\nreset\nforget\nkeep")
    expect run.exit_code == 0 and run.stderr == ""
    expect read_file("evenings") is none
  })
}
