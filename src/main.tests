// The terminal: reading lines, prompting, wrapping and the command line.
import server/scenarios { becomes_true, read_file, run_command, start_command }
import ./transcript { check_run, check_transcript, with_game }

test "it answers each line, and stops at quit or at the end of the input" with scenarios {
  with_game(() => {
    ended = run_command("", input: "x tureen")
    expect ended.exit_code == 0 and ended.stdout.contains("heading for Beatrice")
    expect ended.stdout.lines().all(line => line.char_count() <= 78)

    quit = run_command("", input: "quit\nx tureen\n")
    expect quit.exit_code == 0 and quit.stdout.ends_with("leave by the kitchen.\n\n")
  })
}

test "a long entry on the pad keeps its indent" with scenarios {
  with_game(() => {
    expect run_command("", input: "x beatrice\npad\n").stdout.ends_with(
      "\n  If Beatrice is startled while she still has the bouquet, she will throw it\n    at the Colonel.\n\n"
    )
  })
}

test "at a terminal, it prompts and answers before the next line is typed" with scenarios {
  with_game(() => {
    process = start_command("", has_terminal: true)
    expect becomes_true(1s, () => process.terminal_output().ends_with("> "))
    process.type_text("north\n")
    expect becomes_true(1s, () => process.terminal_output().contains("down on one knee"))
    process.type_text("quit\n")
    expect process.wait_for_exit(1s) == 0
  })
}

test "it takes no operands" with scenarios {
  with_game(() => {
    expect run_command("extra").exit_code == 2
    expect run_command("--help").stdout.contains("usage")
  })
}

test "the endings are listed with their stars" with scenarios {
  check_transcript("""
    > endings
    The evening hasn't ended yet. RESUME when you dare.
    > resume
    ~ The Full Catastrophe ~
    0 of 5 stars
    > turn the Colonel toward the aquarium
    (You thread your way to table six.)
    You apply two fingers, as if straightening a fork. The Colonel is falling
    toward the aquarium, and will get there in 0.38 seconds.
    (1 of 3 adjustments used.)
    > resume
    ~ Naval Manoeuvres ~
    1 of 5 stars
    > endings
    Your best is 1 of 5 stars. You've seen 2 of 16 endings:
      1. Nothing Whatever Happened (not seen)
      2. An Embarrassment of Fiancées (not seen)
      3. The Wrong Miss Lark (not seen)
      4. A Favourable Notice (not seen)
      5. It's the Thought That Counts (not seen)
      6. A Three-Day Wait (not seen)
      7. Caught Behind (not seen)
      8. Soup to the Rescue (not seen)
      9. Gâteau Accident (not seen)
      10. The Flying Circus (not seen)
      11. Naval Manoeuvres (1 of 5 stars)
      12. The Lobster's Night Off (not seen)
      13. Not Now, Edwin (not seen)
      14. Yes, on the Whole (not seen)
      15. The Full Catastrophe (0 of 5 stars)
      16. Least Said, Soonest Mended (not seen)
    """)
}

test "clues and spoilers from the room as it was found" with scenarios {
  check_transcript("""
    > clue 1
    "Nothing Whatever Happened" is 3 steps away.
    > clue 15
    The room is set for "The Full Catastrophe". RESUME when you dare.
    > spoil 15
    The room is set for "The Full Catastrophe". RESUME when you dare.
    > spoil 11
    "Naval Manoeuvres" is 1 step away.
    Try: turn the Colonel toward the aquarium
    > turn the Colonel toward the aquarium
    (You thread your way to table six.)
    You apply two fingers, as if straightening a fork. The Colonel is falling
    toward the aquarium, and will get there in 0.38 seconds.
    (1 of 3 adjustments used.)
    > clue 11
    The room is set for "Naval Manoeuvres". RESUME when you dare.
    > spoil 9
    "Gâteau Accident" is 1 step away.
    Try: turn the chef toward the cake trolley
    > hint
    Hint 1 of 5: Five things are already moving: the cork, the chair, the tureen,
    the dog and the ring. Examine them all, and then read your PAD.
    """)
}

test "spoilers from a room with no adjustment to spare" with scenarios {
  check_transcript("""
    > turn the cork toward the Colonel
    (You thread your way to the bar.)
    You apply two fingers, as if straightening a fork. The cork is heading for the
    Colonel, and will get there in 0.12 seconds.
    (1 of 3 adjustments used.)
    > turn the tureen toward the critic
    (You thread your way to the aisle.)
    You apply two fingers, as if straightening a fork. The tureen is heading for
    the critic, and will get there in 0.56 seconds.
    (2 of 3 adjustments used.)
    > nudge the Pekingese back
    (You thread your way to table two.)
    You give it the merest touch of the elbow. The Pekingese is leaping at the
    critic, and will get there in 0.99 seconds.
    (3 of 3 adjustments used.)
    > spoil 2
    "An Embarrassment of Fiancées" is 4 steps away.
    Try: reset
    > spoil 1
    "Nothing Whatever Happened" is 2 steps away.
    Try: nudge the Pekingese forward
    > nudge the Pekingese forward
    You give it the merest touch of the elbow. The Pekingese is leaping at the
    critic, and will get there in 0.66 seconds.
    (2 of 3 adjustments used.)
    > clue 1
    "Nothing Whatever Happened" is 1 step away.
    > nudge the Pekingese forward
    You give it the merest touch of the elbow. The Pekingese is leaping at the
    critic, and will get there in 0.33 seconds.
    (3 of 3 adjustments used.)
    > spoil 1
    The room is set for "Nothing Whatever Happened". RESUME when you dare.
    > resume
    ~ Nothing Whatever Happened ~
    5 of 5 stars
    """)
}

test "an ending keeps its earliest best, and a recall is one change" with scenarios {
  check_transcript("""
    > turn the Colonel toward the aquarium
    (You thread your way to table six.)
    You apply two fingers, as if straightening a fork. The Colonel is falling
    toward the aquarium, and will get there in 0.38 seconds.
    (1 of 3 adjustments used.)
    > resume
    ~ Naval Manoeuvres ~
    1 of 5 stars
    > turn the violinist toward Beatrice
    (You thread your way to the bandstand.)
    You apply two fingers, as if straightening a fork. If the violinist is
    startled before he has batted anything, he will throw the violin at Beatrice.
    (2 of 3 adjustments used.)
    > resume
    ~ Naval Manoeuvres ~
    3 of 5 stars
    > turn the violinist toward the air above the aisle
    (You thread your way to the bandstand.)
    You apply two fingers, as if straightening a fork. If the violinist is
    startled before he has batted anything, he will throw the violin at the air
    above the aisle.
    (2 of 3 adjustments used.)
    > resume
    ~ Naval Manoeuvres ~
    3 of 5 stars
    > reset
    Everything is back as you found it, heaven help you. (0 of 3 adjustments
    used.)
    > recall 11
    You put everything as it was for "Naval Manoeuvres". (2 of 3 adjustments
    used.)
    > recall 11
    You put everything as it was for "Naval Manoeuvres". (2 of 3 adjustments
    used.)
    > resume
    ~ Naval Manoeuvres ~
    3 of 5 stars
    > undo
    You think better of it. (0 of 3 adjustments used.)
    > clue 15
    The room is set for "The Full Catastrophe". RESUME when you dare.
    """)
}

test "a recall, a clue or a spoiler needs an ending's number" with scenarios {
  check_transcript("""
    > recall 11
    You haven't seen that ending yet.
    > recall
    Give an ending's number, from 1 to 16.
    > spoil
    Give an ending's number, from 1 to 16.
    > clue
    Give an ending's number, from 1 to 16.
    > clue 0
    Give an ending's number, from 1 to 16.
    > spoil 17
    Give an ending's number, from 1 to 16.
    > recall dog
    Give an ending's number, from 1 to 16.
    > clue 1 2
    Give an ending's number, from 1 to 16.
    > undo
    There's nothing to take back.
    > pad
    Adjustments: none.
    Moving: nothing that you've examined.
    Still, for now: nothing that you've examined.
    """)
}

test "reset goes back to a good start" with scenarios {
  check_transcript("""
    > turn the cork toward the Colonel
    (You thread your way to the bar.)
    You apply two fingers, as if straightening a fork. The cork is heading for the
    Colonel, and will get there in 0.12 seconds.
    (1 of 3 adjustments used.)
    > keep
    You fix the room in your mind. RESET will bring you back to this. (1 of 3
    adjustments used.)
    > nudge the dog back
    (You thread your way to table two.)
    You give it the merest touch of the elbow. The Pekingese is leaping at the
    critic, and will get there in 0.99 seconds.
    (2 of 3 adjustments used.)
    > swap the ring with the lobster
    You exchange the ring and the lobster. If Aunt Augusta is startled while she
    still has the ring, she will throw it at Edwin. The lobster is being offered
    to Beatrice, and will get there in 0.90 seconds.
    (3 of 3 adjustments used.)
    > reset
    Everything is back as you kept it. (1 of 3 adjustments used.)
    > pad
    Adjustments:
      turned the cork toward the Colonel
    Moving:
      0.12 seconds  The cork is heading for the Colonel.
      0.66 seconds  The Pekingese is leaping at the critic.
      0.90 seconds  The ring is being offered to Beatrice.
    Still, for now:
      If Aunt Augusta is startled while she still has the lobster, she will
        throw it at Edwin.
    > resume
    ~ Not Now, Edwin ~
    1 of 5 stars
    """)
}

test "a reset to the kept room is one change, and undo doesn't take back a keep" with scenarios {
  check_transcript("""
    > turn the cork toward the Colonel
    (You thread your way to the bar.)
    You apply two fingers, as if straightening a fork. The cork is heading for the
    Colonel, and will get there in 0.12 seconds.
    (1 of 3 adjustments used.)
    > keep
    You fix the room in your mind. RESET will bring you back to this. (1 of 3
    adjustments used.)
    > nudge the tureen back
    (You thread your way to the aisle.)
    You give it the merest touch of the elbow. The tureen is heading for Beatrice,
    and will get there in 0.84 seconds.
    (2 of 3 adjustments used.)
    > reset
    Everything is back as you kept it. (1 of 3 adjustments used.)
    > reset
    Everything is back as you kept it. (1 of 3 adjustments used.)
    > undo
    You think better of it. (2 of 3 adjustments used.)
    > undo
    You think better of it. (1 of 3 adjustments used.)
    > undo
    You think better of it. (0 of 3 adjustments used.)
    > undo
    There's nothing to take back.
    > reset
    Everything is back as you kept it. (1 of 3 adjustments used.)
    > pad
    Adjustments:
      turned the cork toward the Colonel
    Moving:
      0.12 seconds  The cork is heading for the Colonel.
      0.56 seconds  The tureen is heading for Beatrice.
    Still, for now: nothing that you've examined.
    """)
}

test "after forget, reset is as it was before" with scenarios {
  check_transcript("""
    > forget
    You aren't keeping anything.
    > turn the cork toward the Colonel
    (You thread your way to the bar.)
    You apply two fingers, as if straightening a fork. The cork is heading for the
    Colonel, and will get there in 0.12 seconds.
    (1 of 3 adjustments used.)
    > keep
    You fix the room in your mind. RESET will bring you back to this. (1 of 3
    adjustments used.)
    > nudge the dog back
    (You thread your way to table two.)
    You give it the merest touch of the elbow. The Pekingese is leaping at the
    critic, and will get there in 0.99 seconds.
    (2 of 3 adjustments used.)
    > forget
    You let it go. RESET will put everything back as you found it.
    > look
    TABLE TWO
    Chosen for its uninterrupted view of table nine. Aunt Augusta is holding the
    lobster. The Pekingese is four feet off the ground.
    You can walk north to table four, south to the bar or west to table nine.
    > pad
    Adjustments:
      turned the cork toward the Colonel
      nudged the Pekingese back
    Moving:
      0.12 seconds  The cork is heading for the Colonel.
      0.99 seconds  The Pekingese is leaping at the critic.
    Still, for now: nothing that you've examined.
    > forget
    You aren't keeping anything.
    > reset
    Everything is back as you found it, heaven help you. (0 of 3 adjustments
    used.)
    > undo
    You think better of it. (2 of 3 adjustments used.)
    """)
}

test "a later keep replaces the kept room, and its adjustments aren't locked or free"
    with scenarios {
  check_transcript("""
    > turn the cork toward the Colonel
    (You thread your way to the bar.)
    You apply two fingers, as if straightening a fork. The cork is heading for the
    Colonel, and will get there in 0.12 seconds.
    (1 of 3 adjustments used.)
    > keep
    You fix the room in your mind. RESET will bring you back to this. (1 of 3
    adjustments used.)
    > turn the tureen toward the critic
    (You thread your way to the aisle.)
    You apply two fingers, as if straightening a fork. The tureen is heading for
    the critic, and will get there in 0.56 seconds.
    (2 of 3 adjustments used.)
    > keep
    You fix the room in your mind. RESET will bring you back to this. (2 of 3
    adjustments used.)
    > nudge the dog back
    (You thread your way to table two.)
    You give it the merest touch of the elbow. The Pekingese is leaping at the
    critic, and will get there in 0.99 seconds.
    (3 of 3 adjustments used.)
    > nudge the chef
    Three adjustments are all that you dare. UNDO the last, put one back by hand,
    or RESET.
    > turn the cork toward the violinist
    (You thread your way to the bar.)
    You apply two fingers, as if straightening a fork. The cork is heading for the
    violinist, and will get there in 0.12 seconds.
    (2 of 3 adjustments used.)
    > again
    Everything is back as you kept it. (2 of 3 adjustments used.)
    > nudge the tureen back
    (You thread your way to the aisle.)
    You give it the merest touch of the elbow. The tureen is heading for the
    critic, and will get there in 0.84 seconds.
    (3 of 3 adjustments used.)
    > resume
    ~ Nothing Whatever Happened ~
    5 of 5 stars
    > rewind
    Everything is back as you kept it. (2 of 3 adjustments used.)
    > pad
    Adjustments:
      turned the tureen toward the critic
      turned the cork toward the Colonel
    Moving:
      0.12 seconds  The cork is heading for the Colonel.
      0.56 seconds  The tureen is heading for the critic.
      0.66 seconds  The Pekingese is leaping at the critic.
    Still, for now: nothing that you've examined.
    """)
}

test "a recall doesn't replace the kept room" with scenarios {
  check_transcript("""
    > turn the Colonel toward the aquarium
    (You thread your way to table six.)
    You apply two fingers, as if straightening a fork. The Colonel is falling
    toward the aquarium, and will get there in 0.38 seconds.
    (1 of 3 adjustments used.)
    > resume
    ~ Naval Manoeuvres ~
    1 of 5 stars
    > reset
    Everything is back as you found it, heaven help you. (0 of 3 adjustments
    used.)
    > swap the ring with the tray
    You exchange the ring and the tray. If the head waiter is startled while he
    still has the ring, he will throw it at Beatrice. The tray is being offered to
    Beatrice, and will get there in 0.90 seconds.
    (1 of 3 adjustments used.)
    > swap the ring with the cork
    (You thread your way to the bar.)
    You exchange the ring and the cork. The ring is heading for the violinist, and
    will get there in 0.12 seconds. If the head waiter is startled while he still
    has the cork, he will throw it at Beatrice.
    (2 of 3 adjustments used.)
    > keep
    You fix the room in your mind. RESET will bring you back to this. (2 of 3
    adjustments used.)
    > recall 11
    You put everything as it was for "Naval Manoeuvres". (1 of 3 adjustments
    used.)
    > restart
    Everything is back as you kept it. (2 of 3 adjustments used.)
    > pad
    Adjustments:
      swapped the ring with the tray
      swapped the cork with the ring
    Moving:
      0.12 seconds  The ring is heading for the violinist.
      0.38 seconds  The Colonel is falling toward the cake trolley.
      0.90 seconds  The tray is being offered to Beatrice.
    Still, for now:
      If the head waiter is startled while he still has the cork, he will throw
        it at Beatrice.
    > undo
    You think better of it. (1 of 3 adjustments used.)
    > pad
    Adjustments:
      turned the Colonel toward the aquarium
    Moving:
      0.12 seconds  The cork is heading for the violinist.
      0.38 seconds  The Colonel is falling toward the aquarium.
      0.90 seconds  The ring is being offered to Beatrice.
    Still, for now:
      If the head waiter is startled while he still has the tray, he will throw
        it at Beatrice.
    """)
}

test "keep and forget are whole commands, and the room can be kept as it was found" with scenarios {
  check_transcript("""
    > keep cork
    That's not among your duties. HELP lists them.
    > forget dog
    That's not among your duties. HELP lists them.
    > KEEP.
    You fix the room in your mind. RESET will bring you back to this. (0 of 3
    adjustments used.)
    > undo
    There's nothing to take back.
    > nudge the dog back
    (You thread your way to table two.)
    You give it the merest touch of the elbow. The Pekingese is leaping at the
    critic, and will get there in 0.99 seconds.
    (1 of 3 adjustments used.)
    > reset
    Everything is back as you kept it. (0 of 3 adjustments used.)
    > forget
    You let it go. RESET will put everything back as you found it.
    > reset
    Everything is back as you found it, heaven help you. (0 of 3 adjustments
    used.)
    """)
}

test "a second run starts with nothing kept" with scenarios {
  with_game(() => {
    check_run(
      "--diary evenings",
      """
        > turn the Colonel toward the aquarium
        (You thread your way to table six.)
        You apply two fingers, as if straightening a fork. The Colonel is falling
        toward the aquarium, and will get there in 0.38 seconds.
        (1 of 3 adjustments used.)
        > resume
        ~ Naval Manoeuvres ~
        1 of 5 stars
        > keep
        You fix the room in your mind. RESET will bring you back to this. (1 of 3
        adjustments used.)
        > forget
        You let it go. RESET will put everything back as you found it.
        > turn the cork toward the Colonel
        (You thread your way to the bar.)
        You apply two fingers, as if straightening a fork. The cork is heading for the
        Colonel, and will get there in 0.12 seconds.
        (2 of 3 adjustments used.)
        > keep
        You fix the room in your mind. RESET will bring you back to this. (2 of 3
        adjustments used.)
        > quit
        You hang your apron on the air, where it stays, and leave by the kitchen.
        """,
    )

    check_run(
      "--diary evenings",
      """
        > forget
        You aren't keeping anything.
        > reset
        Everything is back as you found it, heaven help you. (0 of 3 adjustments
        used.)
        > recall 11
        You put everything as it was for "Naval Manoeuvres". (1 of 3 adjustments
        used.)
        > reset
        Everything is back as you found it, heaven help you. (0 of 3 adjustments
        used.)
        """,
    )
  })
}

test "keep and forget don't write the diary's file" with scenarios {
  with_game(() => {
    run = run_command("--diary evenings", input: "turn cork\nkeep\nreset\nforget\nkeep")
    expect run.exit_code == 0 and run.stderr == ""
    expect read_file("evenings") is none
  })
}
