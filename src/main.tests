// The terminal: reading lines, prompting, wrapping and the command line.
import server/scenarios { becomes_true, run_command, start_command }
import ./transcript { check_transcript, with_game }

test "it answers each line, and stops at quit or at the end of the input" with scenarios {
  with_game(() => {
    ended = run_command("", input: "x tureen")
    expect ended.exit_code == 0 and ended.stdout.contains("heading for Beatrice")
    expect ended.stdout.lines().all(line => line.char_count() <= 78)

    quit = run_command("", input: "quit\nx tureen\n")
    expect quit.exit_code == 0 and quit.stdout.ends_with("leave by the kitchen.\n\n")
  })
}

test "a long entry on the pad keeps its indent" with scenarios {
  with_game(() => {
    expect run_command("", input: "x beatrice\npad\n").stdout.ends_with(
      "\n  If Beatrice is startled while she still has the bouquet, she will throw it\n    at the Colonel.\n\n"
    )
  })
}

test "at a terminal, it prompts and answers before the next line is typed" with scenarios {
  with_game(() => {
    process = start_command("", has_terminal: true)
    expect becomes_true(1s, () => process.terminal_output().ends_with("> "))
    process.type_text("north\n")
    expect becomes_true(1s, () => process.terminal_output().contains("down on one knee"))
    process.type_text("quit\n")
    expect process.wait_for_exit(1s) == 0
  })
}

test "it takes no operands" with scenarios {
  with_game(() => {
    expect run_command("extra").exit_code == 2
    expect run_command("--help").stdout.contains("usage")
  })
}

test "clues and spoilers from the room as it was found" with scenarios {
  check_transcript("""
    > clue 1
    "Nothing Whatever Happened" is 3 steps away.
    > clue 15
    The room is set for "The Full Catastrophe". RESUME when you dare.
    > spoil 15
    The room is set for "The Full Catastrophe". RESUME when you dare.
    > spoil 11
    "Naval Manoeuvres" is 1 step away.
    Try: turn the Colonel toward the aquarium
    > turn the Colonel toward the aquarium
    (You thread your way to table six.)
    You apply two fingers, as if straightening a fork. The Colonel is falling
    toward the aquarium, and will get there in 0.38 seconds.
    (1 of 3 adjustments used.)
    > clue 11
    The room is set for "Naval Manoeuvres". RESUME when you dare.
    > spoil 9
    "Gâteau Accident" is 1 step away.
    Try: turn the chef toward the cake trolley
    > hint
    Hint 1 of 5: Five things are already moving: the cork, the chair, the tureen,
    the dog and the ring. Examine them all, and then read your PAD.
    """)
}

test "spoilers from a room with no adjustment to spare" with scenarios {
  check_transcript("""
    > turn the cork toward the Colonel
    (You thread your way to the bar.)
    You apply two fingers, as if straightening a fork. The cork is heading for the
    Colonel, and will get there in 0.12 seconds.
    (1 of 3 adjustments used.)
    > turn the tureen toward the critic
    (You thread your way to the aisle.)
    You apply two fingers, as if straightening a fork. The tureen is heading for
    the critic, and will get there in 0.56 seconds.
    (2 of 3 adjustments used.)
    > nudge the Pekingese back
    (You thread your way to table two.)
    You give it the merest touch of the elbow. The Pekingese is leaping at the
    critic, and will get there in 0.99 seconds.
    (3 of 3 adjustments used.)
    > spoil 2
    "An Embarrassment of Fiancées" is 4 steps away.
    Try: reset
    > spoil 1
    "Nothing Whatever Happened" is 2 steps away.
    Try: nudge the Pekingese forward
    > nudge the Pekingese forward
    You give it the merest touch of the elbow. The Pekingese is leaping at the
    critic, and will get there in 0.66 seconds.
    (2 of 3 adjustments used.)
    > clue 1
    "Nothing Whatever Happened" is 1 step away.
    > nudge the Pekingese forward
    You give it the merest touch of the elbow. The Pekingese is leaping at the
    critic, and will get there in 0.33 seconds.
    (3 of 3 adjustments used.)
    > spoil 1
    The room is set for "Nothing Whatever Happened". RESUME when you dare.
    > resume
    ~ Nothing Whatever Happened ~
    5 of 5 stars
    """)
}

test "a recall, a clue or a spoiler needs an ending's number" with scenarios {
  check_transcript("""
    > recall 11
    You haven't seen that ending yet.
    > recall
    Give an ending's number, from 1 to 16.
    > spoil
    Give an ending's number, from 1 to 16.
    > clue
    Give an ending's number, from 1 to 16.
    > clue 0
    Give an ending's number, from 1 to 16.
    > spoil 17
    Give an ending's number, from 1 to 16.
    > recall dog
    Give an ending's number, from 1 to 16.
    > clue 1 2
    Give an ending's number, from 1 to 16.
    > undo
    There's nothing to take back.
    > pad
    Adjustments: none.
    Moving: nothing that you've examined.
    Still, for now: nothing that you've examined.
    """)
}
