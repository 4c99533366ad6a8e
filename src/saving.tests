// The diary's file, through the real main: what lasts between runs, and what happens when a save
// fails. diary_file.tests has the file's layout.
import unix { Stderr }
import server/scenarios {
  becomes_true, check_concurrent, power_loss, read_file, remove_file, run_command, start_command,
  write_file,
}
import ./transcript { check_run, type_in, with_game }

const dunk = "turn colonel toward aquarium\nresume\n"
const dunk_better = "turn colonel toward aquarium\nturn violinist toward beatrice\nresume\n"
const loss = "table-nine: the diary still wasn't saved, so its newest entries are lost: "

fn diary_lists(entry: Str, file: Str = "evenings") -> Bool {
  run_command("--diary {file}", input: "endings\n").stdout.contains(entry)
}

// What lasts between runs.

test "the diary is all that's kept between runs, and only if it's asked for" with scenarios {
  with_game(() => {
    fresh = run_command("", input: "pad\nundo\nhint\n")
    expect run_command("--diary evenings", input: "pad\nundo\nhint\n") == fresh
    expect read_file("evenings") is none

    write_file("evenings", "")
    expect run_command("--diary evenings", input: dunk) == run_command("", input: dunk)
    expect run_command("--diary evenings", input: "pad\nundo\nhint\n") == fresh
    expect diary_lists("11. Naval Manoeuvres (1 of 5 stars)")
    expect run_command("", input: "endings\n").stdout.contains("hasn't ended yet")
  })
}

test "a second run opens as found, with the first run's diary" with scenarios {
  with_game(() => {
    check_run(
      "--diary evenings",
      """
        > turn the Colonel toward the aquarium
        (You thread your way to table six.)
        You apply two fingers, as if straightening a fork. The Colonel is falling
        toward the aquarium, and will get there in 0.38 seconds.
        (1 of 3 adjustments used.)
        > swap the violin with the tray
        (You thread your way to the aisle.)
        You exchange the violin and the tray. If the head waiter is startled before he
        has batted anything, he will throw the violin at Beatrice. If the violinist is
        startled while he still has the tray, he will throw it at the chef.
        (2 of 3 adjustments used.)
        > resume
        ~ Naval Manoeuvres ~
        1 of 5 stars
        > undo
        You think better of it. (1 of 3 adjustments used.)
        > resume
        ~ Naval Manoeuvres ~
        1 of 5 stars
        > quit
        You hang your apron on the air, where it stays, and leave by the kitchen.
        """,
    )

    check_run(
      "--diary evenings",
      """
        > pad
        Adjustments: none.
        Moving: nothing that you've examined.
        Still, for now: nothing that you've examined.
        > endings
        Your best is 1 of 5 stars. You've seen 1 of 16 endings:
          1. Nothing Whatever Happened (not seen)
          2. An Embarrassment of Fiancées (not seen)
          3. The Wrong Miss Lark (not seen)
          4. A Favourable Notice (not seen)
          5. It's the Thought That Counts (not seen)
          6. A Three-Day Wait (not seen)
          7. Caught Behind (not seen)
          8. Soup to the Rescue (not seen)
          9. Gâteau Accident (not seen)
          10. The Flying Circus (not seen)
          11. Naval Manoeuvres (1 of 5 stars)
          12. The Lobster's Night Off (not seen)
          13. Not Now, Edwin (not seen)
          14. Yes, on the Whole (not seen)
          15. The Full Catastrophe (not seen)
          16. Least Said, Soonest Mended (not seen)
        > recall 11
        You put everything as it was for "Naval Manoeuvres". (1 of 3 adjustments
        used.)
        > resume
        ~ Naval Manoeuvres ~
        1 of 5 stars
        """,
    )
  })
}

test "a later run can better an entry, but not worsen it" with scenarios {
  with_game(() => {
    for input in [dunk, dunk_better, dunk] { _ = run_command("--diary evenings", input: input) }
    expect diary_lists("11. Naval Manoeuvres (3 of 5 stars)")
    expect run_command("--diary evenings", input: "recall 11\nresume\n").stdout
      .contains("3 of 5 stars")
  })
}

test "closing the terminal loses nothing" with scenarios {
  with_game(() => {
    process = start_command("--diary evenings", has_terminal: true)
    process.type_text(dunk)
    expect becomes_true(1s, () => process.terminal_output().contains("Naval Manoeuvres"))
    process.signal(:kill)
    expect diary_lists("11. Naval Manoeuvres (1 of 5 stars)")
  })
}

test "an interrupted save never spoils earlier entries" with scenarios {
  with_game(() => {
    _ = run_command("--diary evenings", input: "resume\n")
    run = simulate(() => run_command("--diary evenings", input: dunk))
    has_complained = not Stderr.write.calls.is_empty()
    power_loss()
    expect diary_lists("15. The Full Catastrophe (0 of 5 stars)")

    // An evening that has been told is kept, unless the game complained. This looks at the calls,
    // since standard error can fail too.
    if run.stdout.contains("Naval Manoeuvres") and not has_complained {
      expect diary_lists("11. Naval Manoeuvres (1 of 5 stars)")
    }
  })
}

test "two games that share a diary keep each other's best" with scenarios {
  with_game(() => {
    early = start_command("--diary evenings", has_terminal: true)
    type_in(early, "look\n")
    _ = run_command("--diary evenings", input: dunk_better)
    type_in(early, "resume\n{dunk}quit\n")
    expect diary_lists("11. Naval Manoeuvres (3 of 5 stars)")
    expect diary_lists("15. The Full Catastrophe (0 of 5 stars)")
  })
}

test "two games can save at the same moment" with scenarios {
  with_game(() => {
    check_concurrent(
      "--diary evenings",
      "--diary evenings",
      first_input: dunk,
      second_input: "resume\n",
    )
  })
}

// Files that can't be used.

test "a file that isn't a good diary is named and left alone" with scenarios {
  contents = each(
    "lemons\ncarpet tacks\n",
    `{"table_nine_diary":[[{"turn":["edwin","dog"]}]]}`,
    `{"table_nine_diary":[[],[{"turn":["gong","dog"]}]]}`,
  )
  with_game(() => {
    write_file("shopping.txt", contents)
    refused = run_command("--diary shopping.txt", input: "resume\n")
    expect refused.exit_code == 1 and refused.stdout == ""
    expect refused.stderr.contains("shopping.txt") and read_file("shopping.txt") == contents
  })
}

// A good diary with one entry, padded to this size.
fn padded_diary(size: Size) -> Text { `{"table_nine_diary":[[]]}`.pad_end(size) }

test "a file of 1,000,000 bytes opens, and a larger one is named and left alone" with scenarios {
  with_game(() => {
    write_file("evenings", padded_diary(1_000_000))
    opened = run_command("--diary evenings", input: dunk)
    expect opened.exit_code == 0 and opened.stderr == ""
    expect diary_lists("You've seen 2 of 16 endings")

    write_file("evenings", padded_diary(1_000_001))
    refused = run_command("--diary evenings", input: dunk)
    expect refused.exit_code == 1 and refused.stdout == ""
    expect refused.stderr.contains("evenings") and read_file("evenings") == padded_diary(1_000_001)
  })
}

test "a file that has grown past 1,000,000 bytes makes a save fail" with scenarios {
  with_game(() => {
    process = start_command("--diary evenings")
    type_in(process, "look\n")
    write_file("evenings", padded_diary(1_000_001))
    type_in(process, "{dunk}quit\n")
    expect process.wait_for_exit(1s) == 0 and read_file("evenings") == padded_diary(1_000_001)
    expect process.stderr().contains("the next RESUME will try again: \"evenings\"")
    expect process.stderr().contains("{loss}\"evenings\"")
  })
}

// Failed saves, and the last try on leaving.

test "a save that fails is reported, and tried again at the next resume" with scenarios {
  with_game(() => {
    process = start_command("--diary evenings", has_terminal: true)
    type_in(process, "look\n")
    write_file("evenings", "lemons\n")
    type_in(process, dunk + "look\nendings\n")
    expect process.terminal_output().count("wasn't saved") == 1
    expect process.terminal_output().contains("Naval Manoeuvres (1 of 5 stars)")
    expect read_file("evenings") == "lemons\n"

    remove_file("evenings")
    type_in(process, "resume\nquit\n")
    expect process.wait_for_exit(1s) == 0 and process.terminal_output().count("wasn't saved") == 1
    expect diary_lists("11. Naval Manoeuvres (1 of 5 stars)")
  })
}

test "there's one try at each resume, one on leaving, and no other" with scenarios {
  with_game(() => {
    run = run_command("--diary late/x", input: "resume\nhint\nresume now\nresume\nquit\n")
    why = `"late/x": no such file or folder`
    retry = "table-nine: the diary wasn't saved, and the next RESUME will try again: {why}"
    expect run.exit_code == 0 and run.stderr == "{retry}\n{retry}\n{loss}{why}\n"
  })
}

test "leaving saves an entry whose folder was missing at the resume" with scenarios {
  with_game(() => {
    process = start_command("--diary late/x")
    type_in(process, dunk)
    warning = process.stderr()
    expect warning.contains("wasn't saved")

    write_file("late/other", "")
    type_in(process, "quit\n")
    expect process.wait_for_exit(1s) == 0 and process.stderr() == warning
    expect diary_lists("11. Naval Manoeuvres (1 of 5 stars)", "late/x")
  })
}

test "leaving says that entries are lost if their folder is still missing" with scenarios {
  input = each("resume\nquit\n", "resume\npad\n")
  with_game(() => {
    run = run_command("--diary late/x", input: input)
    expect run.exit_code == 0 and run.stdout == run_command("", input: input).stdout
    expect run.stderr.lines()[1..] == ["{loss}\"late/x\": no such file or folder"]
  })
}

test "quit saves even if nobody is left to read the farewell" with scenarios {
  with_game(() => {
    process = start_command("--diary late/x")
    type_in(process, dunk)
    write_file("late/other", "")
    process.close_output()
    type_in(process, "quit\n")
    expect diary_lists("11. Naval Manoeuvres (1 of 5 stars)", "late/x")
  })
}

test "with nothing unsaved, leaving doesn't touch the file" with scenarios {
  with_game(() => {
    process = start_command("--diary evenings")
    type_in(process, dunk)
    remove_file("evenings")
    type_in(process, "quit\n")
    expect process.wait_for_exit(1s) == 0 and process.stderr() == ""
    expect read_file("evenings") is none
  })
}

// A save is blocked by a shopping list that's put in the diary's place.
type Move = dunk | dunk_better | resume_as_found | block_or_unblock

// The list that `endings` gave in this output, if it had any entries.
fn listing(output: Str) -> Text? {
  Text((try output.cut_text("Your best is").1).cut_text("\n\n").0)
}

test "after any four moves, leaving has saved every entry, or says that some are lost"
    with scenarios {
  set_time_limit(120s)
  moves = [each(Move.all), each(Move.all), each(Move.all), each(Move.all)]
  is_quit = each(true, false)
  with_game(() => {
    process = start_command("--diary evenings")
    type_in(process, "look\n")
    var put_aside: Text? = none
    for move in moves {
      match move {
        :dunk => type_in(process, "reset\n{dunk}")
        :dunk_better => type_in(process, "reset\n{dunk_better}")
        :resume_as_found => type_in(process, "reset\nresume\n")
        :block_or_unblock => if put_aside.take() is some(diary) {
          write_file("evenings", diary)
        } else {
          put_aside = read_file("evenings") else ""
          write_file("evenings", "lemons\n")
        }
      }
    }

    type_in(process, "endings\n")
    said_before = process.stderr()
    if is_quit { process.type_text("quit\n") } else { process.close_input() }
    expect process.wait_for_exit(1s) == 0

    if put_aside is some(diary) {
      expect read_file("evenings") == "lemons\n"
      write_file("evenings", diary)
    }

    later = run_command("--diary evenings", input: "endings\n")
    if listing(later.stdout) == listing(process.stdout()) {
      expect process.stderr() == said_before
    } else {
      expect put_aside is not none
      expect process.stderr() == "{said_before}{loss}\"evenings\": this isn't a diary\n"
    }
  })
}
