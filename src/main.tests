// These tests run the real main on a simulated machine.
import tasks
import unix { Stderr }
import server/scenarios {
  HostProcess, becomes_true, check_concurrent, power_loss, read_file, remove_file, run_command,
  start_command, write_file,
}

fn with_game(scene: fn()) { scenarios.run(main, autostart: false, scene) }

test "it answers each line, and stops at quit or at the end of the input" with scenarios {
  with_game(() => {
    ended = run_command("", input: "x tureen")
    expect ended.exit_code == 0 and ended.stdout.contains("heading for Beatrice")
    expect ended.stdout.lines().all(line => line.char_count() <= 78)

    quit = run_command("", input: "quit\nx tureen\n")
    expect quit.exit_code == 0 and quit.stdout.ends_with("leave by the kitchen.\n\n")
  })
}

test "a long entry on the pad keeps its indent" with scenarios {
  with_game(() => {
    expect run_command("", input: "x beatrice\npad\n").stdout.ends_with(
      "\n  If Beatrice is startled while she still has the bouquet, she will throw it\n    at the Colonel.\n\n"
    )
  })
}

test "at a terminal, it prompts and answers before the next line is typed" with scenarios {
  with_game(() => {
    process = start_command("", has_terminal: true)
    expect becomes_true(1s, () => process.terminal_output().ends_with("> "))
    process.type_text("north\n")
    expect becomes_true(1s, () => process.terminal_output().contains("down on one knee"))
    process.type_text("quit\n")
    expect process.wait_for_exit(1s) == 0
  })
}

test "it takes no operands" with scenarios {
  with_game(() => {
    expect run_command("extra").exit_code == 2
    expect run_command("--help").stdout.contains("usage")
  })
}

const dunk = "turn colonel toward aquarium\nresume\n"
const dunk_better = "turn colonel toward aquarium\nturn violinist toward beatrice\nresume\n"

fn diary_lists(entry: Str) -> Bool {
  run_command("--diary evenings", input: "endings\n").stdout.contains(entry)
}

test "the diary is all that's kept between runs, and only if it's asked for" with scenarios {
  with_game(() => {
    fresh = run_command("", input: "pad\nundo\nhint\n")
    expect run_command("--diary evenings", input: "pad\nundo\nhint\n") == fresh
    expect read_file("evenings") is none

    write_file("evenings", "")
    expect run_command("--diary evenings", input: dunk) == run_command("", input: dunk)
    expect run_command("--diary evenings", input: "pad\nundo\nhint\n") == fresh
    expect diary_lists("11. Naval Manoeuvres (1 of 5 stars)")
    expect run_command("", input: "endings\n").stdout.contains("hasn't ended yet")
  })
}

test "a later run can better an entry, but not worsen it" with scenarios {
  with_game(() => {
    for input in [dunk, dunk_better, dunk] { _ = run_command("--diary evenings", input: input) }
    expect diary_lists("11. Naval Manoeuvres (3 of 5 stars)")
    expect run_command("--diary evenings", input: "recall 11\nresume\n").stdout
      .contains("3 of 5 stars")
  })
}

test "a file that isn't a good diary is named and left alone" with scenarios {
  contents = each("lemons\ncarpet tacks\n", `{"table_nine_diary":[[{"turn":["edwin","dog"]}]]}`)
  with_game(() => {
    write_file("shopping.txt", contents)
    refused = run_command("--diary shopping.txt", input: "resume\n")
    expect refused.exit_code == 1 and refused.stdout == ""
    expect refused.stderr.contains("shopping.txt") and read_file("shopping.txt") == contents
  })
}

fn type_in(process: HostProcess, lines: Str) {
  process.type_text(lines)
  expect tasks.sleep(1s) == :woke
}

test "closing the terminal loses nothing" with scenarios {
  with_game(() => {
    process = start_command("--diary evenings", has_terminal: true)
    process.type_text(dunk)
    expect becomes_true(1s, () => process.terminal_output().contains("Naval Manoeuvres"))
    process.signal(:kill)
    expect diary_lists("11. Naval Manoeuvres (1 of 5 stars)")
  })
}

test "a save that fails is reported, and tried again at the next resume" with scenarios {
  with_game(() => {
    process = start_command("--diary evenings", has_terminal: true)
    type_in(process, "look\n")
    write_file("evenings", "lemons\n")
    type_in(process, dunk + "look\nendings\n")
    expect process.terminal_output().count("wasn't saved") == 1
    expect process.terminal_output().contains("Naval Manoeuvres (1 of 5 stars)")
    expect read_file("evenings") == "lemons\n"

    remove_file("evenings")
    type_in(process, "resume\nquit\n")
    expect process.wait_for_exit(1s) == 0 and process.terminal_output().count("wasn't saved") == 1
    expect diary_lists("11. Naval Manoeuvres (1 of 5 stars)")
  })
}

test "two games that share a diary keep each other's best" with scenarios {
  with_game(() => {
    early = start_command("--diary evenings", has_terminal: true)
    type_in(early, "look\n")
    _ = run_command("--diary evenings", input: dunk_better)
    type_in(early, "resume\n{dunk}quit\n")
    expect diary_lists("11. Naval Manoeuvres (3 of 5 stars)")
    expect diary_lists("15. The Full Catastrophe (0 of 5 stars)")
  })
}

test "two games can save at the same moment" with scenarios {
  with_game(() => {
    check_concurrent(
      "--diary evenings",
      "--diary evenings",
      first_input: dunk,
      second_input: "resume\n",
    )
  })
}

test "an interrupted save never spoils earlier entries" with scenarios {
  with_game(() => {
    _ = run_command("--diary evenings", input: "resume\n")
    run = simulate(() => run_command("--diary evenings", input: dunk))
    has_complained = not Stderr.write.calls.is_empty()
    power_loss()
    expect diary_lists("15. The Full Catastrophe (0 of 5 stars)")

    // An evening that has been told is kept, unless the game complained. This looks at the calls,
    // since standard error can fail too.
    if run.stdout.contains("Naval Manoeuvres") and not has_complained {
      expect diary_lists("11. Naval Manoeuvres (1 of 5 stars)")
    }
  })
}
