// The terminal: reading lines, prompting, wrapping and the command line.
import server/scenarios { becomes_true, run_command, start_command }
import ./transcript { check_run, with_game }

test "it answers each line, and stops at quit or at the end of the input" with scenarios {
  with_game(() => {
    ended = run_command("", input: "x tureen")
    expect ended.exit_code == 0 and ended.stdout.contains("heading for Beatrice")
    expect ended.stdout.lines().all(line => line.char_count() <= 78)

    quit = run_command("", input: "quit\nx tureen\n")
    expect quit.exit_code == 0 and quit.stdout.ends_with("leave by the kitchen.\n\n")
  })
}

test "a long entry on the pad keeps its indent" with scenarios {
  with_game(() => {
    expect run_command("", input: "x beatrice\npad\n").stdout.ends_with(
      "\n  If Beatrice is startled while she still has the bouquet, she will throw it\n    at the Colonel.\n\n"
    )
  })
}

test "at a terminal, it prompts and answers before the next line is typed" with scenarios {
  with_game(() => {
    process = start_command("", has_terminal: true)
    expect becomes_true(1s, () => process.terminal_output().ends_with("> "))
    process.type_text("north\n")
    expect becomes_true(1s, () => process.terminal_output().contains("down on one knee"))
    process.type_text("quit\n")
    expect process.wait_for_exit(1s) == 0
  })
}

test "it takes no operands" with scenarios {
  with_game(() => {
    expect run_command("extra").exit_code == 2
    expect run_command("--help").stdout.contains("usage")
  })
}

const readme: [u8] = embed "../README.md"

test "the example in README.md runs as shown" with scenarios {
  page = readme.utf8() else panic("it isn't UTF-8")
  example = page.cut_text("```text\n").1 else panic("it has no example")
  with_game(() => check_run("", example.cut_text("\n```").0, is_abridged: false))
}
