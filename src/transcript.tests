// Ways for tests to run the real main on a simulated machine.
//
// A transcript has each command on a line that begins with "> ", and its reply below it, just as
// it's printed.
import tasks
import server/scenarios { HostProcess, start_command }
import ./main

pub fn with_game(scene: fn()) { scenarios.run(main.main, autostart: false, scene) }

fn wait_for_reply() { expect tasks.sleep(1s) == :woke }

pub fn type_in(process: HostProcess, lines: Str) {
  process.type_text(lines)
  wait_for_reply()
}

// Of a reply to `resume`, this leaves just the ending and the stars, since other tests have its
// words.
fn abridged(reply: Str) -> Text {
  if not reply.starts_with("Time resumes") { return reply }
  [_story, ending, stars, _return] = reply.split_text("\n\n").list() else panic("{reply}")
  "{ending.cut('\n').0}\n{stars.cut('\n').0}"
}

// Types the transcript's commands into one run of the game. It's called inside `with_game`.
pub fn check_run(arguments: Str, transcript: Str, is_abridged: Bool = true) {
  process = start_command(arguments)
  wait_for_reply()
  var printed = process.stdout(), lines = List<Text>()
  for command in transcript.lines().filter_map(line => line.strip_prefix("> ")) {
    type_in(process, "{command}\n")
    reply = Text(process.stdout()[printed.size..])
    expect reply.ends_with("\n\n")
    words = Text(reply.trim_suffix("\n\n"))
    lines += ["> {command}", if is_abridged { abridged(words) } else { words }]
    printed += reply
  }

  expect lines.join("\n") == transcript
  process.close_input()
  expect process.wait_for_exit(1s) == 0 and process.stdout() == printed and process.stderr() == ""
}

pub fn check_transcript(transcript: Str) { with_game(() => check_run("", transcript)) }
