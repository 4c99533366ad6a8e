// One Second at Table Nine: reads a command from each line of input, and prints the reply.
import cli
import io
import unicode/wrapping
import ./diary { Diary }
import ./diary_file
import ./game { Game, Reply }
import ./saving { Saver, lost_warning, retry_warning }

const line_width = 78

// No file is read whole without a limit of 1,000,000 bytes. `read_line` is for the commands.
claim before io.read(_, max_bytes) { max_bytes <= 1_000_000 }
claim before io.update(_, max_bytes) { max_bytes <= 1_000_000 }
claim never uses files except [io.read, io.update, io.Reader.read_line]

// A farce in one frozen second. Type `help` once it has started.
data Options {
  diary: cli.File?,  // keep the diary of endings in this file between runs
}

Options is cli.Cli { diary as "--diary FILE" }

// An entry in a list stays indented, and its later lines hang below its first.
fn show_wrapped(line: Str) {
  (first, hanging): (Str, Str) = if line.starts_with("  ") { ("  ", "    ") } else { ("", "") }
  width = F64(line_width - hanging.size)
  for at, piece in wrapping.at_spaces(line.trim_start(), width, text => F64(text.char_count())) {
    Console.print("{if at == 0 { first } else { hanging }}{piece}")
  }
}

// Lines that already fit are left alone, so that the map and the lists keep their spacing.
fn show(reply: Str) {
  for line in reply.lines() {
    if line.char_count() <= line_width { Console.print(line) } else { show_wrapped(line) }
  }

  Console.print("")
}

// This is none at the end of the input.
fn ask(edit input: io.Reader, has_prompt: Bool) -> Text? {
  if has_prompt { io.write_stdout("> ") }
  (try input.read_line()).utf8_lossy()
}

spec fn is_on_file(diary: Diary) -> Bool {
  (any diary_file.load(_) returned loaded { diary == loaded })
    or any diary_file.save(_, saved) returned _ { diary == saved }
}

fn run_session(diary_path: Path?) {
  // However it ends, the diary is as it was loaded or saved, or the player is told of the loss.
  claim diary_path is none
    or Game.respond never called
    or (last Game.respond(played, _) returned _ and is_on_file(played.diary))
    or any io.print_error(message) returned _ { message.starts_with(lost_warning) }

  has_prompt = Terminal.is_terminal(:input) and Terminal.is_terminal(:output)
  var saver = Saver.open(diary_path)
  var game = Game(saver.saved), input = io.stdin()
  var reply = Reply { text: game.introduction() }
  while not game.is_over {
    invariant diary_path is none or (saver.path is not none and is_on_file(saver.saved))
    invariant if last Game.respond(played, _) returned _ { identical(played.diary, game.diary) }

    show(reply.text)
    typed = ask(edit input, has_prompt) catch e {
      saver.save(game.diary, lost_warning)
      fail e
    }

    line = typed else break
    reply = game.respond(line)

    // The save comes before the reply, so an evening that the player has read is already saved.
    if reply.tells_an_evening { saver.save(game.diary, retry_warning) }
  }

  // This comes before the farewell, since printing to a closed pipe ends the program.
  saver.save(game.diary, lost_warning)
  if game.is_over { show(reply.text) }
}

fn main() -> u8 {
  options = cli.read<Options>("table-nine") catch e { return cli.report(e) }
  run_session(options.diary?.path()) catch e { return io.report(1, "table-nine: {e}") }
  0
}
