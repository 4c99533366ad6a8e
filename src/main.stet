// One Second at Table Nine: reads a command from each line of input, and prints the reply.
import cli
import io
import unicode/wrapping
import ./game { Game }

const line_width = 78

// A farce in one frozen second. Type `help` once it has started.
data Options {}

Options is cli.Cli

// An entry in a list stays indented, and its later lines hang below its first.
fn show_wrapped(line: Str) {
  (first, hanging): (Str, Str) = if line.starts_with("  ") { ("  ", "    ") } else { ("", "") }
  width = F64(line_width - hanging.size)
  for at, piece in wrapping.at_spaces(line.trim_start(), width, text => F64(text.char_count())) {
    Console.print("{if at == 0 { first } else { hanging }}{piece}")
  }
}

// Lines that already fit are left alone, so that the map and the lists keep their spacing.
fn show(reply: Str) {
  for line in reply.lines() {
    if line.char_count() <= line_width { Console.print(line) } else { show_wrapped(line) }
  }

  Console.print("")
}

fn play() {
  has_prompt = Terminal.is_terminal(:input) and Terminal.is_terminal(:output)
  var game = Game(), input = io.stdin()
  show(game.introduction())
  while not game.is_over {
    if has_prompt { io.write_stdout("> ") }
    line = input.read_line() else break
    show(game.respond(line.utf8_lossy()))
  }
}

fn main() -> u8 {
  _ = cli.read<Options>("table-nine") catch e { return cli.report(e) }
  play() catch e { return io.report(1, "table-nine: {e}") }
  0
}
