// One Second at Table Nine: reads a command from each line of input, and prints the reply.
import cli
import io
import unicode/wrapping
import ./game { Game }

const line_width = 78

// A farce in one frozen second. Type `help` once it has started.
data Options {}

Options is cli.Cli

// Lines that already fit are left alone, so that the map and the lists keep their spacing.
fn show(reply: Str) {
  for line in reply.lines() {
    if line.char_count() <= line_width {
      Console.print(line)
    } else {
      for piece in wrapping.at_spaces(line, F64(line_width), text => F64(text.char_count())) {
        Console.print(piece)
      }
    }
  }

  Console.print("")
}

fn play() {
  has_prompt = Terminal.is_terminal(:input) and Terminal.is_terminal(:output)
  var game = Game(), input = io.stdin()
  show(game.introduction())
  while not game.is_over {
    if has_prompt { io.write_stdout("> ") }
    line = input.read_line() else break
    show(game.respond(line.utf8_lossy()))
  }
}

fn main() -> u8 {
  _ = cli.read<Options>("table-nine") catch e { return cli.report(e) }
  play() catch e { return io.report(1, "table-nine: {e}") }
  0
}
