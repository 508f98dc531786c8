import cli
import io
import ./game { Game }

// A puzzle: rebuild a fairground organ's drum pattern from a few pinned wheels. It reads commands
// from standard input, one to a line. Type help to see them.
data Options {}

Options is cli.Cli {}

// A blank line follows each reply, to set it apart from what the player types next.
fn say(lines: [Text]) { Console.print(lines.join("\n") + "\n") }

fn main() -> u8 {
  _ = cli.read<Options>("band-organ") catch e { return cli.report(e) }
  var game = Game.new(Random.bytes(8).load_le64(0)), input = io.stdin()
  say(game.welcome())
  while not game.is_over {
    next_line = input.read_line() catch e { return io.report(1, "band-organ: {e}") }
    line = next_line else break
    say(game.respond(line.utf8_lossy()))
  }

  0
}
