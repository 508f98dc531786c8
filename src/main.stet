import cli
import io
import ./game { Game }
import ./save_file { SaveFile }

// A puzzle: rebuild a fairground organ's drum pattern from a few pinned wheels. It reads commands
// from standard input, one to a line. Type help to see them.
data Options {
  save: cli.File?,  // keep the game in this file
}

Options is cli.Cli { save as "--save FILE" }

// A blank line follows each reply, to set it apart from what the player types next.
fn say(lines: [Text]) { Console.print(lines.join("\n") + "\n") }

fn play(path: Path?) {
  // A file that's refused is left as it was.
  claim before io.update(_, _, _, _) { SaveFile.load returned _ }
  claim never uses files except [files.read, io.update]

  var file = SaveFile.new(path), input = io.stdin()
  var game = file.load(Random.bytes(8).load_le64(0))
  file.keep(game)
  say(game.welcome())
  while not game.is_over {
    line = input.read_line() else break
    reply = game.respond(line.utf8_lossy())
    file.keep(game)
    say(reply)
  }
}

fn main() -> u8 {
  options = cli.read<Options>("band-organ") catch e { return cli.report(e) }
  play(options.save?.path()) catch e { return io.report(1, "band-organ: {e}") }
  0
}
