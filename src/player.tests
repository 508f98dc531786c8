// Helpers for tests that play the game by typing lines.
import ./command { line_to_place }
import ./game { Game }
import ./helpers { Position }
import ./wheels { Hole }
import ./win { Help }

pub const won = "The carousel turns!"

// Plays these lines, and returns the reply to the last.
pub fn play(edit game: Game, lines: [Str]) -> Text {
  var reply = ""
  for line in lines { reply = game.respond(line).join("\n") }
  reply
}

// The same, in a new game.
pub fn reply_to(lines: [Str]) -> Text {
  var game = Game.new()
  play(edit game, lines)
}

pub fn help_after(lines: [Str]) -> Help {
  var game = Game.new()
  _ = play(edit game, lines)
  game.shelf.current().help
}

// What `tunes` says of the first tune after these lines.
pub fn status_after(lines: [Str]) -> Text {
  var game = Game.new()
  _ = play(edit game, lines)
  (play(edit game, ["tunes"]).lines()[0].cut_text("beats").1 else panic("no length")).trim()
}

// The line that names these holes, which are all on one wheel and for one drum.
pub fn line_for(verb: Str, holes: [Hole]) -> Text {
  notches = holes.map(hole => "{hole.notch + 1}").join(" ")
  "{verb} {holes[0].drum.name} {holes[0].size} {notches}"
}

// Types in as many of the position's pins as the budget allows.
pub fn game_at(position: Position) -> Game {
  var game = Game.new()
  _ = play(edit game, ["tune {position.tune + 1}"])
  for pin in position.attempt(spare_pins: 4).wheels.pins { _ = game.respond(line_to_place(pin)) }
  game
}
