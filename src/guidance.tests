// How the board and the hints guide a player through a game.
import ./command { TuneIndex, line_to_place }
import ./composer { Level }
import ./game { Game }
import ./helpers { Position }
import ./player { game_at, play, reply_to, won }
import ./tunes
import ./wheels { Pin }

test "hints follow the drum that the player is working on, or asks about" {
  expect reply_to(["tune 6"]).contains("The bass has a steady pulse")
  expect reply_to(["tune 6", "s s 2 2"]).contains("The snare has a regular silence")
  expect reply_to(["tune 6", "s s 2 2", "hint cymbal"]).contains("fold cymbal 10")
  expect reply_to(["s b 4 1", "hint bass"]) == "The bass already matches the card."
}

test "hints on a new card start from the bass" {
  expect reply_to(["s s 6 3", "tune 6"]) == reply_to(["tune 6"])
}

const snare_drifts = "The snare matches for 12 beats, but then the wheels drift against the card."
const first_round = "beat             1  2  3"

test "the board shows the snare's drift, though the bass goes wrong sooner" {
  var game = Game.new()
  expect play(edit game, ["tune 4", "strike snare 5 3"]) == """
    The snare matches for 12 beats, but then the wheels drift against the card.
    They must agree for 60 beats, until all are back in step.

    beat             13 14 15 16 17 18 19 20 21 22 23 24
    bass   card      x  .  .  .  x  .  x  .  .  .  x  .
           yours     .  .  .  .  .  .  .  .  .  .  .  .

    snare  card      .  .  x  .  .  .  .  x  .  .  .  .
           yours     x  .  .  .  .  x  .  .  .  .  x  .
                     ^     ^        ^     ^        ^
           wheel 5   s  -  -  -  -  s  -  -  -  -  s  -

    Pins: 1 of 4.
    One of your snare pins is fighting the card. Type hint for more.
    """
  expect play(edit game, ["hint"]) == "Listen to the snare on beat 13.\nAsk again for the move."
  expect play(edit game, ["hint"])
    == "Wheel 5 strikes the snare on beat 13, where the card rests.\nTry: pull snare 5 3"
  expect play(edit game, ["fold snare 5"]) == """
           snare card       yours
    notch  1  2  3  4  5    1  2  3  4  5
        1  .  .  x  .  .    .  .  x  .  .
        6  .  .  x  .  .    .  .  x  .  .
       11  .  .             .  .
    5 doesn't divide 12, so these columns shift each time the card goes round.
    """
}

test "the board follows the drum last pinned, pulled or asked about" {
  var game = Game.new()
  expect play(edit game, ["tune 4", "strike snare 5 3", "strike bass 2 1"]).starts_with(first_round)
  expect play(edit game, ["hint snare", "show"]).contains(snare_drifts)
  expect play(edit game, ["hint"]).ends_with("Try: pull snare 5 3")
  expect play(edit game, ["pull bass 2 1"]).starts_with(first_round)
}

test "once that drum is right, the board follows the first wrong one" {
  var game = Game.new()
  expect play(edit game, ["tune 4", "strike bass 2 1", "strike snare 5 3"])
    .starts_with(snare_drifts)
  expect play(edit game, ["muffle bass 3 3"]).starts_with("The first 12 beats match, but then")

  // The cymbal goes wrong sooner, but the snare comes before it.
  expect play(edit game, ["undo", "strike cymbal 2 1", "muffle bass 3 3"]).starts_with(snare_drifts)
}

test "asking about a drum that's right doesn't move the board, but turning to a card does" {
  var game = Game.new()
  expect play(edit game, ["tune 4", "strike snare 5 3", "hint cymbal"])
    == "The cymbal already matches the card."
  expect play(edit game, ["show"]).contains(snare_drifts)
  expect play(edit game, ["tune 1", "tune 4"]).contains(first_round)
}

test "fill counts as working on its drum, unless it's refused" {
  expect reply_to(["tune 6", "strike snare 2 2", "FILL C"]).contains("The bass has a")
  expect reply_to(["tune 6", "strike snare 2 2", "FILL C", "undo"]).contains("The cymbal has a")
  expect reply_to(["tune 4", "strike snare 5 3", "fill cymbal", "show"]).contains(snare_drifts)
}

test "the first hint on a card is only a clue, even if the last card's was the same" {
  // Tunes 2 and 5 both start with a bass pulse every 3 beats.
  clue = reply_to(["tune 2", "hint"])
  expect clue.ends_with("Ask again for the move.")
  expect reply_to(["tune 5", "hint", "tune 2", "hint"]) == clue
  expect reply_to(["tune 2", "hint", "hint", "tune 1", "tune 2", "hint"]) == clue
}

test "a pin that was swapped in its hole gets a new clue, even in the same words" {
  expect reply_to(["s c 3 2 1", "s b 4 1", "hint", "m c 3 2 1", "hint"])
    == "A pin on wheel 3 could be better spent.\nAsk again for the move."
}

test "a hint on the longest card lists the beats that its pulse skips" {
  var game = Game.new()
  expect play(edit game, ["tune 10", "hint", "hint"]) == """
    The bass sounds every 3 beats, starting on beat 1, but is muffled on:
      4 25 46 67 88
    Try: strike bass 3 1
    """
  expect play(edit game, ["strike bass 3 1"]).ends_with("""
    Pins: 1 of 11.
    The bass has a regular silence that you haven't used. Type hint for more.
    """)
}

test "a hint makes room on the drum that took too many pins" {
  var game = Game.new()
  _ = play(edit game, ["tune 3", "strike snare 10 2", "strike bass 10 1 6", "strike bass 5 1"])
  expect play(edit game, ["hint"])
    == "A pin on wheel 10 could be better spent.\nAsk again for the move."
  expect play(edit game, ["hint"])
    == "The solution I know does without one of your bass pins.\nTry: pull bass 10 1"
}

test "a hint pulls a misplaced pin, and doesn't take a finished drum apart" {
  expect reply_to(["s s 12 3 9", "s b 4 2", "hint bass", "hint"]).ends_with("Try: pull bass 4 2")
}

test "a hint gives up a finished drum's idle pin, though the answer has it" {
  var game = Game.new()
  expect play(edit game, ["tune 4", "strike bass 6 1 5", "muffle bass 3 3", "strike snare 12 3"])
    .ends_with("You're out of pins, so one will have to come out. Type hint for more.")
  expect play(edit game, ["hint"])
    == "A pin on wheel 3 could be better spent.\nAsk again for the move."
  expect play(edit game, ["hint"])
    == "The bass matches the card without one of its pins.\nTry: pull bass 3 3"
  expect play(edit game, ["pull bass 3 3", "hint", "hint"]).ends_with("Try: strike snare 12 8")
  expect play(edit game, ["strike snare 12 8"]).contains(won)
}

test "of two drums with an idle pin, the snare comes before the cymbal" {
  expect reply_to([
    "random medium 20", "m c 3 1", "s c 9 6", "s c 12 2 6", "s s 9 5", "s s 12 3 11", "m s 3 1",
    "s b 4 4", "s b 3 3", "hint", "hint",
  ]) == "The snare matches the card without one of its pins.\nTry: pull snare 3 1"
}

test "a pin outside the answer is given up if that spoils nothing, or if no pin is idle" {
  var game = Game.new()
  expect play(edit game, ["tune 4", "s b 6 1 5", "m b 3 3", "m s 12 1", "hint", "hint"])
    == "The solution I know does without one of your snare pins.\nTry: pull snare 12 1"
  expect play(edit game, ["clear", "s b 12 1 5 7 11", "hint", "hint"])
    == "The solution I know does without one of your bass pins.\nTry: pull bass 12 1"
}

// Reads a board as a player would: finds the beat by the rulers, and looks under the drum's rows.
fn is_marked_wrong(shown: Str, drum: Str, beat: Int) -> Bool {
  lines = shown.lines()
  var first_beat = 0
  for at, line in lines {
    words = line.words().list()
    if words is ["beat", number, ..] { first_beat = number.to_int() else panic("no number") }
    if words is [name, "card", ..] and name == drum {
      columns = List
        .filled_by(line.size, column => column)
        .filter(column => column >= 17 and line[column] != ' ')
      if columns.get(beat - first_beat) is some(column) { return lines[at + 2].get(column) == '^' }
    }
  }

  false
}

// Asks for hints and types what they say, until none is needed. It looks for each beat that's
// named.
fn obey_hints(edit game: Game) {
  for _ in 0..100 {
    reply = play(edit game, ["hint"])
    expect reply.lines().all(line => line.size <= 80)
    if reply.words().list() is ["Listen", "to", "the", drum, "on", "beat", number, ..] {
      beat = number.trim_suffix(".").to_int() else panic("no beat is named")
      expect is_marked_wrong(play(edit game, ["show"]), drum, beat)
    }

    if reply.cut_text("Try: ").1 is some(move) { _ = game.respond(move) }
    if reply.starts_with("You need no hint") { return }
  }
}

test "typing what the hints say wins each tune, after a bad start" {
  var game = Game.new()
  _ = play(edit game, ["tune {each(1..11)}", "s c 11 4", "m b 2 1", "s s 7 7"])
  obey_hints(edit game)
  expect play(edit game, ["show"]).contains(won)
}

test "typing what the hints say wins a random card" (level: Level, number: Int) {
  var game = Game.new()
  _ = play(edit game, ["random {level.name} {number}"])
  obey_hints(edit game)
  expect play(edit game, ["show"]).contains(won)
}

test "every beat that a hint names is marked, from a mess to a win" (position: Position) {
  var game = game_at(position)
  obey_hints(edit game)
}

// The other drums are wrong from the start, and this one may only drift in a later round.
test "every beat that a hint names is marked, with one drum begun" (index: TuneIndex, stray: Pin) {
  var game = Game.new()
  _ = play(edit game, ["tune {index + 1}"])
  for pin in tunes.book[index].pins.filter(pin => pin.hole.drum == stray.hole.drum) + [stray] {
    _ = game.respond(line_to_place(pin))
  }

  obey_hints(edit game)
}
