import ./wheels { Wheels, strike }

// Plays these lines, and returns the reply to the last.
fn Game.play(edit self, lines: [Str]) -> Text {
  var reply = ""
  for line in lines { reply = @respond(line).join("\n") }
  reply
}

fn reply_to(lines: [Str]) -> Text {
  var game = Game.new()
  game.play(lines)
}

const won = "The carousel turns!"

test "typing in the answer wins each tune, at the last line and not before" {
  var game = Game.new()
  answer = game.play(["tune {each(1..11)}", "answer"])
  lines = answer.lines()
  for at in 1..lines.size {
    expect game.play([lines[at]]).contains(won) == (at == lines.size - 1)
  }
}

test "a win with a spare pin says that there's a shorter way" {
  expect reply_to(["s b 4 1", "s s 12 3 9"]).ends_with("""
    Pins: 3 of 3.
    *** The carousel turns! All 12 beats match, and round they go again. ***
    It can be done with 2 pins, if you care to try.
    Type next for another tune.
    """)
}

test "a win with fewer pins than the known solution is praised" {
  var attempt = Attempt.new(Puzzle.new(Wheels.of([strike(:bass, 4, 1), strike(:bass, 4, 3)]), 0))
  attempt.place([strike(:bass, 2, 1)])
  expect victory(attempt).has("The organ's builder needed 2 pins. You've done better!")
}

test "matching once round doesn't win" {
  expect not reply_to(["tune 4", "s b 2 1", "m b 3 3", "s s 5 3"]).contains(won)
}

test "refusals are explained, and leave the board as it was" {
  var game = Game.new()
  before = game.play(["s b 4 1", "show"])
  expect game.play(["s s 6 1 2 3"]) == "That makes 4 pins, and you have only 3. Pull one, or undo."
  expect game.play(["p b 4 1 2"]) == "There's no bass pin at notch 2 of wheel 4."
  expect game.play(["s b 4 1"]) == "The wheels are already that way."
  expect game.play(["s b 4 2 5"]) == "Wheel 4 has notches 1 to 4."
  expect game.play(["show"]) == before
  expect game.play(["undo", "undo"]) == "There's nothing to undo."
}

test "work on a tune is kept while the player is away from it" {
  var game = Game.new()
  expect game.play(["s b 4 1", "s s 6 3", "next", "s b 3 1", "next", "tunes"]).starts_with("""
       1  First Turn               12 beats  restored with 2 pins
       2  Three Against Four       12 beats  started
    >  3  The Missing Step         10 beats

    """)
  expect game.play(["tune 2", "tune 2"]).contains("Pins: 1 of 4.")
  expect game.play(["undo"]).contains("Pins: 0 of 4.")
  expect game.play(["tune 1"]).contains(won)
}

test "hints follow the drum that the player is working on, or asks about" {
  expect reply_to(["tune 6"]).contains("The bass has a steady pulse")
  expect reply_to(["tune 6", "s s 2 2"]).contains("The snare has a regular silence")
  expect reply_to(["tune 6", "s s 2 2", "hint cymbal"]).contains("fold cymbal 10")
  expect reply_to(["s b 4 1", "hint bass"]) == "The bass already matches the card."
}

// Asks for hints and types what they say, until none is needed.
fn Game.obey_hints(edit self) {
  for _ in 0..100 {
    reply = @play(["hint"])
    expect reply.lines().all(line => line.size <= 80)
    if reply.cut_text("Try: ").1 is some(move) { _ = @respond(move) }
    if reply.starts_with("You need no hint") { return }
  }
}

test "typing what the hints say wins each tune, after a bad start" {
  var game = Game.new()
  _ = game.play(["tune {each(1..11)}", "s c 11 4", "m b 2 1", "s s 7 7"])
  game.obey_hints()
  expect game.play(["show"]).contains(won)
}

test "a random card says how to find it again" {
  first = reply_to(["random easy"])
  again = first.lines()[1].strip_prefix("To find it again: ") else panic("it has no blurb")
  expect reply_to([again]) == first
}

test "next goes on to random cards after the book, and then keeps to the level" {
  expect reply_to(["tune 10", "next"]).contains("random hard")
  expect reply_to(["random easy 1", "next"]).contains("random easy")
  expect reply_to(["random easy 1", "next"]) != reply_to(["random easy 1"])
}

test "typing what the hints say wins a random card" (level: Level, number: Int) {
  var game = Game.new()
  _ = game.play(["random {level.name} {number}"])
  game.obey_hints()
  expect game.play(["show"]).contains(won)
}

test "the first hint on a card is only a clue, even if the last card's was the same" {
  // Tunes 2 and 5 both start with a bass pulse every 3 beats.
  clue = reply_to(["tune 2", "hint"])
  expect clue.ends_with("Ask again for the move.")
  expect reply_to(["tune 5", "hint", "tune 2", "hint"]) == clue
  expect reply_to(["tune 2", "hint", "hint", "tune 1", "tune 2", "hint"]) == clue
}

test "hints on a new card start from the bass" {
  expect reply_to(["s s 6 3", "tune 6"]) == reply_to(["tune 6"])
}
