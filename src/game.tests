import ./player { play, reply_to, won }

// README.md shows this game.
test "a hint leads to the win on tune 3, and next turns to tune 4" {
  var game = Game.new()
  expect play(edit game, ["tune 3", "strike bass 5 1", "strike snare 2 2"]).ends_with("""
    Pins: 2 of 4.
    The snare has a regular silence that you haven't used. Type hint for more.
    """)
  expect play(edit game, ["hint"]) == """
    A silence in the snare comes round every 5 beats. Look at: fold snare 5
    Ask again for the move.
    """
  expect play(edit game, ["hint"])
    == "The snare is silent every 5 beats, starting on beat 1.\nTry: muffle snare 5 1"
  expect play(edit game, ["muffle snare 5 1"]).ends_with("""
    Pins: 3 of 4.
    *** The carousel turns! All 10 beats match, and round they go again. ***
    Type next for another tune.
    """)
  expect play(edit game, ["next"]).starts_with("== Tune 4: The False Friend (12 beats) ==\n")
}

test "short forms play as the long ones do, and exit ends the game" {
  var short = Game.new(), long = Game.new()
  for (typed, meant) in [
    ("  S  B\t4 1 ", "strike bass 4 1"),
    ("s b 4 1", "strike bass 4 1"),
    ("m sn 3 3", "muffle snare 3 3"),
    ("h", "hint"),
    ("h s", "hint snare"),
    ("u", "undo"),
    ("", "show"),
  ] {
    expect short.respond(typed) == long.respond(meant)
  }

  expect play(edit short, ["exit"]) == "The organ winds down. Good night!" and short.is_over
}

test "typing in the answer wins each tune, at the last line and not before" {
  var game = Game.new()
  answer = play(edit game, ["tune {each(1..11)}", "answer"])
  lines = answer.lines()
  for at in 1..lines.size {
    expect play(edit game, [lines[at]]).contains(won) == (at == lines.size - 1)
  }
}

test "matching once round doesn't win" {
  expect not reply_to(["tune 4", "s b 2 1", "m b 3 3", "s s 5 3"]).contains(won)
}

test "fill replies as any move does, and is refused once the drum is right" {
  var game = Game.new()
  expect play(edit game, ["tune 3", "fill snare"]) == """
    beat             1  2  3  4  5  6  7  8  9  10
    bass   card      x  .  .  .  .  x  .  .  .  .
           yours     .  .  .  .  .  .  .  .  .  .

    snare  card      .  x  .  x  .  .  .  x  .  x
           yours     .  x  .  x  .  o  .  x  .  x
           wheel 2   -  s  -  s  -  s  -  s  -  s
           wheel 5   m  -  -  -  -  m  -  -  -  -

    Pins: 2 of 4.
    The bass has a steady pulse that you haven't used. Type hint for more.
    """
  expect play(edit game, ["fill snare"]) == "The snare already matches the card."
}

test "fill leaves the other drums alone, and one undo takes it back" {
  var game = Game.new()
  before = play(edit game, ["tune 5", "strike bass 3 1", "strike snare 4 2", "muffle snare 3 2"])
  expect play(edit game, ["fill snare"]) == reply_to(["tune 5", "s b 3 1", "s s 3 2 3", "m s 8 8"])
  expect play(edit game, ["undo"]) == before
}

test "fill refuses a drum that's right with other pins, and empties one the card never plays" {
  var game = Game.new()
  before = play(edit game, ["strike snare 12 3 9"])
  expect play(edit game, ["fill snare"]) == "The snare already matches the card."
  expect play(edit game, ["fill cymbal"]) == "The cymbal already matches the card."
  expect play(edit game, ["strike cymbal 2 1", "fill cymbal"]) == before
}

test "fill mends a drum that only drifts in a later round" {
  expect reply_to(["tune 4", "strike snare 5 3", "fill snare"])
    == reply_to(["tune 4", "strike snare 12 3 8"])
}

test "work on a tune is kept while the player is away from it" {
  var game = Game.new()
  expect play(edit game, ["s b 4 1", "s s 6 3", "next", "s b 3 1", "next", "tunes"]).starts_with("""
       1  First Turn               12 beats  restored with 2 pins, unaided
       2  Three Against Four       12 beats  started
    >  3  The Missing Step         10 beats

    """)
  expect play(edit game, ["tune 2", "tune 2"]).contains("Pins: 1 of 4.")
  expect play(edit game, ["undo"]).contains("Pins: 0 of 4.")
  expect play(edit game, ["tune 1"]).contains(won)
}

test "a random card says how to find it again" {
  level = each(Level.all)
  first = reply_to(["random {level.name}"])
  expect first.contains("random {level.name} ")
  again = first.lines()[1].strip_prefix("To find it again: ") else panic("it has no blurb")
  expect reply_to([again]) == first
}

test "next goes on to random cards after the book, and then keeps to the level" {
  expect reply_to(["tune 10", "next"]).contains("random hard")
  expect reply_to(["random easy 1", "next"]).contains("random easy")
  expect reply_to(["random easy 1", "next"]) != reply_to(["random easy 1"])
}

test "fold shows the drum and wheel that were named" {
  expect reply_to(["tune 3", "s s 2 2", "fold snare 5"]) == """
           snare card       yours
    notch  1  2  3  4  5    1  2  3  4  5
        1  .  x  .  x  .    .  x  .  x  .
        6  .  .  x  .  x    x  .  x  .  x
    """
}

test "help lists every command" {
  reply = reply_to(["help"])
  words = reply.replace(",", "").words().list()
  verbs =
    "strike muffle pull undo clear show fold hint answer fill tunes tune next random attic quit"
  for verb in verbs.words() { expect words.has(verb) }
  expect reply.contains(
    "a solution\nfill DRUM                   put in the answer's pins for one drum\n"
  )
  expect reply.contains(
    "hard card\nattic                       list your work on random cards\nquit"
  )
}
