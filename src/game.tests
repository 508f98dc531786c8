import ./attempt { Attempt }
import ./command { TuneIndex, line_to_place }
import ./helpers { Position }
import ./player { game_at, line_for, play, reply_to, won }
import ./puzzle { Puzzle }
import ./wheels { Action, Drum, Hole, Pin, Wheels, strike }

test "typing in the answer wins each tune, at the last line and not before" {
  var game = Game.new()
  answer = play(edit game, ["tune {each(1..11)}", "answer"])
  lines = answer.lines()
  for at in 1..lines.size {
    expect play(edit game, [lines[at]]).contains(won) == (at == lines.size - 1)
  }
}

test "a win with a spare pin says that there's a shorter way" {
  expect reply_to(["s b 4 1", "s s 12 3 9"]).ends_with("""
    Pins: 3 of 3.
    *** The carousel turns! All 12 beats match, and round they go again. ***
    It can be done with 2 pins, if you care to try.
    Type next for another tune.
    """)
}

test "a win with fewer pins than the known solution is praised" {
  var attempt = Attempt.new(Puzzle.new(Wheels.of([strike(:bass, 4, 1), strike(:bass, 4, 3)]), 0))
  standing = attempt.place([strike(:bass, 2, 1)])
  expect replies.victory(attempt, standing)
    .has("The organ's builder needed 2 pins. You've done better!")
}

test "a win counts the beats until the player's own wheels are back in step too" {
  expect reply_to(["s b 4 1", "s s 6 3", "m c 7 1"]).contains("{won} All 84 beats match,")
}

test "a win with as many pins as the known solution gets no remark" {
  expect reply_to(["s b 4 1", "s s 6 3"]).ends_with("go again. ***\nType next for another tune.")
}

test "the list of tunes counts the player's own pins" {
  expect reply_to(["s b 4 1", "s s 12 3 9", "tunes"]).contains("restored with 3 pins")
}

test "matching once round doesn't win" {
  expect not reply_to(["tune 4", "s b 2 1", "m b 3 3", "s s 5 3"]).contains(won)
}

test "refusals are explained, and leave the board as it was" {
  var game = Game.new()
  before = play(edit game, ["s b 4 1", "show"])
  expect play(edit game, ["s s 6 1 2 3"])
    == "That makes 4 pins, and you have only 3. Pull 1 other pin first."
  expect play(edit game, ["p b 4 1 2"]) == "There's no bass pin at notch 2 of wheel 4."
  expect play(edit game, ["s b 4 1"]) == "The wheels are already that way."
  expect play(edit game, ["s b 4 2 5"]) == "Wheel 4 has notches 1 to 4."
  expect play(edit game, ["show"]) == before
  expect play(edit game, ["undo", "undo"]) == "There's nothing to undo."
}

test "a move with more different notches than the budget has to name fewer" {
  var game = Game.new()
  expect play(edit game, ["strike bass 12 1 2 3 4 5 6"])
    == "That makes 6 pins, and you have only 3. Name fewer notches."
  expect play(edit game, ["strike bass 12 1 2 3 4"])
    == "That makes 4 pins, and you have only 3. Name fewer notches."
  expect play(edit game, ["undo"]) == "There's nothing to undo."
  expect play(edit game, ["strike bass 12 1 5 9 9"]).contains("Pins: 3 of 3.")
}

test "a smaller move over the budget is told how many pins to pull" {
  var game = Game.new()
  expect play(edit game, ["strike bass 12 1 5 9", "strike snare 12 3 9"])
    == "That makes 5 pins, and you have only 3. Pull 2 other pins first."
  expect play(edit game, ["pull bass 12 1", "strike snare 12 3 9"])
    == "That makes 4 pins, and you have only 3. Pull 1 other pin first."
  expect play(edit game, ["pull bass 12 5", "strike snare 12 3 9"]).contains("Pins: 3 of 3.")
}

test "a full hole counts as a notch that's named, but needs no new pin" {
  var game = Game.new()
  expect play(edit game, ["strike bass 12 1 5", "strike snare 6 3", "muffle bass 12 1 5 9 9"])
    == "That makes 4 pins, and you have only 3. Pull 1 other pin first."
  expect play(edit game, ["strike bass 12 1 2 5 9"])
    == "That makes 5 pins, and you have only 3. Name fewer notches."
}

data Move { action: Action, hole: Hole, more_notches: List<u8> }

// Pulls the other pins in a random order, and tries the move again after each.
test "a move over the budget is accepted just when its advice has been taken" (
  position: Position,
  move: Move,
  seed: u64,
) {
  var game = game_at(position), rng = random.new(seed)
  holes = [move.hole]
    + move.more_notches.map(number => Hole { ..move.hole, notch: Int(number) % move.hole.size })
  line = line_for(move.action.name, holes)
  refusal = play(edit game, [line])
  if not refusal.starts_with("That makes") { return }

  var others = game.shelf.current().wheels.pins.filter(pin => not holes.has(pin.hole))
  rng.shuffle(edit others)
  for at, pin in others {
    _ = game.respond(line_for("pull", [pin.hole]))
    if play(edit game, [line]).contains("Pins: ") {
      expect refusal.contains("Pull {at + 1} other pin")
      return
    }
  }

  expect refusal.ends_with("Name fewer notches.")
}

test "work on a tune is kept while the player is away from it" {
  var game = Game.new()
  expect play(edit game, ["s b 4 1", "s s 6 3", "next", "s b 3 1", "next", "tunes"]).starts_with("""
       1  First Turn               12 beats  restored with 2 pins, unaided
       2  Three Against Four       12 beats  started
    >  3  The Missing Step         10 beats

    """)
  expect play(edit game, ["tune 2", "tune 2"]).contains("Pins: 1 of 4.")
  expect play(edit game, ["undo"]).contains("Pins: 0 of 4.")
  expect play(edit game, ["tune 1"]).contains(won)
}

test "a random card says how to find it again" {
  level = each(Level.all)
  first = reply_to(["random {level.name}"])
  expect first.contains("random {level.name} ")
  again = first.lines()[1].strip_prefix("To find it again: ") else panic("it has no blurb")
  expect reply_to([again]) == first
}

test "next goes on to random cards after the book, and then keeps to the level" {
  expect reply_to(["tune 10", "next"]).contains("random hard")
  expect reply_to(["random easy 1", "next"]).contains("random easy")
  expect reply_to(["random easy 1", "next"]) != reply_to(["random easy 1"])
}

test "the attic leaves out tunes, and random cards with no pin and no record" {
  expect reply_to(["s b 4 1", "random easy 1", "answer", "random", "s b 4 1", "clear", "attic"])
    == "You have no work on random cards."
  expect reply_to(["help"])
    .contains("hard card\nattic                       list your work on random cards\nquit")
}

test "the attic is in order of level, and then of number" {
  var game = Game.new()
  for card in ["hard 1", "easy 10", "medium 5", "easy -3", "easy 9", "medium 5"] {
    _ = play(edit game, ["random {card}", "s b 4 1"])
  }

  expect play(edit game, ["attic"]) == """
      random easy -3: started
      random easy 9: started
      random easy 10: started
    > random medium 5: started
      random hard 1: started
    """
}

test "fill replies as any move does, and is refused once the drum is right" {
  var game = Game.new()
  expect play(edit game, ["tune 3", "fill snare"]) == """
    beat             1  2  3  4  5  6  7  8  9  10
    bass   card      x  .  .  .  .  x  .  .  .  .
           yours     .  .  .  .  .  .  .  .  .  .

    snare  card      .  x  .  x  .  .  .  x  .  x
           yours     .  x  .  x  .  o  .  x  .  x
           wheel 2   -  s  -  s  -  s  -  s  -  s
           wheel 5   m  -  -  -  -  m  -  -  -  -

    Pins: 2 of 4.
    The bass has a steady pulse that you haven't used. Type hint for more.
    """
  expect play(edit game, ["fill snare"]) == "The snare already matches the card."
  expect play(edit game, ["help"])
    .contains("a solution\nfill DRUM                   put in the answer's pins for one drum\n")
}

test "fill leaves the other drums alone, and one undo takes it back" {
  var game = Game.new()
  before = play(edit game, ["tune 5", "strike bass 3 1", "strike snare 4 2", "muffle snare 3 2"])
  expect play(edit game, ["fill snare"]) == reply_to(["tune 5", "s b 3 1", "s s 3 2 3", "m s 8 8"])
  expect play(edit game, ["undo"]) == before
}

test "fill spares a drum that's right with other pins, and empties one that the card never plays" {
  var game = Game.new()
  before = play(edit game, ["strike snare 12 3 9"])
  expect play(edit game, ["fill snare"]) == "The snare already matches the card."
  expect play(edit game, ["fill cymbal"]) == "The cymbal already matches the card."
  expect play(edit game, ["strike cymbal 2 1", "fill cymbal"]) == before
}

test "fill mends a drum that only drifts in a later round" {
  expect reply_to(["tune 4", "strike snare 5 3", "fill snare"])
    == reply_to(["tune 4", "strike snare 12 3 8"])
}

test "a fill over the budget is told how many of the other drums' pins to pull" {
  var game = Game.new()
  expect play(edit game, ["tune 4", "strike bass 12 1 5 7 11", "fill snare"])
    == "That makes 6 pins, and you have only 4. Pull 2 pins from the other drums first."
  expect play(edit game, ["pull bass 12 1", "strike snare 5 3", "fill snare"])
    == "That makes 5 pins, and you have only 4. Pull 1 pin from the other drums first."
  expect play(edit game, ["pull bass 12 5", "fill snare"]).contains("Pins: 4 of 4.")
}

test "a drum's own pin makes room for a strike but not for a fill, and the advice says so" {
  var game = Game.new()
  expect play(edit game, ["tune 4", "strike bass 12 1 5 7", "strike snare 3 1", "fill snare"])
    == "That makes 5 pins, and you have only 4. Pull 1 pin from the other drums first."
  expect play(edit game, ["strike snare 12 3"])
    == "That makes 5 pins, and you have only 4. Pull 1 other pin first."
  expect play(edit game, ["pull snare 3 1", "strike bass 12 11", "fill snare"])
    == "That makes 6 pins, and you have only 4. Pull 2 pins from the other drums first."
  expect play(edit game, ["pull bass 12 7 11", "fill snare"]).contains("Pins: 4 of 4.")
}

// The player goes by the words alone, so they may pull any pin that those don't rule out.
test "a fill over the budget is accepted just when its advice has been taken" (
  index: TuneIndex,
  mess: [Pin; 12],
  seed: u64,
) {
  var game = Game.new(), rng = random.new(seed)
  _ = play(edit game, ["tune {index + 1}"])
  for pin in mess { _ = game.respond(line_to_place(pin)) }
  drum = each(Drum.all)
  refusal = play(edit game, ["fill {drum.name}"])
  if not refusal.starts_with("That makes") { return }

  var allowed = game.shelf.current().wheels.pins.filter(pin => {
    pin.hole.drum != drum or not refusal.contains("from the other drums")
  })

  rng.shuffle(edit allowed)
  for at, pin in allowed {
    _ = game.respond(line_for("pull", [pin.hole]))
    if play(edit game, ["fill {drum.name}"]).contains("Pins: ") {
      expect refusal.contains("Pull {at + 1} ")
      return
    }
  }

  panic("no number of pins was enough")
}

test "fold shows the drum and wheel that were named, and help lists the commands" {
  expect reply_to(["tune 3", "s s 2 2", "fold snare 5"]) == """
           snare card       yours
    notch  1  2  3  4  5    1  2  3  4  5
        1  .  x  .  x  .    .  x  .  x  .
        6  .  .  x  .  x    x  .  x  .  x
    """
  words = reply_to(["help"]).replace(",", "").words().list()
  expect "strike muffle pull undo clear show fold hint answer tunes tune next random attic quit".words()
    .all(verb => words.has(verb))
}
