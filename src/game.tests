import ./attempt { Attempt }
import ./command { TuneIndex, line_to_place }
import ./helpers { Position }
import ./player { game_at, help_after, line_for, play, reply_to, status_after, won }
import ./puzzle { Puzzle }
import ./wheels { Action, Drum, Hole, Pin, Wheels, strike }

test "typing in the answer wins each tune, at the last line and not before" {
  var game = Game.new()
  answer = play(edit game, ["tune {each(1..11)}", "answer"])
  lines = answer.lines()
  for at in 1..lines.size {
    expect play(edit game, [lines[at]]).contains(won) == (at == lines.size - 1)
  }
}

test "a win with a spare pin says that there's a shorter way" {
  expect reply_to(["s b 4 1", "s s 12 3 9"]).ends_with("""
    Pins: 3 of 3.
    *** The carousel turns! All 12 beats match, and round they go again. ***
    It can be done with 2 pins, if you care to try.
    Type next for another tune.
    """)
}

test "a win with fewer pins than the known solution is praised" {
  var attempt = Attempt.new(Puzzle.new(Wheels.of([strike(:bass, 4, 1), strike(:bass, 4, 3)]), 0))
  standing = attempt.place([strike(:bass, 2, 1)])
  expect replies.victory(attempt, standing)
    .has("The organ's builder needed 2 pins. You've done better!")
}

test "a win counts the beats until the player's own wheels are back in step too" {
  expect reply_to(["s b 4 1", "s s 6 3", "m c 7 1"]).contains("{won} All 84 beats match,")
}

test "a win with as many pins as the known solution gets no remark" {
  expect reply_to(["s b 4 1", "s s 6 3"]).ends_with("go again. ***\nType next for another tune.")
}

test "the list of tunes counts the player's own pins" {
  expect reply_to(["s b 4 1", "s s 12 3 9", "tunes"]).contains("restored with 3 pins")
}

test "matching once round doesn't win" {
  expect not reply_to(["tune 4", "s b 2 1", "m b 3 3", "s s 5 3"]).contains(won)
}

test "refusals are explained, and leave the board as it was" {
  var game = Game.new()
  before = play(edit game, ["s b 4 1", "show"])
  expect play(edit game, ["s s 6 1 2 3"])
    == "That makes 4 pins, and you have only 3. Pull 1 other pin first."
  expect play(edit game, ["p b 4 1 2"]) == "There's no bass pin at notch 2 of wheel 4."
  expect play(edit game, ["s b 4 1"]) == "The wheels are already that way."
  expect play(edit game, ["s b 4 2 5"]) == "Wheel 4 has notches 1 to 4."
  expect play(edit game, ["show"]) == before
  expect play(edit game, ["undo", "undo"]) == "There's nothing to undo."
}

test "a move with more different notches than the budget has to name fewer" {
  var game = Game.new()
  expect play(edit game, ["strike bass 12 1 2 3 4 5 6"])
    == "That makes 6 pins, and you have only 3. Name fewer notches."
  expect play(edit game, ["strike bass 12 1 2 3 4"])
    == "That makes 4 pins, and you have only 3. Name fewer notches."
  expect play(edit game, ["undo"]) == "There's nothing to undo."
  expect play(edit game, ["strike bass 12 1 5 9 9"]).contains("Pins: 3 of 3.")
}

test "a smaller move over the budget is told how many pins to pull" {
  var game = Game.new()
  expect play(edit game, ["strike bass 12 1 5 9", "strike snare 12 3 9"])
    == "That makes 5 pins, and you have only 3. Pull 2 other pins first."
  expect play(edit game, ["pull bass 12 1", "strike snare 12 3 9"])
    == "That makes 4 pins, and you have only 3. Pull 1 other pin first."
  expect play(edit game, ["pull bass 12 5", "strike snare 12 3 9"]).contains("Pins: 3 of 3.")
}

test "a full hole counts as a notch that's named, but needs no new pin" {
  var game = Game.new()
  expect play(edit game, ["strike bass 12 1 5", "strike snare 6 3", "muffle bass 12 1 5 9 9"])
    == "That makes 4 pins, and you have only 3. Pull 1 other pin first."
  expect play(edit game, ["strike bass 12 1 2 5 9"])
    == "That makes 5 pins, and you have only 3. Name fewer notches."
}

data Move { action: Action, hole: Hole, more_notches: List<u8> }

// Pulls the other pins in a random order, and tries the move again after each.
test "a move over the budget is accepted just when its advice has been taken" (
  position: Position,
  move: Move,
  seed: u64,
) {
  var game = game_at(position), rng = random.new(seed)
  holes = [move.hole]
    + move.more_notches.map(number => Hole { ..move.hole, notch: Int(number) % move.hole.size })
  line = line_for(move.action.name, holes)
  refusal = play(edit game, [line])
  if not refusal.starts_with("That makes") { return }

  var others = game.shelf.current().wheels.pins.filter(pin => not holes.has(pin.hole))
  rng.shuffle(edit others)
  for at, pin in others {
    _ = game.respond(line_for("pull", [pin.hole]))
    if play(edit game, [line]).contains("Pins: ") {
      expect refusal.contains("Pull {at + 1} other pin")
      return
    }
  }

  expect refusal.ends_with("Name fewer notches.")
}

test "work on a tune is kept while the player is away from it" {
  var game = Game.new()
  expect play(edit game, ["s b 4 1", "s s 6 3", "next", "s b 3 1", "next", "tunes"]).starts_with("""
       1  First Turn               12 beats  restored with 2 pins, unaided
       2  Three Against Four       12 beats  started
    >  3  The Missing Step         10 beats

    """)
  expect play(edit game, ["tune 2", "tune 2"]).contains("Pins: 1 of 4.")
  expect play(edit game, ["undo"]).contains("Pins: 0 of 4.")
  expect play(edit game, ["tune 1"]).contains(won)
}

test "hints follow the drum that the player is working on, or asks about" {
  expect reply_to(["tune 6"]).contains("The bass has a steady pulse")
  expect reply_to(["tune 6", "s s 2 2"]).contains("The snare has a regular silence")
  expect reply_to(["tune 6", "s s 2 2", "hint cymbal"]).contains("fold cymbal 10")
  expect reply_to(["s b 4 1", "hint bass"]) == "The bass already matches the card."
}

test "the board shows the snare's drift, though the bass goes wrong sooner" {
  var game = Game.new()
  expect play(edit game, ["tune 4", "strike snare 5 3"]) == """
    The snare matches for 12 beats, but then the wheels drift against the card.
    They must agree for 60 beats, until all are back in step.

    beat             13 14 15 16 17 18 19 20 21 22 23 24
    bass   card      x  .  .  .  x  .  x  .  .  .  x  .
           yours     .  .  .  .  .  .  .  .  .  .  .  .

    snare  card      .  .  x  .  .  .  .  x  .  .  .  .
           yours     x  .  .  .  .  x  .  .  .  .  x  .
                     ^     ^        ^     ^        ^
           wheel 5   s  -  -  -  -  s  -  -  -  -  s  -

    Pins: 1 of 4.
    One of your snare pins is fighting the card. Type hint for more.
    """
  expect play(edit game, ["hint"]) == "Listen to the snare on beat 13.\nAsk again for the move."
  expect play(edit game, ["hint"])
    == "Wheel 5 strikes the snare on beat 13, where the card rests.\nTry: pull snare 5 3"
  expect play(edit game, ["fold snare 5"]) == """
           snare card       yours
    notch  1  2  3  4  5    1  2  3  4  5
        1  .  .  x  .  .    .  .  x  .  .
        6  .  .  x  .  .    .  .  x  .  .
       11  .  .             .  .
    5 doesn't divide 12, so these columns shift each time the card goes round.
    """
}

const snare_drifts = "The snare matches for 12 beats, but then the wheels drift against the card."
const first_round = "beat             1  2  3"

test "the board follows the drum last pinned, pulled or asked about" {
  var game = Game.new()
  expect play(edit game, ["tune 4", "strike snare 5 3", "strike bass 2 1"]).starts_with(first_round)
  expect play(edit game, ["hint snare", "show"]).contains(snare_drifts)
  expect play(edit game, ["hint"]).ends_with("Try: pull snare 5 3")
  expect play(edit game, ["pull bass 2 1"]).starts_with(first_round)
}

test "once that drum is right, the board follows the first wrong one" {
  var game = Game.new()
  expect play(edit game, ["tune 4", "strike bass 2 1", "strike snare 5 3"])
    .starts_with(snare_drifts)
  expect play(edit game, ["muffle bass 3 3"]).starts_with("The first 12 beats match, but then")

  // The cymbal goes wrong sooner, but the snare comes before it.
  expect play(edit game, ["undo", "strike cymbal 2 1", "muffle bass 3 3"]).starts_with(snare_drifts)
}

test "asking about a drum that's right doesn't move the board, but turning to a card does" {
  var game = Game.new()
  expect play(edit game, ["tune 4", "strike snare 5 3", "hint cymbal"])
    == "The cymbal already matches the card."
  expect play(edit game, ["show"]).contains(snare_drifts)
  expect play(edit game, ["tune 1", "tune 4"]).contains(first_round)
}

test "a hint pulls a misplaced pin, and doesn't take a finished drum apart" {
  expect reply_to(["s s 12 3 9", "s b 4 2", "hint bass", "hint"]).ends_with("Try: pull bass 4 2")
}

test "a hint gives up a finished drum's idle pin, though the answer has it" {
  var game = Game.new()
  expect play(edit game, ["tune 4", "strike bass 6 1 5", "muffle bass 3 3", "strike snare 12 3"])
    .ends_with("You're out of pins, so one will have to come out. Type hint for more.")
  expect play(edit game, ["hint"])
    == "A pin on wheel 3 could be better spent.\nAsk again for the move."
  expect play(edit game, ["hint"])
    == "The bass matches the card without one of its pins.\nTry: pull bass 3 3"
  expect play(edit game, ["pull bass 3 3", "hint", "hint"]).ends_with("Try: strike snare 12 8")
  expect play(edit game, ["strike snare 12 8"]).contains(won)
}

test "of two drums with an idle pin, the snare comes before the cymbal" {
  expect reply_to([
    "random medium 20", "m c 3 1", "s c 9 6", "s c 12 2 6", "s s 9 5", "s s 12 3 11", "m s 3 1",
    "s b 4 4", "s b 3 3", "hint", "hint",
  ]) == "The snare matches the card without one of its pins.\nTry: pull snare 3 1"
}

test "a pin outside the answer is given up if that spoils nothing, or if no pin is idle" {
  var game = Game.new()
  expect play(edit game, ["tune 4", "s b 6 1 5", "m b 3 3", "m s 12 1", "hint", "hint"])
    == "The solution I know does without one of your snare pins.\nTry: pull snare 12 1"
  expect play(edit game, ["clear", "s b 12 1 5 7 11", "hint", "hint"])
    == "The solution I know does without one of your bass pins.\nTry: pull bass 12 1"
}

// Reads a board as a player would: finds the beat by the rulers, and looks under the drum's rows.
fn is_marked_wrong(shown: Str, drum: Str, beat: Int) -> Bool {
  lines = shown.lines()
  var first_beat = 0
  for at, line in lines {
    words = line.words().list()
    if words is ["beat", number, ..] { first_beat = number.to_int() else panic("no number") }
    if words is [name, "card", ..] and name == drum {
      columns = List
        .filled_by(line.size, column => column)
        .filter(column => column >= 17 and line[column] != ' ')
      if columns.get(beat - first_beat) is some(column) { return lines[at + 2].get(column) == '^' }
    }
  }

  false
}

// Asks for hints and types what they say, until none is needed. It looks for each beat that's
// named.
fn obey_hints(edit game: Game) {
  for _ in 0..100 {
    reply = play(edit game, ["hint"])
    expect reply.lines().all(line => line.size <= 80)
    if reply.words().list() is ["Listen", "to", "the", drum, "on", "beat", number, ..] {
      beat = number.trim_suffix(".").to_int() else panic("no beat is named")
      expect is_marked_wrong(play(edit game, ["show"]), drum, beat)
    }

    if reply.cut_text("Try: ").1 is some(move) { _ = game.respond(move) }
    if reply.starts_with("You need no hint") { return }
  }
}

test "typing what the hints say wins each tune, after a bad start" {
  var game = Game.new()
  _ = play(edit game, ["tune {each(1..11)}", "s c 11 4", "m b 2 1", "s s 7 7"])
  obey_hints(edit game)
  expect play(edit game, ["show"]).contains(won)
}

test "every beat that a hint names is marked, from a mess to a win" (position: Position) {
  var game = game_at(position)
  obey_hints(edit game)
}

// The other drums are wrong from the start, and this one may only drift in a later round.
test "every beat that a hint names is marked, with one drum begun" (index: TuneIndex, stray: Pin) {
  var game = Game.new()
  _ = play(edit game, ["tune {index + 1}"])
  for pin in tunes.book[index].pins.filter(pin => pin.hole.drum == stray.hole.drum) + [stray] {
    _ = game.respond(line_to_place(pin))
  }

  obey_hints(edit game)
}

test "a random card says how to find it again" {
  level = each(Level.all)
  first = reply_to(["random {level.name}"])
  expect first.contains("random {level.name} ")
  again = first.lines()[1].strip_prefix("To find it again: ") else panic("it has no blurb")
  expect reply_to([again]) == first
}

test "next goes on to random cards after the book, and then keeps to the level" {
  expect reply_to(["tune 10", "next"]).contains("random hard")
  expect reply_to(["random easy 1", "next"]).contains("random easy")
  expect reply_to(["random easy 1", "next"]) != reply_to(["random easy 1"])
}

test "typing what the hints say wins a random card" (level: Level, number: Int) {
  var game = Game.new()
  _ = play(edit game, ["random {level.name} {number}"])
  obey_hints(edit game)
  expect play(edit game, ["show"]).contains(won)
}

test "the first hint on a card is only a clue, even if the last card's was the same" {
  // Tunes 2 and 5 both start with a bass pulse every 3 beats.
  clue = reply_to(["tune 2", "hint"])
  expect clue.ends_with("Ask again for the move.")
  expect reply_to(["tune 5", "hint", "tune 2", "hint"]) == clue
  expect reply_to(["tune 2", "hint", "hint", "tune 1", "tune 2", "hint"]) == clue
}

test "hints on a new card start from the bass" {
  expect reply_to(["s s 6 3", "tune 6"]) == reply_to(["tune 6"])
}

test "a hint counts as help only if it gives a clue or a move" {
  expect help_after([each("hint", "hint snare")]) == :hints
  expect help_after(["fold bass 4", "s b 4 1", "hint bass", "show", "s s 6 3", "hint"]) == :unaided
}

test "each card remembers the most help that it has had" {
  expect help_after(["hint", "answer", "hint"]) == :answer
  expect help_after(["s b 4 1", "hint", each("undo", "clear")]) == :hints
  expect help_after(["answer", "tune 2"]) == :unaided
  expect help_after(["answer", "tune 2", "tune 1"]) == :answer
}

test "a record has the help that came before the win, and not after" {
  expect status_after(["s b 4 1", "s s 6 3", "answer"]) == "restored with 2 pins, unaided"
  expect status_after(["hint", "s b 4 1", "s s 6 3", "answer"]) == "restored with 2 pins and hints"
  expect status_after(["answer", "s b 4 1", "s s 6 3"]) == "restored with 2 pins and the answer"
}

test "a record outlasts its pins, and a better win names it in that reply alone" {
  var game = Game.new()
  expect play(edit game, ["strike bass 4 1", "strike snare 12 3 9", "hint", "clear", "tunes"])
    .starts_with(">  1  First Turn               12 beats  restored with 3 pins, unaided\n")
  expect play(edit game, ["strike bass 4 1", "strike snare 6 3"])
    .ends_with("again. ***\nThat beats your best of 3 pins.\nType next for another tune.")
  for line in ["show", "pull snare 6 3", "undo", "tune 1"] {
    expect not play(edit game, [line]).contains("That beats")
  }

  expect play(edit game, ["answer", "tunes"]).contains("restored with 2 pins, unaided\n")
}

const best_stays = "Your best stays at 3 pins, which took less help."

test "less help is better than fewer pins" {
  var game = Game.new()
  expect play(edit game, [
    "strike bass 4 1",
    "strike snare 12 3 9",
    "undo",
    "hint",
    "strike snare 6 3",
  ]).ends_with("again. ***\n{best_stays}\nType next for another tune.")
  expect play(edit game, ["tunes"]).contains("restored with 3 pins, unaided\n")
}

test "a shorter win with more help is told why it isn't the record, in that reply alone" {
  var game = Game.new()
  expect play(edit game, ["s b 4 1", "s s 12 3 9", "pull snare 12 3 9", "hint", "strike snare 6 3"])
    .ends_with("again. ***\n{best_stays}\nType next for another tune.")
  for line in ["show", "muffle cymbal 2 1", "undo", "tune 1"] {
    reply = play(edit game, [line])
    expect reply.contains(won) and not reply.contains("Your best")
  }

  expect play(edit game, ["tunes"]).contains("restored with 3 pins, unaided\n")
}

test "a fill or a pull that wins with fewer pins and more help is told so too" {
  var game = Game.new()
  expect play(edit game, ["s b 4 1", "s s 12 3 9", "pull snare 12 9", "fill snare"])
    .contains(best_stays)
  expect play(edit game, ["muffle cymbal 2 1", "pull cymbal 2 1"]).contains(best_stays)
  expect play(edit game, ["tunes"]).contains("restored with 3 pins, unaided\n")
}

test "a tie keeps the old record" {
  expect not reply_to(["s b 4 1", "s s 12 3 9", "undo", "m c 2 1", "s s 6 3"])
    .contains("That beats")
}

test "a pull can beat a record, and that's said after the other remarks" {
  var game = Game.new()
  answer = play(edit game, ["random easy 9", "m c 3 1 2", "answer"])
  _ = play(edit game, answer.lines()[1..])
  expect play(edit game, ["p c 3 1"]).ends_with("""
    It can be done with 4 pins, if you care to try.
    That beats your best of 6 pins.
    Type next for another tune.
    """)
}

test "the attic leaves out tunes, and random cards with no pin and no record" {
  expect reply_to(["s b 4 1", "random easy 1", "answer", "random", "s b 4 1", "clear", "attic"])
    == "You have no work on random cards."
  expect reply_to(["help"])
    .contains("hard card\nattic                       list your work on random cards\nquit")
}

test "the attic is in order of level, and then of number" {
  var game = Game.new()
  for card in ["hard 1", "easy 10", "medium 5", "easy -3", "easy 9", "medium 5"] {
    _ = play(edit game, ["random {card}", "s b 4 1"])
  }

  expect play(edit game, ["attic"]) == """
      random easy -3: started
      random easy 9: started
      random easy 10: started
    > random medium 5: started
      random hard 1: started
    """
}

test "fill replies as any move does, and is refused once the drum is right" {
  var game = Game.new()
  expect play(edit game, ["tune 3", "fill snare"]) == """
    beat             1  2  3  4  5  6  7  8  9  10
    bass   card      x  .  .  .  .  x  .  .  .  .
           yours     .  .  .  .  .  .  .  .  .  .

    snare  card      .  x  .  x  .  .  .  x  .  x
           yours     .  x  .  x  .  o  .  x  .  x
           wheel 2   -  s  -  s  -  s  -  s  -  s
           wheel 5   m  -  -  -  -  m  -  -  -  -

    Pins: 2 of 4.
    The bass has a steady pulse that you haven't used. Type hint for more.
    """
  expect play(edit game, ["fill snare"]) == "The snare already matches the card."
  expect play(edit game, ["help"])
    .contains("a solution\nfill DRUM                   put in the answer's pins for one drum\n")
}

test "fill leaves the other drums alone, and one undo takes it back" {
  var game = Game.new()
  before = play(edit game, ["tune 5", "strike bass 3 1", "strike snare 4 2", "muffle snare 3 2"])
  expect play(edit game, ["fill snare"]) == reply_to(["tune 5", "s b 3 1", "s s 3 2 3", "m s 8 8"])
  expect play(edit game, ["undo"]) == before
}

test "fill spares a drum that's right with other pins, and empties one that the card never plays" {
  var game = Game.new()
  before = play(edit game, ["strike snare 12 3 9"])
  expect play(edit game, ["fill snare"]) == "The snare already matches the card."
  expect play(edit game, ["fill cymbal"]) == "The cymbal already matches the card."
  expect play(edit game, ["strike cymbal 2 1", "fill cymbal"]) == before
}

test "fill mends a drum that only drifts in a later round" {
  expect reply_to(["tune 4", "strike snare 5 3", "fill snare"])
    == reply_to(["tune 4", "strike snare 12 3 8"])
}

test "fill counts as working on its drum, unless it's refused" {
  expect reply_to(["tune 6", "strike snare 2 2", "FILL C"]).contains("The bass has a")
  expect reply_to(["tune 6", "strike snare 2 2", "FILL C", "undo"]).contains("The cymbal has a")
  expect reply_to(["tune 4", "strike snare 5 3", "fill cymbal", "show"]).contains(snare_drifts)
}

test "a fill over the budget is told how many of the other drums' pins to pull" {
  var game = Game.new()
  expect play(edit game, ["tune 4", "strike bass 12 1 5 7 11", "fill snare"])
    == "That makes 6 pins, and you have only 4. Pull 2 pins from the other drums first."
  expect play(edit game, ["pull bass 12 1", "strike snare 5 3", "fill snare"])
    == "That makes 5 pins, and you have only 4. Pull 1 pin from the other drums first."
  expect play(edit game, ["pull bass 12 5", "fill snare"]).contains("Pins: 4 of 4.")
}

test "a drum's own pin makes room for a strike but not for a fill, and the advice says so" {
  var game = Game.new()
  expect play(edit game, ["tune 4", "strike bass 12 1 5 7", "strike snare 3 1", "fill snare"])
    == "That makes 5 pins, and you have only 4. Pull 1 pin from the other drums first."
  expect play(edit game, ["strike snare 12 3"])
    == "That makes 5 pins, and you have only 4. Pull 1 other pin first."
  expect play(edit game, ["pull snare 3 1", "strike bass 12 11", "fill snare"])
    == "That makes 6 pins, and you have only 4. Pull 2 pins from the other drums first."
  expect play(edit game, ["pull bass 12 7 11", "fill snare"]).contains("Pins: 4 of 4.")
}

// The player goes by the words alone, so they may pull any pin that those don't rule out.
test "a fill over the budget is accepted just when its advice has been taken" (
  index: TuneIndex,
  mess: [Pin; 12],
  seed: u64,
) {
  var game = Game.new(), rng = random.new(seed)
  _ = play(edit game, ["tune {index + 1}"])
  for pin in mess { _ = game.respond(line_to_place(pin)) }
  drum = each(Drum.all)
  refusal = play(edit game, ["fill {drum.name}"])
  if not refusal.starts_with("That makes") { return }

  var allowed = game.shelf.current().wheels.pins.filter(pin => {
    pin.hole.drum != drum or not refusal.contains("from the other drums")
  })

  rng.shuffle(edit allowed)
  for at, pin in allowed {
    _ = game.respond(line_for("pull", [pin.hole]))
    if play(edit game, ["fill {drum.name}"]).contains("Pins: ") {
      expect refusal.contains("Pull {at + 1} ")
      return
    }
  }

  panic("no number of pins was enough")
}

test "a fill that's accepted counts as the answer, and spoils no record" {
  expect reply_to(["s b 4 1", "fill snare"]) == reply_to(["s b 4 1", "s s 6 3"])
  expect status_after(["s b 4 1", "fill snare"]) == "restored with 2 pins and the answer"
  expect status_after(["fill bass", "undo", "s b 4 1", "s s 6 3"])
    == "restored with 2 pins and the answer"
  expect status_after(["s b 4 1", "fill bass", "s s 6 3"]) == "restored with 2 pins, unaided"
  expect status_after(["s b 4 1", "s s 12 3 9", "undo", "fill snare"])
    == "restored with 3 pins, unaided"
}

test "filling a drum that the card never plays isn't help" {
  expect status_after(["strike cymbal 2 1", "fill cymbal", "strike bass 4 1", "strike snare 6 3"])
    == "restored with 2 pins, unaided"
  expect status_after(["s c 2 1", "s b 4 1", "s s 6 3", "fill cymbal"])
    == "restored with 2 pins, unaided"
  expect help_after(["answer", "strike cymbal 2 1", "fill cymbal"]) == :answer
}

test "a pin that was swapped in its hole gets a new clue, even in the same words" {
  expect reply_to(["s c 3 2 1", "s b 4 1", "hint", "m c 3 2 1", "hint"])
    == "A pin on wheel 3 could be better spent.\nAsk again for the move."
}

test "fold shows the drum and wheel that were named, and help lists the commands" {
  expect reply_to(["tune 3", "s s 2 2", "fold snare 5"]) == """
           snare card       yours
    notch  1  2  3  4  5    1  2  3  4  5
        1  .  x  .  x  .    .  x  .  x  .
        6  .  .  x  .  x    x  .  x  .  x
    """
  words = reply_to(["help"]).replace(",", "").words().list()
  expect "strike muffle pull undo clear show fold hint answer tunes tune next random attic quit".words()
    .all(verb => words.has(verb))
}
