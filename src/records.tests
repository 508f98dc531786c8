// What counts as help, and which wins become a card's record.
import ./game { Game }
import ./player { help_after, play, reply_to, status_after, won }

test "a hint counts as help only if it gives a clue or a move" {
  expect help_after([each("hint", "hint snare")]) == :hints
  expect help_after(["fold bass 4", "s b 4 1", "hint bass", "show", "s s 6 3", "hint"]) == :unaided
}

test "each card remembers the most help that it has had" {
  expect help_after(["hint", "answer", "hint"]) == :answer
  expect help_after(["s b 4 1", "hint", each("undo", "clear")]) == :hints
  expect help_after(["answer", "tune 2"]) == :unaided
  expect help_after(["answer", "tune 2", "tune 1"]) == :answer
}

test "filling a drum that the card plays counts as the answer, and spoils no record" {
  expect reply_to(["s b 4 1", "fill snare"]) == reply_to(["s b 4 1", "s s 6 3"])
  expect status_after(["s b 4 1", "fill snare"]) == "restored with 2 pins and the answer"
  expect status_after(["fill bass", "undo", "s b 4 1", "s s 6 3"])
    == "restored with 2 pins and the answer"
  expect status_after(["s b 4 1", "fill bass", "s s 6 3"]) == "restored with 2 pins, unaided"
  expect status_after(["s b 4 1", "s s 12 3 9", "undo", "fill snare"])
    == "restored with 3 pins, unaided"
}

test "filling a drum that the card never plays isn't help" {
  expect status_after(["strike cymbal 2 1", "fill cymbal", "strike bass 4 1", "strike snare 6 3"])
    == "restored with 2 pins, unaided"
  expect status_after(["s c 2 1", "s b 4 1", "s s 6 3", "fill cymbal"])
    == "restored with 2 pins, unaided"
  expect help_after(["answer", "strike cymbal 2 1", "fill cymbal"]) == :answer
}

test "a record has the help that came before the win, and not after" {
  expect status_after(["s b 4 1", "s s 6 3", "answer"]) == "restored with 2 pins, unaided"
  expect status_after(["hint", "s b 4 1", "s s 6 3", "answer"]) == "restored with 2 pins and hints"
  expect status_after(["answer", "s b 4 1", "s s 6 3"]) == "restored with 2 pins and the answer"
}

test "a record outlasts its pins, and a better win names it in that reply alone" {
  var game = Game.new()
  expect play(edit game, ["strike bass 4 1", "strike snare 12 3 9", "hint", "clear", "tunes"])
    .starts_with(">  1  First Turn               12 beats  restored with 3 pins, unaided\n")
  expect play(edit game, ["strike bass 4 1", "strike snare 6 3"])
    .ends_with("again. ***\nThat beats your best of 3 pins.\nType next for another tune.")
  for line in ["show", "pull snare 6 3", "undo", "tune 1"] {
    expect not play(edit game, [line]).contains("That beats")
  }

  expect play(edit game, ["answer", "tunes"]).contains("restored with 2 pins, unaided\n")
}

test "a pull can beat a record, and that's said after the other remarks" {
  var game = Game.new()
  answer = play(edit game, ["random easy 9", "m c 3 1 2", "answer"])
  _ = play(edit game, answer.lines()[1..])
  expect play(edit game, ["p c 3 1"]).ends_with("""
    It can be done with 4 pins, if you care to try.
    That beats your best of 6 pins.
    Type next for another tune.
    """)
}

test "a better win is remarked on once, and not when it's undone or made again" {
  var game = Game.new()
  first = play(edit game, ["muffle cymbal 7 1", "strike bass 4 1", "strike snare 6 3"])
  expect play(edit game, ["pull cymbal 7 1"])
    .ends_with("again. ***\nThat beats your best of 3 pins.\nType next for another tune.")
  expect play(edit game, ["undo"]) == first
  expect play(edit game, ["pull cymbal 7 1"]).ends_with("again. ***\nType next for another tune.")
}

test "a tie keeps the old record" {
  expect not reply_to(["s b 4 1", "s s 12 3 9", "undo", "m c 2 1", "s s 6 3"])
    .contains("That beats")
}

const best_stays = "Your best stays at 3 pins, which took less help."

test "a shorter win with more help is told why it isn't the record, in that reply alone" {
  var game = Game.new()
  _ = play(edit game, ["s b 4 1", "s s 12 3 9", each("undo", "pull snare 12 3 9"), "hint"])
  expect play(edit game, ["strike snare 6 3"])
    .ends_with("again. ***\n{best_stays}\nType next for another tune.")
  for line in ["show", "muffle cymbal 2 1", "undo", "tune 1"] {
    reply = play(edit game, [line])
    expect reply.contains(won) and not reply.contains("Your best")
    expect play(edit game, ["tunes"]).contains("restored with 3 pins, unaided\n")
  }
}

test "a fill or a pull that wins with fewer pins and more help is told so too" {
  var game = Game.new()
  expect play(edit game, ["s b 4 1", "s s 12 3 9", "pull snare 12 9", "fill snare"])
    .contains(best_stays)
  expect play(edit game, ["muffle cymbal 2 1", "pull cymbal 2 1"]).contains(best_stays)
  expect play(edit game, ["tunes"]).contains("restored with 3 pins, unaided\n")
}
