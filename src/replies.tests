import ./game { Game }
import ./player { play, reply_to, won }
import ./wheels { Wheels, strike }

test "refusals are explained, and leave the board as it was" {
  var game = Game.new()
  before = play(edit game, ["s b 4 1", "show"])
  expect play(edit game, ["s s 6 1 2 3"])
    == "That makes 4 pins, and you have only 3. Pull 1 other pin first."
  expect play(edit game, ["p b 4 1 2"]) == "There's no bass pin at notch 2 of wheel 4."
  expect play(edit game, ["s b 4 1"]) == "The wheels are already that way."
  expect play(edit game, ["s b 4 2 5"]) == "Wheel 4 has notches 1 to 4."
  expect play(edit game, ["show"]) == before
  expect play(edit game, ["undo", "undo"]) == "There's nothing to undo."
}

test "mistakes and refusals are each answered in a line, and leave nothing to undo" {
  var game = Game.new()
  for (line, reply) in [
    ("strike bass 4", "Name a drum, a wheel and a notch, as in: strike bass 4 1"),
    ("p", "Name a drum, a wheel and a notch, as in: pull bass 4 1"),
    ("strike gong 4 1", "The drums are bass, snare and cymbal."),
    ("muffle bass 13 1", "The wheels' sizes are 2 to 12."),
    ("strike bass 4 1 5", "Wheel 4 has notches 1 to 4."),
    ("pull bass 4 1", "There's no bass pin at notch 1 of wheel 4."),
    ("clear", "The wheels are already that way."),
    ("tune 11", "Choose a tune from 1 to 10, as in: tune 2"),
    ("random 7", "Choose easy, medium or hard, and a number if you like: random hard 7"),
    ("undo 2", "I don't understand that. Type help to see the commands."),
    ("undo", "There's nothing to undo."),
  ] {
    expect play(edit game, [line]) == reply
  }
}

test "a win with a spare pin says that there's a shorter way" {
  expect reply_to(["s b 4 1", "s s 12 3 9"]).ends_with("""
    Pins: 3 of 3.
    *** The carousel turns! All 12 beats match, and round they go again. ***
    It can be done with 2 pins, if you care to try.
    Type next for another tune.
    """)
}

test "a win with as many pins as the known solution gets no remark" {
  expect reply_to(["s b 4 1", "s s 6 3"]).ends_with("go again. ***\nType next for another tune.")
}

test "a win with fewer pins than the known solution is praised" {
  var attempt = Attempt.new(Puzzle.new(Wheels.of([strike(:bass, 4, 1), strike(:bass, 4, 3)]), 0))
  standing = attempt.place([strike(:bass, 2, 1)])
  expect victory(attempt, standing).has("The organ's builder needed 2 pins. You've done better!")
}

test "a win counts the beats until the player's own wheels are back in step too" {
  expect reply_to(["s b 4 1", "s s 6 3", "m c 7 1"]).contains("{won} All 84 beats match,")
}
