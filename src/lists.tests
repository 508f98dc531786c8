import ./game { Game }
import ./player { play, reply_to }

test "the list of tunes counts the player's own pins" {
  expect reply_to(["s b 4 1", "s s 12 3 9", "tunes"]).contains("restored with 3 pins")
}

test "the attic leaves out tunes, and random cards with no pin and no record" {
  expect reply_to(["s b 4 1", "random easy 1", "answer", "random", "s b 4 1", "clear", "attic"])
    == "You have no work on random cards."
}

test "the attic is in order of level, and then of number" {
  var game = Game.new()
  for card in ["hard 1", "easy 10", "medium 5", "easy -3", "easy 9", "medium 5"] {
    _ = play(edit game, ["random {card}", "s b 4 1"])
  }

  expect play(edit game, ["attic"]) == """
      random easy -3: started
      random easy 9: started
      random easy 10: started
    > random medium 5: started
      random hard 1: started
    """
}

test "the card that the player is on takes its place in the attic's order, even the first" {
  var game = Game.new()
  for card in ["medium 5", "easy 9", "easy -3"] {
    _ = play(edit game, ["random {card}", "muffle cymbal 2 1"])
  }

  expect play(edit game, ["attic"]) == """
    > random easy -3: started
      random easy 9: started
      random medium 5: started
    """
}
