import ./helpers { attempt_with }

test "each tune is won by its own pins, and needs every one" {
  tune = book[each(0..book.size)]
  var attempt = attempt_with(tune.puzzle(), tune.pins)
  expect attempt.is_won()
  for pin in tune.pins {
    attempt.pull([pin.hole])
    expect not attempt.is_won()
    attempt.undo()
  }
}

test "the cards' lengths and budgets" {
  puzzles = book.map(tune => tune.puzzle())
  expect puzzles.map(puzzle => puzzle.card.length()) == [12, 12, 10, 12, 24, 20, 30, 42, 60, 105]
  expect puzzles.map(puzzle => puzzle.budget) == [3, 4, 4, 4, 6, 7, 9, 9, 10, 11]
}
