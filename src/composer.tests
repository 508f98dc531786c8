import ./helpers { attempt_with, rhythm }
import ./wheels { muffle, strike }

test "a made-up puzzle has its level's shape, and is won by its solution" (
  level: Level,
  number: Int,
) {
  puzzle = compose(level, number)
  (shortest, longest, budget) = match level {
    :easy => (12, 24, 6)
    :medium => (20, 42, 10)
    :hard => (60, 120, 12)
  }

  expect shortest <= puzzle.card.length() <= longest
  expect puzzle.budget == budget
  expect puzzle.card.drums().size == level.drums
  expect attempt_with(puzzle, puzzle.known.pins).is_won()
}

test "a number always gives the same card, and other numbers give other cards" {
  level = each(Level.all)
  expect compose(level, 7) == compose(level, 7)
  rhythms = List.filled_by(20, number => rhythm(compose(level, number).known, :bass, 120))
  expect Set.of(rhythms).size >= 15
}

// Players note these numbers down, so a later version has to give them the same cards.
test "card number 7 never changes" {
  rhythms = Level.all.map(level => rhythm(compose(level, 7).known, :snare, 40))
  expect rhythms == [
    "..x...x...x.......x...x...x...x.......x.",
    "x..x.x.x...x...x...xx..x.x.x..xx...x...x",
    "x.xx..x...x.x.x...x.....x.xx..x...x...xx",
  ]
}

test "dull parts are thrown away" {
  expect is_worth_solving(Wheels.of([strike(:bass, 3, 1), muffle(:bass, 5, 1)]), :bass)

  // It repeats every 6 beats.
  expect not is_worth_solving(Wheels.of([strike(:bass, 2, 1), muffle(:bass, 3, 1)]), :bass)

  // It's nearly silent.
  expect not is_worth_solving(Wheels.of([strike(:bass, 7, 1), muffle(:bass, 2, 1)]), :bass)

  // It hardly ever rests.
  expect not is_worth_solving(
    Wheels.of([strike(:bass, 2, 1), strike(:bass, 3, 1), strike(:bass, 5, 1)]),
    :bass,
  )

  // The muffle never meets the strike.
  expect not is_worth_solving(
    Wheels.of([strike(:bass, 3, 1), strike(:bass, 4, 1), muffle(:bass, 6, 2)]),
    :bass,
  )

  // The muffle would do as well on wheel 3.
  expect not is_worth_solving(Wheels.of([strike(:bass, 4, 1), muffle(:bass, 6, 1)]), :bass)
}

test "every set of wheels can be composed for" {
  level = each(Level.all)
  var rng = random.new(1)
  for rack in racks(level) {
    wheels = compose_for(edit rng, level, rack)
    expect Set.of(wheels.pins.map(pin => pin.hole.size)) == Set.of(rack)
  }
}
