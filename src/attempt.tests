import ./wheels { muffle, strike }

// The solution has two pins, and the budget is three.
fn small_attempt() -> Attempt {
  Attempt.new(Puzzle.new(Wheels.of([strike(:snare, 2, 2), muffle(:snare, 5, 1)]), 1))
}

test "the known solution wins, and a pin too many spoils it" {
  var attempt = small_attempt()
  attempt.place([strike(:snare, 2, 2)])
  expect not attempt.is_won()
  attempt.place([muffle(:snare, 5, 1)])
  expect attempt.is_won()
  attempt.place([strike(:bass, 12, 12)])
  expect not attempt.is_won()
}

test "the budget holds, but a pin can be swapped when it's all spent" {
  var attempt = small_attempt()
  attempt.place([strike(:bass, 4, 1), strike(:bass, 4, 2)])
  two_more = [strike(:bass, 4, 3), strike(:bass, 4, 4)]
  expect attempt.place(two_more) fails :over_budget(4, :pull_others(1))
  attempt.place([strike(:bass, 4, 3)])
  attempt.place([muffle(:bass, 4, 1)])
  expect attempt.wheels.pins == [muffle(:bass, 4, 1), strike(:bass, 4, 2), strike(:bass, 4, 3)]
}

test "pulling from an empty hole pulls nothing" {
  var attempt = small_attempt()
  pin = strike(:bass, 4, 1)
  attempt.place([pin])
  expect attempt.pull([pin.hole, strike(:bass, 4, 2).hole]) fails :empty_hole(_)
  expect attempt.wheels.pins == [pin]
}

test "undo takes back whole moves, and skips those that changed nothing" {
  var attempt = small_attempt()
  pins: List<Pin> = [strike(:bass, 4, 1), strike(:bass, 4, 2)]
  attempt.place(pins)
  expect attempt.place(pins) fails :no_change
  attempt.pull([pins[0].hole])
  attempt.clear()
  for left in [1, 2, 0] {
    attempt.undo()
    expect attempt.wheels.pins.size == left
  }

  expect attempt.undo() fails :nothing_to_undo
}

test "fill swaps one drum's pins, even with the budget spent, and one undo swaps them back" {
  var attempt = small_attempt()
  pins: List<Pin> = [muffle(:snare, 2, 2), strike(:bass, 4, 1), strike(:snare, 3, 1)]
  attempt.place(pins)
  attempt.fill(:snare)
  expect attempt.wheels.pins == [strike(:bass, 4, 1), strike(:snare, 2, 2), muffle(:snare, 5, 1)]
  attempt.undo()
  expect attempt.wheels.pins == pins and attempt.help == :answer
}

test "a fill that wins is a win with the answer" {
  var attempt = small_attempt()
  attempt.fill(:snare)
  expect attempt.record == Win { wheels: attempt.puzzle.known, help: :answer }
}

test "a fill that isn't needed or doesn't fit changes nothing, not even the help" {
  var attempt = small_attempt()
  attempt.place([strike(:bass, 4, 1), strike(:bass, 4, 2), strike(:snare, 3, 1)])
  before = attempt.work()
  expect attempt.fill(:cymbal) fails :already_matches(:cymbal)
  expect attempt.fill(:snare) fails :over_budget(4, :pull_other_drums(1))
  expect attempt.work() == before
}
