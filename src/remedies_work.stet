// The proof that the advice on a move over the budget works. The game never calls this code: it
// plays the part of a player who's refused, pulls some pins and tries again.
import ./attempt { Attempt, Remedy, pins_needed }
import ./wheels { Hole, Pin }

// Returns whether the second try went as the remedy said that it would. The player may choose any
// number of pins, from any holes that the move doesn't name.
pub fn by_pulling(edit attempt: Attempt, move: [Pin], chosen: [Hole]) -> Bool {
  proved require move.all_distinct(pin => pin.hole) and chosen.all_distinct(hole => hole)
  proved require every hole in chosen {
    attempt.wheels.is_filled(hole) and move.all(pin => pin.hole != hole)
  }

  claim succeeds and result

  remedy = remedy_for(edit attempt, move) else return true
  spec before = attempt.wheels
  if not chosen.is_empty() { attempt.pull(chosen) }

  // The move's own holes are as full or as empty as they were, and one of them is empty.
  spec after = attempt.wheels
  prove every pin in move { after.is_filled(pin.hole) == before.is_filled(pin.hole) }
  prove move.any(pin => not before.is_filled(pin.hole))
  proof count_same(
    move,
    pin => not before.is_filled(pin.hole),
    pin => not after.is_filled(pin.hole),
  )

  is_accepted(edit attempt, move) == (remedy is :pull_others(count) and chosen.size >= count)
}

fn remedy_for(edit attempt: Attempt, move: [Pin]) -> Remedy? {
  proved require move.all_distinct(pin => pin.hole)
  claim (result is none) == (pins_needed((old attempt).wheels, move) <= attempt.puzzle.budget)

  attempt.place(move) catch refusal {
    if refusal is :over_budget(_, remedy) { return remedy }
  }

  none
}

fn is_accepted(edit attempt: Attempt, move: [Pin]) -> Bool {
  proved require move.all_distinct(pin => pin.hole)

  attempt.place(move) catch _ { return false }
  true
}
