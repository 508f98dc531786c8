// The proof that the advice on a move over the budget works. The game never calls this code: it
// plays the part of a player who's refused, pulls some pins and tries again.
import ./attempt { Attempt, Refusal, pins_needed }
import ./wheels { Drum, Hole, Pin, sound_alike }

// Returns whether the second try went as the remedy said that it would. The player may choose any
// number of pins, from any holes that the move doesn't name.
pub fn by_pulling(edit attempt: Attempt, move: [Pin], chosen: [Hole]) -> Bool {
  proved require move.all_distinct(pin => pin.hole) and chosen.all_distinct(hole => hole)
  proved require every hole in chosen {
    attempt.wheels.is_filled(hole) and move.all(pin => pin.hole != hole)
  }

  claim succeeds and result

  some(:over_budget(_, remedy)) = refusal_to_place(edit attempt, move) else return true
  spec before = attempt.wheels
  if not chosen.is_empty() { attempt.pull(chosen) }

  // The move's own holes are as full or as empty as they were, and one of them is empty.
  spec after = attempt.wheels
  prove every pin in move { after.is_filled(pin.hole) == before.is_filled(pin.hole) }
  prove move.any(pin => not before.is_filled(pin.hole))
  proof count_same(
    move,
    pin => not before.is_filled(pin.hole),
    pin => not after.is_filled(pin.hole),
  )

  (refusal_to_place(edit attempt, move) is none)
    == (remedy is :pull_others(count) and chosen.size >= count)
}

fn refusal_to_place(edit attempt: Attempt, move: [Pin]) -> Refusal? {
  proved require move.all_distinct(pin => pin.hole)
  claim (result is some(:over_budget(_, _)))
    == (pins_needed((old attempt).wheels, move) > attempt.puzzle.budget)

  attempt.place(move) catch refusal { return refusal }
  none
}

// The same for a fill, where the player may choose any of the other drums' pins.
pub fn by_pulling_to_fill(edit attempt: Attempt, drum: Drum, chosen: [Hole]) -> Bool {
  proved require chosen.all_distinct(hole => hole)
  proved require every hole in chosen { attempt.wheels.is_filled(hole) and hole.drum != drum }
  claim succeeds and result

  some(:over_budget(_, remedy)) = refusal_to_fill(edit attempt, drum) else return true
  spec before = attempt.wheels
  if not chosen.is_empty() { attempt.pull(chosen) }

  // The drum plays as it did, so it still needs filling.
  proof sound_alike(before, attempt.wheels, drum)

  (refusal_to_fill(edit attempt, drum) is none)
    == (remedy is :pull_other_drums(count) and chosen.size >= count)
}

fn refusal_to_fill(edit attempt: Attempt, drum: Drum) -> Refusal? {
  attempt.fill(drum) catch refusal { return refusal }
  none
}
