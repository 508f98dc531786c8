// The proof that following the hints wins. The game never calls this code: it plays the part of an
// obedient player, with the game's own hints and moves.
import ./attempt { Attempt }
import ./card { agree_forever }
import ./hint { Hint, is_true }
import ./wheels { Drum, Pin, Wheels }

// Takes a hint for each of these drums in turn, and returns whether that won. So the claims cover
// any puzzle, any mess, and a player who skips from drum to drum.
pub fn by_following_hints(edit attempt: Attempt, drums: [Drum]) -> Bool {
  claim never panics
  claim terminates

  // No move that a hint suggests is refused.
  claim succeeds

  // A win means that the wheels now play the card that the player started with.
  claim if succeeds {
    result == every drum: Drum {
      agree_forever((old attempt).puzzle.card, attempt.wheels, drum)
    }
  }

  // It takes at most one hint for each pin of the mess, and one for each pin of the solution.
  claim if drums.size >= (old attempt).wheels.pins.size + (old attempt).puzzle.known.pins.size {
    succeeds and result
  }

  spec start = attempt
  for taken, drum in drums {
    invariant attempt.puzzle == start.puzzle and moves_left(attempt) <= moves_left(start) - taken

    found = hint.starting_with(attempt, drum) else break
    follow(edit attempt, found)
  }

  if hint.starting_with(attempt, :bass) is some(found) {
    proof a_hint_leaves_a_move(attempt, found)
  }

  attempt.is_won()
}

fn follow(edit attempt: Attempt, found: Hint) {
  proved require is_true(found, attempt)
  claim succeeds and attempt.puzzle == (old attempt).puzzle
  claim moves_left(attempt) < moves_left(old attempt)

  spec before = attempt.wheels
  spec solution = attempt.puzzle.known.pins
  match found {
    :unused(pin) => attempt.place([pin])
    :clash(pin, _) | :no_room(pin) => {
      attempt.pull([pin.hole])
      proof count_same(solution, own => before.pins.has(own), own => attempt.wheels.pins.has(own))
    }
  }
}

// The pins that have yet to come out, and those of the solution that have yet to go in.
spec fn moves_left(attempt: Attempt) -> Int {
  placed = attempt.wheels.pins
  solution = attempt.puzzle.known.pins
  kept = solution.count(pin => placed.has(pin))
  (placed.size - kept) + (solution.size - kept)
}

proof fn a_hint_leaves_a_move(attempt: Attempt, found: Hint) {
  require is_true(found, attempt)
  claim moves_left(attempt) > 0

  placed = attempt.wheels.pins
  kept = attempt.puzzle.known.pins.filter(pin => placed.has(pin))
  pigeonhole(kept, pin => pin, placed)
}
