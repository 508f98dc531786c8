// The proof that following the hints wins. The game never calls this code: it plays the part of an
// obedient player, with the game's own hints and moves.
import ./attempt { Attempt }
import ./card { agree_forever }
import ./hint { Hint, is_true, protects_finished_drums }
import ./wheels { Drum, Pin, sound_alike }

// Takes a hint for each of these drums in turn, and returns whether that won. So the claims cover
// any puzzle, any mess, and a player who skips from drum to drum.
pub fn by_following_hints(edit attempt: Attempt, drums: [Drum]) -> Bool {
  claim never panics
  claim terminates

  // No move that a hint suggests is refused.
  claim succeeds

  // A win means that the wheels now play the card that the player started with.
  claim if succeeds {
    result == every drum: Drum {
      agree_forever((old attempt).puzzle.card, attempt.wheels, drum)
    }
  }

  // Each pin of the mess comes out once. Before that, and after the last, each pin of the solution
  // may have to go in, and an idle one come out to make room for it.
  claim if drums.size
      >= ((old attempt).wheels.pins.size + 1) * (2 * (old attempt).puzzle.known.pins.size + 1) {
    succeeds and result
  }

  spec start = attempt
  for taken, drum in drums {
    invariant attempt.puzzle == start.puzzle and moves_left(attempt) <= moves_left(start) - taken

    found = hint.starting_with(attempt, drum) else break
    follow(edit attempt, found)
  }

  if hint.starting_with(attempt, :bass) is some(found) {
    proof a_hint_leaves_a_move(attempt, found)
  }

  attempt.is_won()
}

fn follow(edit attempt: Attempt, found: Hint) {
  proved require is_true(found, attempt) and protects_finished_drums(found, attempt)
  claim succeeds and attempt.puzzle == (old attempt).puzzle
  claim moves_left(attempt) < moves_left(old attempt)

  match found {
    :unused(pin) => place_wanted(edit attempt, pin)
    :clash(pin, _) | :no_room(pin, :stray) => pull_stray(edit attempt, pin)
    :no_room(pin, :idle) => pull_idle(edit attempt, pin)
  }
}

fn place_wanted(edit attempt: Attempt, pin: Pin) {
  proved require is_true(:unused(pin), attempt) and is_wanted(pin, attempt)
  claim succeeds and attempt.puzzle == (old attempt).puzzle
  claim strays(attempt) <= strays(old attempt) and wanted(attempt) < wanted(old attempt)

  spec before = attempt
  attempt.place([pin])
  proof others_stay(before, attempt, pin.hole.drum)
}

fn pull_stray(edit attempt: Attempt, pin: Pin) {
  proved require attempt.wheels.pins.has(pin) and not attempt.puzzle.known.pins.has(pin)
  claim succeeds and attempt.puzzle == (old attempt).puzzle
  claim strays(attempt) < strays(old attempt) and not is_spent(attempt)

  spec before = attempt.wheels
  spec solution = attempt.puzzle.known.pins
  attempt.pull([pin.hole])
  proof count_same(solution, own => before.pins.has(own), own => attempt.wheels.pins.has(own))
}

fn pull_idle(edit attempt: Attempt, pin: Pin) {
  proved require is_true(:no_room(pin, :idle), attempt)
  claim succeeds and attempt.puzzle == (old attempt).puzzle
  claim strays(attempt) <= strays(old attempt) and wanted(attempt) <= wanted(old attempt)
  claim not is_spent(attempt)

  spec before = attempt
  attempt.pull([pin.hole])
  proof others_stay(before, attempt, pin.hole.drum)
  proof sound_alike(before.wheels.without(pin.hole), attempt.wheels, pin.hole.drum)

  // Of the solution's pins, at most this one has gone.
  spec solution = attempt.puzzle.known.pins
  spec kept = solution.filter(own => attempt.wheels.pins.has(own))
  proof pigeonhole(solution.filter(own => before.wheels.pins.has(own)), own => own, kept + [pin])
}

// A move on one drum spoils no other.
proof fn others_stay(before: Attempt, after: Attempt, moved: Drum) {
  require before.puzzle == after.puzzle
  require every pin: Pin {
    if pin.hole.drum != moved { before.wheels.pins.has(pin) == after.wheels.pins.has(pin) }
  }

  claim every drum: Drum {
    if drum != moved and is_right(drum, before) { is_right(drum, after) }
  } by {
    sound_alike(before.wheels, after.wheels, drum)
  }
}

spec fn is_right(drum: Drum, attempt: Attempt) -> Bool {
  agree_forever(attempt.puzzle.card, attempt.wheels, drum)
}

spec fn is_spent(attempt: Attempt) -> Bool { attempt.wheels.pins.size == attempt.puzzle.budget }

// How many of the player's pins aren't the solution's.
spec fn strays(attempt: Attempt) -> Int {
  attempt.wheels.pins.size - attempt.puzzle.known.pins.count(pin => attempt.wheels.pins.has(pin))
}

spec fn is_wanted(pin: Pin, attempt: Attempt) -> Bool {
  not attempt.wheels.pins.has(pin) and not is_right(pin.hole.drum, attempt)
}

// How many of the solution's pins are missing from drums that are wrong.
spec fn wanted(attempt: Attempt) -> Int {
  attempt.puzzle.known.pins.count(pin => is_wanted(pin, attempt))
}

// The most moves that the hints can still take. A wanted pin counts twice, since it may spend the
// budget. A stray outweighs them all, since pulling it may spoil a drum.
spec fn moves_left(attempt: Attempt) -> Int {
  strays(attempt) * (2 * attempt.puzzle.known.pins.size + 1)
    + 2 * wanted(attempt)
    + Int(is_spent(attempt))
}

proof fn a_hint_leaves_a_move(attempt: Attempt, found: Hint) {
  require is_true(found, attempt), protects_finished_drums(found, attempt)
  claim moves_left(attempt) > 0

  placed = attempt.wheels.pins
  kept = attempt.puzzle.known.pins.filter(pin => placed.has(pin))
  pigeonhole(kept, pin => pin, placed)
}
