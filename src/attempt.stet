// The player's work on one puzzle: the pins that are in, and the way back.
import ./card { agree_forever }
import ./puzzle { Puzzle }
import ./wheels { Drum, Hole, Pin, Wheels }

pub type Attempt { pub readonly puzzle: Puzzle, pub readonly wheels: Wheels, past: List<Wheels> }
  // The player is never over budget, and can't get there by undoing.
  claim @wheels.pins.size <= @puzzle.budget
  claim every earlier in @past { earlier.pins.size <= @puzzle.budget }

pub type Refusal = over_budget(needed: Int) | empty_hole(Hole) | no_change | nothing_to_undo

pub fn Attempt.new(take puzzle: Puzzle) -> Attempt {
  Attempt { puzzle, wheels: Wheels.new(), past: [] }
}

pub fn Attempt.is_won(self) -> Bool {
  claim result == every drum: Drum { agree_forever(@puzzle.card, @wheels, drum) }

  @puzzle.card.is_played_by(@wheels)
}

// Every move goes through here, so that it's held to the budget and can be undone.
fn Attempt.move_to(edit self, take next: Wheels) {
  claim succeeds == (old next.pins.size <= @puzzle.budget and old next != old @wheels)
  claim if succeeds { @wheels == old next } else { self == old self }

  if next.pins.size > @puzzle.budget { fail Refusal.over_budget(next.pins.size) }
  if next == @wheels { fail Refusal.no_change }
  @past.push(replace(edit @wheels, next))
}

// Places all of these pins, or none of them.
pub fn Attempt.place(edit self, pins: [Pin]) {
  claim if fails { self == old self }

  var next = @wheels
  for pin in pins { next.put(pin) }
  @move_to(next)
}

// Empties all of these holes, or none of them.
pub fn Attempt.pull(edit self, holes: [Hole]) {
  claim if fails { self == old self }

  var next = @wheels
  for hole in holes {
    if not next.pull(hole) { fail Refusal.empty_hole(hole) }
  }

  @move_to(next)
}

pub fn Attempt.clear(edit self) {
  claim @wheels.pins.is_empty()
  claim if fails { self == old self }

  @move_to(Wheels.new())
}

pub fn Attempt.undo(edit self) {
  claim if fails { self == old self }

  @wheels = @past.pop() else fail Refusal.nothing_to_undo
}
