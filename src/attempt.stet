// The player's work on one puzzle: the pins that are in, the way back, their help and their record.
import ./card { agree_forever }
import ./puzzle { Puzzle }
import ./wheels { Drum, Hole, Pin, Wheels }
import ./win { Help, Standing, Win }

pub type Attempt {
  pub readonly puzzle: Puzzle,
  pub readonly wheels: Wheels,
  past: List<Wheels>,
  pub readonly help: Help = :unaided,  // the most so far
  pub readonly record: Win? = none,    // the best so far
}
  // The player is never over budget, and can't get there by undoing.
  claim @wheels.pins.size <= @puzzle.budget
  claim every earlier in @past { earlier.pins.size <= @puzzle.budget }

  // The record is a real win, and an undo can't reach a better one.
  claim if @record is some(win) { is_real_win(win, @puzzle, @help) }
  claim not would_set_record(@wheels, @puzzle, @help, @record)
  claim every earlier in @past { not would_set_record(earlier, @puzzle, @help, @record) }

// Whether a player who has now had this much help could have made this win.
fn is_real_win(win: Win, puzzle: Puzzle, help: Help) -> Bool {
  win.wheels.pins.size <= puzzle.budget
    and Int(win.help) <= Int(help)
    and puzzle.card.is_played_by(win.wheels)
}

// Whether these wheels win, and are better than any record. Empty wheels don't count, since the
// player starts with them and no move has scored them.
fn would_set_record(wheels: Wheels, puzzle: Puzzle, help: Help, record: Win?) -> Bool {
  if wheels.pins.is_empty() { return false }
  if record is some(best) and not Win { wheels, help }.beats(best) { return false }
  puzzle.card.is_played_by(wheels)
}

pub type Refusal =
  | over_budget(needed: Int, Remedy)
  | empty_hole(Hole)
  | already_matches(Drum)
  | no_change
  | nothing_to_undo

// What to do about a move that's over the budget.
pub type Remedy =
  | name_fewer             // It wouldn't fit even on empty wheels.
  | pull_others(Int)       // Pull this many pins from holes that it doesn't name.
  | pull_other_drums(Int)  // Pull this many pins from the drums that it doesn't fill.

pub fn Attempt.new(take puzzle: Puzzle) -> Attempt {
  claim result.puzzle == old puzzle and result.wheels.pins.is_empty() and result.past.is_empty()

  Attempt { puzzle, wheels: Wheels.new(), past: [] }
}

// What's saved of an attempt. The puzzle isn't, so that a file can't bring its own card or budget.
pub data Work { wheels: Wheels, past: List<Wheels>, help: Help, record: Win? }

pub fn Attempt.work(self) -> Work {
  Work { wheels: @wheels, past: @past, help: @help, record: @record }
}

// Returns none if the work breaks a rule of the game.
pub fn Attempt.resume(take puzzle: Puzzle, work: Work) -> Attempt? {
  claim if result is some(resumed) { resumed.puzzle == old puzzle and resumed.work() == work }

  // Real work is never refused, and nothing of it is lost.
  claim every real: Attempt {
    if real.puzzle == old puzzle and real.work() == work { result == real }
  }

  Work { wheels, past, help, record } = work
  if record is some(win) and not is_real_win(win, puzzle, help) { return none }
  if not work.is_legal_position(wheels, puzzle) { return none }
  if not past.all(earlier => work.is_legal_position(earlier, puzzle)) { return none }
  Attempt { puzzle, wheels, past, help, record }
}

// Whether these wheels may be on the organ, or in the undo history, beside this help and record.
fn Work.is_legal_position(self, wheels: Wheels, puzzle: Puzzle) -> Bool {
  wheels.pins.size <= puzzle.budget and not would_set_record(wheels, puzzle, @help, @record)
}

pub fn Attempt.is_won(self) -> Bool {
  claim result == every drum: Drum { agree_forever(@puzzle.card, @wheels, drum) }

  @puzzle.card.is_played_by(@wheels)
}

// The help is now this much, unless it was more already.
spec fn raises_help_to(help: Help, before: Attempt, after: Attempt) -> Bool {
  Int(after.help) == max(Int(before.help), Int(help))
}

pub spec fn changes_only_help(help: Help, before: Attempt, after: Attempt) -> Bool {
  raises_help_to(help, before, after)
    and after.puzzle == before.puzzle
    and after.wheels == before.wheels
    and after.past == before.past
    and after.record == before.record
}

pub fn Attempt.note_help(edit self, help: Help) {
  claim changes_only_help(help, old self, self)

  if Int(help) > Int(@help) { @help = help }
}

// The puzzle is the same, and the next undo will bring back the wheels from before.
spec fn adds_undo_step(before: Attempt, after: Attempt) -> Bool {
  after.puzzle == before.puzzle and after.past == before.past + [before.wheels]
}

// One move was made, and it didn't count as help.
pub spec fn is_move(before: Attempt, after: Attempt) -> Bool {
  adds_undo_step(before, after) and after.help == before.help
}

// If the move won, and that's the first win or a better one, it's the record. Otherwise the old
// record stands.
pub spec fn is_scored(before: Attempt, after: Attempt) -> Bool {
  win = Win { wheels: after.wheels, help: after.help }
  is_best = if before.record is some(best) { win.beats(best) } else { true }
  if after.is_won() and is_best { after.record == win } else { after.record == before.record }
}

// A drum that the card never plays has no answer to give away.
spec fn help_from_fill(drum: Drum, puzzle: Puzzle) -> Help {
  if any beat: Size { puzzle.card.plays(drum, beat) } { :answer } else { :unaided }
}

// A move's kind decides its remedy if it's over the budget, and whether it counts as help.
type MoveKind = place(pins: Size) | take_out | fill(Drum)

fn MoveKind.remedy(self, excess: Int, budget: Int) -> Remedy {
  match self {
    :place(pins) if pins > budget => :name_fewer
    :place(_) | :take_out => :pull_others(excess)

    // The drum's own pins come out anyway, so pulling them would make no room.
    :fill(_) => :pull_other_drums(excess)
  }
}

// Every move goes through here, so that it's held to the budget, is scored and can be undone.
// Returns how its win stands against the record, or none if it doesn't win.
fn Attempt.move_to(edit self, take next: Wheels, kind: MoveKind) -> Standing? {
  claim succeeds == (old next.pins.size <= @puzzle.budget and old next != old @wheels)
  claim if succeeds {
    help: Help = if kind is :fill(drum) { help_from_fill(drum, @puzzle) } else { :unaided }
    @wheels == old next and adds_undo_step(old self, self) and raises_help_to(help, old self, self)
  } else {
    self == old self
  }

  claim if succeeds { is_scored(old self, self) }

  excess = next.pins.size - @puzzle.budget
  if excess > 0 {
    fail Refusal.over_budget(next.pins.size, kind.remedy(excess, @puzzle.budget))
  }

  if next == @wheels { fail Refusal.no_change }
  if kind is :fill(drum) and @puzzle.card.drums().has(drum) { @note_help(:answer) }
  @past.push(replace(edit @wheels, next))
  if not @puzzle.card.is_played_by(@wheels) { return none }

  win = Win { wheels: @wheels, help: @help }
  standing = win.standing(@record)
  if standing is :first_win | :beats_record(_) { @record = win }
  standing
}

// How many pins the wheels would carry with these too, if each is for a different hole.
pub spec fn pins_needed(wheels: Wheels, pins: [Pin]) -> Int {
  wheels.pins.size + pins.count(pin => not wheels.is_filled(pin.hole))
}

// The new pins are in, with the old ones whose holes they didn't want, and no others.
pub spec fn are_placed(pins: [Pin], before: Wheels, after: Wheels) -> Bool {
  every pin: Pin {
    after.pins.has(pin)
      == (pins.has(pin) or (before.pins.has(pin) and pins.all(new => new.hole != pin.hole)))
  }
}

// Places all of these pins, or none of them.
pub fn Attempt.place(edit self, pins: [Pin]) -> ignorable Standing? {
  proved require pins.all_distinct(pin => pin.hole)
  spec before = old @wheels
  spec needed = pins_needed(before, pins)
  claim succeeds == (needed <= @puzzle.budget and pins.any(pin => not before.pins.has(pin)))
  claim if succeeds {
    are_placed(pins, before, @wheels) and @wheels.pins.size == needed
  }

  claim if succeeds {
    is_move(old self, self) and is_scored(old self, self)
  } else {
    self == old self
  }

  // A move over the budget gets a remedy, which never asks for more pins than there are to pull.
  spec others = before.pins.filter(other => pins.all(pin => pin.hole != other.hole))
  claim if needed > @puzzle.budget {
    fails :over_budget(total, :name_fewer | :pull_others(_)) and total == needed
  }

  claim (fails :over_budget(_, :name_fewer)) == (pins.size > @puzzle.budget)
  claim if fails :over_budget(_, :pull_others(count)) {
    count == needed - @puzzle.budget and 1 <= count <= others.size
  }

  var next = @wheels
  for at, pin in pins {
    invariant are_placed(pins[..at], before, next)
    invariant next.pins.size == pins_needed(before, pins[..at])
    invariant if pins[..at].all(done => before.pins.has(done)) { next == before }

    // No earlier pin was for this hole, so it's as full or as empty as it was at the start.
    prove if next.is_filled(pin.hole) { before.is_filled(pin.hole) } by {
      prove every other in next.pins {
        if other.hole == pin.hole { before.pins.has(other) }
      }
    }

    prove if before.is_filled(pin.hole) { next.is_filled(pin.hole) } by {
      prove every other in before.pins {
        if other.hole == pin.hole { next.pins.has(other) }
      }
    }

    next.put(pin)
  }

  // The wheels now hold all the new pins, and at most the others besides.
  proof pigeonhole(pins, pin => pin, next.pins)
  proof pigeonhole(next.pins, pin => pin, pins + others)

  @move_to(next, :place(pins.size))
}

// These holes are empty, and the others are as they were.
pub spec fn are_emptied(holes: [Hole], before: Wheels, after: Wheels) -> Bool {
  every pin: Pin {
    after.pins.has(pin) == (before.pins.has(pin) and not holes.has(pin.hole))
  }
}

// Empties all of these holes, or none of them.
pub fn Attempt.pull(edit self, holes: [Hole]) -> ignorable Standing? {
  proved require holes.all_distinct(hole => hole)
  spec before = old @wheels
  claim succeeds == (not holes.is_empty() and holes.all(hole => before.is_filled(hole)))
  claim if succeeds { are_emptied(holes, before, @wheels) }
  claim if succeeds { @wheels.pins.size == before.pins.size - holes.size }
  claim every drum: Drum {
    if succeeds and holes.all(hole => hole.drum != drum) {
      @wheels.pins_besides(drum) == before.pins_besides(drum) - holes.size
    }
  }

  claim if succeeds {
    is_move(old self, self) and is_scored(old self, self)
  } else {
    self == old self
  }

  var next = @wheels
  for at, hole in holes {
    invariant are_emptied(holes[..at], before, next)
    invariant next.pins.size == before.pins.size - at
    invariant holes[..at].all(done => before.is_filled(done))

    if not next.pull(hole) { fail Refusal.empty_hole(hole) }
  }

  @move_to(next, :take_out)
}

// How many pins the wheels would carry with this drum filled in.
pub spec fn Attempt.pins_to_fill(self, drum: Drum) -> Int {
  @wheels.pins_besides(drum) + @puzzle.known.pins.count(pin => pin.hole.drum == drum)
}

pub spec fn Attempt.can_fill(self, drum: Drum) -> Bool {
  not agree_forever(@puzzle.card, @wheels, drum) and @pins_to_fill(drum) <= @puzzle.budget
}

// One move gave this drum just the known solution's pins. The other drums have the pins that they
// had.
pub spec fn is_fill(drum: Drum, before: Attempt, after: Attempt) -> Bool {
  adds_undo_step(before, after)
    and raises_help_to(help_from_fill(drum, before.puzzle), before, after)
    and every pin: Pin {
      source = if pin.hole.drum == drum { before.puzzle.known } else { before.wheels }
      after.wheels.pins.has(pin) == source.pins.has(pin)
    }
}

// Swaps this drum's pins for the known solution's.
pub fn Attempt.fill(edit self, drum: Drum) -> ignorable Standing? {
  spec before = old self
  claim succeeds == before.can_fill(drum)
  claim if succeeds {
    is_fill(drum, before, self) and is_scored(before, self)
  } else {
    self == before
  }

  // The drum is never left wrong.
  claim if succeeds { agree_forever(before.puzzle.card, @wheels, drum) }

  // No record can hide that a part was filled in, and a fill that gives no pin costs nothing.
  claim every beat: Size {
    if @wheels.sounds(drum, beat) { @record == before.record or @record?.help == :answer }
  }

  claim if @wheels.pins.all(pin => pin.hole.drum != drum) { @help == before.help }

  // A fill over the budget is told to pull pins, and never more than the other drums have.
  spec needed = before.pins_to_fill(drum)
  claim if agree_forever(before.puzzle.card, before.wheels, drum) {
    fails :already_matches(named) and named == drum
  } else if needed > @puzzle.budget {
    fails :over_budget(total, :pull_other_drums(count))
      and total == needed
      and count == needed - @puzzle.budget
      and count <= before.wheels.pins_besides(drum)
  }

  if @puzzle.card.first_slip(@wheels, drum) is none { fail Refusal.already_matches(drum) }
  next = @wheels.with_drum_from(@puzzle.known, drum)

  // The drum was wrong and will be right, so this is a change.
  prove agree_forever(@puzzle.card, next, drum)

  @move_to(next, :fill(drum))
}

pub fn Attempt.clear(edit self) -> ignorable Standing? {
  claim @wheels.pins.is_empty()
  claim fails == (old @wheels).pins.is_empty()
  claim if succeeds {
    is_move(old self, self) and is_scored(old self, self)
  } else {
    self == old self
  }

  @move_to(Wheels.new(), :take_out)
}

pub spec fn Attempt.can_undo(self) -> Bool { not @past.is_empty() }

pub fn Attempt.undo(edit self) {
  claim succeeds == (old self).can_undo()
  claim if succeeds { is_move(self, old self) } else { self == old self }

  @wheels = @past.pop() else fail Refusal.nothing_to_undo
}
