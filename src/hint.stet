// Finds something for the player to notice. Each hint explains a drum's first wrong beat, and is a
// step towards the known solution or makes room for one, so following them always ends in a win.
import ./attempt { Attempt, pins_needed }
import ./card { Card, agree_forever, is_followed }
import ./wheels { Drum, Pin, Wheels }

pub type Hint =
  | unused(Pin)             // a regularity of the card, as the pin that would make use of it
  | clash(Pin, beat: Size)  // a pin of the player's that goes against the card on this beat
  | no_room(Pin, Reason)    // a pin to give up, since the budget is spent

// Why that's the pin to give up.
pub type Reason =
  | stray  // It isn't in the known solution.
  | idle   // It is, but its drum is right both with it and without it.

// All that the player may be told about a hint is so.
pub spec fn is_true(hint: Hint, attempt: Attempt) -> Bool {
  card = attempt.puzzle.card
  placed = attempt.wheels.pins
  solution = attempt.puzzle.known.pins
  match hint {
    // A regularity is new to the player and belongs to a solution, and there's room for its pin.
    :unused(pin) => not placed.has(pin)
      and solution.has(pin)
      and is_regularity(pin, card)
      and pins_needed(attempt.wheels, [pin]) <= attempt.puzzle.budget

    // A pin to pull is on the wheels, and is only the known solution's if it's idle.
    :clash(pin, beat) => placed.has(pin) and not solution.has(pin) and fights(pin, card, beat)
    :no_room(pin, :stray) =>
      placed.has(pin) and not solution.has(pin) and placed.size == attempt.puzzle.budget
    :no_room(pin, :idle) =>
      placed.has(pin) and is_idle(pin, attempt) and placed.size == attempt.puzzle.budget
  }
}

// It falls on the same beats each time the card goes round. A pulse is one that the card plays at
// least once, and a silence is one that it never breaks.
pub spec fn is_regularity(pin: Pin, card: Card) -> Bool {
  is_heard = any beat: Size {
    pin.meets(pin.hole.drum, beat) and card.plays(pin.hole.drum, beat)
  }

  card.length() % pin.hole.size == 0 and is_heard == (pin.action == :strike)
}

// The pin strikes a rest, or muffles a beat that the card plays.
pub spec fn fights(pin: Pin, card: Card, beat: Size) -> Bool {
  pin.meets(pin.hole.drum, beat) and card.plays(pin.hole.drum, beat) == (pin.action == :muffle)
}

// The pin's drum is right, and would go wrong without it.
spec fn is_needed(pin: Pin, attempt: Attempt) -> Bool {
  agree_forever(attempt.puzzle.card, attempt.wheels, pin.hole.drum)
    and not agree_forever(attempt.puzzle.card, attempt.wheels.without(pin.hole), pin.hole.drum)
}

// The pin's drum is right, and would be without it too.
spec fn is_idle(pin: Pin, attempt: Attempt) -> Bool {
  agree_forever(attempt.puzzle.card, attempt.wheels, pin.hole.drum)
    and agree_forever(attempt.puzzle.card, attempt.wheels.without(pin.hole), pin.hole.drum)
}

// A hint spoils a drum that's right only if no pin is idle, and the wrong drums have none but the
// known solution's.
pub spec fn protects_finished_drums(hint: Hint, attempt: Attempt) -> Bool {
  match hint {
    :unused(pin) | :clash(pin, _) =>
      not agree_forever(attempt.puzzle.card, attempt.wheels, pin.hole.drum)
    :no_room(pin, :stray) => not is_needed(pin, attempt) or every other in attempt.wheels.pins {
      not is_idle(other, attempt)
        and (attempt.puzzle.known.pins.has(other) or is_needed(other, attempt))
    }
    :no_room(pin, :idle) => not is_needed(pin, attempt)
  }
}

// Returns none if the drum is already right.
pub fn for_drum(attempt: Attempt, drum: Drum) -> Hint? {
  claim never panics
  claim terminates
  claim (result is none) == agree_forever(attempt.puzzle.card, attempt.wheels, drum)
  claim if result is some(hint) { is_true(hint, attempt) }
  claim if result is some(hint) { protects_finished_drums(hint, attempt) }
  claim if result is some(:unused(pin) | :clash(pin, _)) { pin.hole.drum == drum }

  // A pin of the known solution is given up only if each of the others would spoil a drum.
  claim if result is some(:no_room(_, :idle)) {
    every other in attempt.wheels.pins {
      attempt.puzzle.known.pins.has(other) or is_needed(other, attempt)
    }
  }

  hint = try explain_first_slip(attempt, drum)
  if hint is :unused(pin) and not has_room_for(attempt, pin) {
    proof one_is_a_stray(attempt.wheels, attempt.puzzle.known, pin)
    return make_room(attempt, drum)
  }

  hint
}

fn explain_first_slip(attempt: Attempt, drum: Drum) -> Hint? {
  wheels = attempt.wheels
  known = attempt.puzzle.known
  beat = try attempt.puzzle.card.first_slip(wheels, drum)
  if attempt.puzzle.card.plays(drum, beat) {
    if wheels.acting(:muffle, drum, beat) is some(pin) { return :clash(pin, beat) }
    :unused(
      known.acting(:strike, drum, beat) else panic("the solution strikes what the card plays")
    )
  } else {
    if known.acting(:muffle, drum, beat) is some(pin) { return :unused(pin) }
    :clash(wheels.acting(:strike, drum, beat) else panic("a drum that sounds was struck"), beat)
  }
}

fn has_room_for(attempt: Attempt, pin: Pin) -> Bool {
  attempt.wheels.pins.size < attempt.puzzle.budget or attempt.wheels.is_filled(pin.hole)
}

// Wheels that have as many pins as the solution, but lack one of its own, have some other pin.
proof fn one_is_a_stray(wheels: Wheels, known: Wheels, missing: Pin) {
  require known.pins.size <= wheels.pins.size, known.pins.has(missing), not wheels.pins.has(missing)
  claim wheels.pins.any(pin => not known.pins.has(pin))

  if wheels.pins.all(pin => known.pins.has(pin)) { pigeonhole(wheels.pins, pin => pin, known.pins) }
}

// Chooses the pin to give up, when the budget is spent and a pin of the known solution is missing.
fn make_room(attempt: Attempt, mending: Drum) -> Hint {
  strays = attempt.wheels.pins.filter(pin => not attempt.puzzle.known.pins.has(pin))

  // The first choice is a stray that no finished drum needs.
  harmless = strays.filter(pin => role_of(pin, attempt) != :needed)
  if choose_stray(harmless, attempt, mending) is some(pin) { return :no_room(pin, :stray) }

  // The second is an idle pin, by drum, then by wheel, then by notch.
  idle = attempt.wheels.pins.filter(pin => role_of(pin, attempt) == :idle)
  if idle.min_by(pin => (Int(pin.hole.drum), pin.hole.size, pin.hole.notch)) is some(pin) {
    return :no_room(pin, :idle)
  }

  // As a last resort, a finished drum has to come apart.
  pin = choose_stray(strays, attempt, mending)
    else panic("a spent budget that lacks a pin of the solution has some other pin")
  :no_room(pin, :stray)
}

// Prefers a drum that has more than its share of pins, and then the drum that's being mended. That
// leaves alone a drum which the player has solved in their own way at no extra cost.
fn choose_stray(strays: [Pin], attempt: Attempt, mending: Drum) -> Pin? {
  strays.min_by(pin => {
    drum = pin.hole.drum
    (pins_on(attempt.wheels, drum) <= pins_on(attempt.puzzle.known, drum), drum != mending)
  })
}

fn pins_on(wheels: Wheels, drum: Drum) -> Int { wheels.pins.count(pin => pin.hole.drum == drum) }

// What a pin does for its drum. Only a drum that's right has idle or needed pins.
type Role = on_wrong_drum | idle | needed

fn role_of(pin: Pin, attempt: Attempt) -> Role {
  claim (result == :idle) == is_idle(pin, attempt)
  claim (result == :needed) == is_needed(pin, attempt)

  card = attempt.puzzle.card
  drum = pin.hole.drum
  if card.first_slip(attempt.wheels, drum) is not none { return :on_wrong_drum }
  if card.first_slip(attempt.wheels.without(pin.hole), drum) is none { :idle } else { :needed }
}

// A hint for this drum if it needs one, or else for another. Returns none once the puzzle is won.
pub fn starting_with(attempt: Attempt, preferred: Drum) -> Hint? {
  claim never panics
  claim terminates
  claim (result is none)
    == every drum: Drum { agree_forever(attempt.puzzle.card, attempt.wheels, drum) }
  claim if result is some(hint) { is_true(hint, attempt) }
  claim if result is some(hint) { protects_finished_drums(hint, attempt) }
  claim every drum: Drum {
    if is_followed(drum, attempt.puzzle.card, attempt.wheels, preferred) {
      result == for_drum(attempt, drum)
    }
  }

  slip = try attempt.puzzle.card.followed_slip(attempt.wheels, preferred)
  for_drum(attempt, slip.drum)
}
