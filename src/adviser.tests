import ./helpers {
  Position, attempt_with, model_acts, model_cycle, model_drum_slip, model_sounds, most_hinted_moves,
  on_tune,
}
import ./puzzle { Puzzle }
import ./tunes
import ./wheels { Wheels, muffle, strike }

// The nudge, and the replies to asking twice, about the snare in "The Missing Step".
fn advice(pins: [Pin]) -> List<Text> {
  var attempt = on_tune(3, [strike(:bass, 5, 1)] + pins), adviser = Adviser.new()
  adviser.listen_to(:snare)
  [adviser.nudge(attempt) else "no nudge"] + adviser.ask(edit attempt) + adviser.ask(edit attempt)
}

test "a pulse, with its exceptions" {
  expect advice([]) == [
    "The snare has a steady pulse that you haven't used. Type hint for more.",
    "A pulse in the snare comes round every 2 beats. Look at: fold snare 2",
    "Ask again for the move.",
    "The snare sounds every 2 beats, starting on beat 2, but is muffled on:",
    "  6",
    "Try: strike snare 2 2",
  ]
}

test "a silence" {
  expect advice([strike(:snare, 2, 2)]) == [
    "The snare has a regular silence that you haven't used. Type hint for more.",
    "A silence in the snare comes round every 5 beats. Look at: fold snare 5",
    "Ask again for the move.",
    "The snare is silent every 5 beats, starting on beat 1.",
    "Try: muffle snare 5 1",
  ]
}

test "a pin that fights the card" {
  expect advice([muffle(:snare, 3, 2)]) == [
    "One of your snare pins is fighting the card. Type hint for more.",
    "Listen to the snare on beat 2.",
    "Ask again for the move.",
    "Wheel 3 muffles the snare on beat 2, where the card plays.",
    "Try: pull snare 3 2",
  ]
  expect advice([strike(:snare, 2, 2), strike(:snare, 4, 3)])
    .has("Wheel 4 strikes the snare on beat 3, where the card rests.")
}

test "no pins left" {
  expect advice([strike(:snare, 10, 2), strike(:snare, 10, 4), strike(:snare, 10, 8)]) == [
    "You're out of pins, so one will have to come out. Type hint for more.",
    "A pin on wheel 10 could be better spent.",
    "Ask again for the move.",
    "The solution I know does without one of your snare pins.",
    "Try: pull snare 10 2",
  ]
}

test "a puzzle that's won" {
  expect advice([strike(:snare, 2, 2), muffle(:snare, 10, 6)])[..2]
    == ["no nudge", "You need no hint: the organ is playing the card."]
}

// The beats on which this pin comes round and the card plays, or else rests, counted from 1.
fn beats_of(card: [Pin], pin: Pin, is_played: Bool) -> List<Int> {
  drum = pin.hole.drum
  List
    .filled_by(model_cycle(card + [pin]), beat => beat)
    .filter(beat => model_acts([pin], pin.action, drum, beat))
    .filter(beat => model_sounds(card, drum, beat) == is_played)
    .map(beat => beat + 1)
}

// Takes the pin from the line that the player is told to type, and checks every other word against
// that pin and the model's card. Returns the move.
fn expect_true_words(edit attempt: Attempt, drum: Drum) -> command.Command? {
  (card, placed) = (attempt.puzzle.known.pins, attempt.wheels.pins)
  var adviser = Adviser.new()
  adviser.listen_to(drum)
  nudge = try adviser.nudge(attempt)
  [clue, "Ask again for the move."] = adviser.ask(edit attempt) else panic("the clue comes first")
  reply = adviser.ask(edit attempt)
  expect reply.all(line => line.size <= 80)
  said = reply[..reply.size - 1].join(" ").words().list().join(" ")
  line = reply[reply.size - 1].strip_prefix("Try: ") else panic("no move is given")
  move = command.parse(line) catch _ { panic("the move can't be typed") }

  match move {
    :place([pin]) => {
      (name, size) = (pin.hole.drum.name, pin.hole.size)
      when = "every {size} beats, starting on beat {pin.hole.notch + 1}"
      rests = beats_of(card, pin, is_played: false).map(beat => "{beat}").join(" ")
      is_heard = not beats_of(card, pin, is_played: true).is_empty()
      expect not placed.has(pin) and is_heard == (pin.action == :strike)
      (manner, what) = if is_heard { ("steady", "pulse") } else { ("regular", "silence") }
      expect nudge.starts_with("The {name} has a {manner} {what} that you haven't used.")
      expect clue
        == "A {what} in the {name} comes round every {size} beats. Look at: fold {name} {size}"
      expect said
        == if not is_heard {
          "The {name} is silent {when}."
        } else if rests == "" {
          "The {name} sounds {when}."
        } else {
          "The {name} sounds {when}, but is muffled on: {rests}"
        }
    }
    :pull([hole]) => {
      pin = placed.first_where(pin => pin.hole == hole) else panic("that hole is empty")
      name = hole.drum.name
      if clue.strip_prefix("Listen to the {name} on beat ") is some(rest) {
        beat = rest.trim_suffix(".").to_int() else panic("no beat is named")
        expect nudge.starts_with("One of your {name} pins is fighting the card.")
        expect model_acts([pin], pin.action, hole.drum, beat - 1)
        is_played = model_sounds(card, hole.drum, beat - 1)
        expect is_played == (pin.action == :muffle)
        expect said
          == "Wheel {hole.size} {pin.action.name}s the {name} on beat {beat}, "
            + if is_played { "where the card plays." } else { "where the card rests." }
      } else {
        expect placed.size == attempt.puzzle.budget
        expect nudge.starts_with("You're out of pins")
        expect clue == "A pin on wheel {hole.size} could be better spent."
        if card.has(pin) {
          expect said == "The {name} matches the card without one of its pins."
          expect model_drum_slip(card, placed.filter(other => other != pin), hole.drum) is none
        } else {
          expect said == "The solution I know does without one of your {name} pins."
        }
      }
    }
    else => panic("a hint places or pulls one pin")
  }

  move
}

fn expect_true_words_until_won(take attempt: Attempt, drum: Drum) {
  for _ in 0..most_hinted_moves(attempt) {
    move = expect_true_words(edit attempt, drum) else break
    if move is :place(pins) { attempt.place(pins) }
    if move is :pull(holes) { attempt.pull(holes) }
  }

  expect attempt.is_won()
}

test "every word of every hint is true, from a mess to a win" (position: Position, drum: Drum) {
  expect_true_words_until_won(position.attempt(spare_pins: each(0, 3)), drum)
}

test "every word of every hint is true, from empty wheels to a win" {
  expect_true_words_until_won(Attempt.new(tunes.book[each(0..tunes.book.size)].puzzle()), :bass)
}

type Divisor = Int where 2 <= it <= 6 and 12 % it == 0
data Pulse { size: Divisor, notch: u8 }

fn Pulse.pin(self, drum: Drum) -> Pin { strike(drum, @size, Int(@notch) % @size + 1) }

// The bass and snare are copied onto wheel 12, which leaves the answer's muffles with nothing to
// do.
test "every word of every hint is true, from drums with idle pins to a win" (
  pulses: [[Pulse; 3]; 2],
) {
  var known: List<Pin> = [strike(:cymbal, 4, 1), strike(:cymbal, 3, 1)], placed = List<Pin>()
  for at, [first, second, third] in pulses {
    drum = Drum.all[at]
    silence = Pin { ..third.pin(drum), action: :muffle }
    known += [first.pin(drum), second.pin(drum), silence]
    placed.push(silence)
    for beat in 0..12 {
      if model_sounds(known, drum, beat) { placed.push(strike(drum, 12, beat + 1)) }
    }
  }

  solution = Wheels.of(known)
  puzzle = Puzzle.new(solution, u8(max(placed.size - solution.pins.size, 0)))
  expect_true_words_until_won(attempt_with(puzzle, placed), :cymbal)
}

test "a long list of exceptions wraps, and none is lost" {
  known = [strike(:bass, 2, 1), muffle(:bass, 3, 2), muffle(:bass, 5, 2), muffle(:bass, 7, 2)]
  expect_true_words_until_won(Attempt.new(Puzzle.new(Wheels.of(known), 0)), :bass)
}
