import ./helpers { attempt_with, attempt_with_mess, most_hinted_moves, on_tune }
import ./puzzle { Puzzle }
import ./tunes
import ./wheels { muffle, strike }

// Its solution is bass 5 1, and snare 2 2 muffled by 5 1. Its budget is four.
const missing_step = 3

test "a pulse comes before the silence that trims it, and a drum that's right needs no hint" {
  bass = on_tune(missing_step, [strike(:bass, 10, 1), strike(:bass, 10, 6)])
  expect for_drum(bass, :bass) is none
  expect starting_with(bass, :bass) == :unused(strike(:snare, 2, 2))
  expect starting_with(on_tune(missing_step, [strike(:snare, 2, 2)]), :snare)
    == :unused(muffle(:snare, 5, 1))
}

test "a pin that goes against the card is blamed, even past the card's end" {
  expect for_drum(on_tune(missing_step, [muffle(:snare, 3, 2)]), :snare)
    == :clash(muffle(:snare, 3, 2), 1)
  expect for_drum(on_tune(missing_step, [strike(:bass, 5, 1), strike(:bass, 11, 1)]), :bass)
    == :clash(strike(:bass, 11, 1), 11)
}

test "with no pins left, the drum that took too many gives one up" {
  attempt = on_tune(missing_step, [
    strike(:snare, 10, 2),
    strike(:bass, 10, 1),
    strike(:bass, 10, 6),
    strike(:bass, 5, 1),
  ])
  expect for_drum(attempt, :snare) == :no_room(strike(:bass, 10, 1), :stray)
}

test "with no pins left, a drum that's right keeps the pins that it needs" {
  // The bass is right, at the cost of the spare pin.
  bass = [strike(:bass, 10, 1), strike(:bass, 10, 6)]
  misplaced = strike(:snare, 2, 1)
  expect for_drum(on_tune(missing_step, bass + [misplaced, muffle(:snare, 5, 1)]), :snare)
    == :no_room(misplaced, :stray)

  idle = muffle(:bass, 5, 2)
  expect for_drum(on_tune(missing_step, bass + [idle, strike(:snare, 2, 2)]), :snare)
    == :no_room(idle, :stray)
}

test "if a finished drum has to come apart, it's the one that took too many pins" {
  // In "The Dappled Gray", this snare costs no more than the known one, and this bass one pin more.
  snare = [strike(:snare, 2, 2), muffle(:snare, 10, 6)]
  bass = [strike(:bass, 4, 1), strike(:bass, 10, 1), strike(:bass, 10, 6), muffle(:bass, 10, 9)]
  attempt = on_tune(6, snare[..] + bass, spare_pins: 0)
  expect for_drum(attempt, :cymbal) == :no_room(strike(:bass, 10, 1), :stray)
}

test "idle pins are given up by drum, then by wheel, then by notch" {
  idle = [muffle(:bass, 4, 4), muffle(:bass, 6, 2), muffle(:bass, 6, 4), muffle(:snare, 2, 1)]
  left = idle[each(0..4)..]
  known = Wheels.of(left + [strike(:bass, 2, 1), strike(:cymbal, 3, 1)])
  placed = left.reversed() + [strike(:bass, 4, 1), strike(:bass, 4, 3)]
  attempt = attempt_with(Puzzle.new(known, 0), placed)
  expect for_drum(attempt, :cymbal) == :no_room(left[0], :idle)
}

fn follow_hints(take puzzle: Puzzle, mess: [Pin], preferred: Drum) {
  var attempt = attempt_with_mess(puzzle, mess)
  for _ in 0..most_hinted_moves(attempt) {
    match starting_with(attempt, preferred) else break {
      :unused(pin) => attempt.place([pin])
      :clash(pin, _) | :no_room(pin, _) => attempt.pull([pin.hole])
    }
  }

  expect attempt.is_won()
}

test "following the hints wins a tune from any mess" (number: u8, mess: List<Pin>, drum: Drum) {
  follow_hints(tunes.book[Int(number) % tunes.book.size].puzzle(), mess, drum)
}

test "following the hints wins any puzzle" (known: [Pin; 4], mess: [Pin; 4], drum: Drum) {
  follow_hints(Puzzle.new(Wheels.of(known), 0), mess, drum)
}

test "following the hints wins when every pin is in the right hole but of the wrong kind" {
  tune = tunes.book[each(0..tunes.book.size)]
  mess = tune.pins.map(pin => Pin {
    ..pin,
    action: if pin.action == :strike { :muffle } else { :strike },
  })

  follow_hints(tune.puzzle(), mess, :bass)
}

test "following the hints wins, though a pin has to go in, come out idle and go in again" {
  snare = [strike(:snare, 12, 1), strike(:snare, 12, 2), strike(:snare, 12, 4)]
  known = Wheels.of(snare[..] + [strike(:bass, 2, 1), muffle(:bass, 4, 3)])
  follow_hints(Puzzle.new(known, 0), [1, 3, 5, 9].map(notch => strike(:bass, 12, notch)), :bass)
}

test "with no pins left, a pin of the wrong kind is swapped and none is given up" {
  attempt = on_tune(missing_step, [
    strike(:bass, 10, 1),
    strike(:bass, 10, 6),
    strike(:snare, 5, 1),
    strike(:snare, 2, 2),
  ])
  expect for_drum(attempt, :snare) == :unused(muffle(:snare, 5, 1))
}
