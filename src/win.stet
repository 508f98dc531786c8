// A win on a card, and which of two is the better.
import ./wheels { Wheels }

// From the least to the most.
pub type Help = unaided | hints | answer

// It keeps the pins and not just their number, so that a record can be checked against its card.
pub data Win { wheels: Wheels, help: Help }

pub fn Win.beats(self, other: Win) -> Bool {
  // Less help is better, and then fewer pins.
  claim result
    == if @help == other.help {
      @wheels.pins.size < other.wheels.pins.size
    } else {
      @help == :unaided or other.help == :answer
    }

  (Int(@help), @wheels.pins.size) < (Int(other.help), other.wheels.pins.size)
}

// How a win compares with the record that its card had. `pins` is how many that record took.
pub type Standing =
  | first_win
  | beats_record(pins: Size)
  | shorter_with_more_help(pins: Size)
  | no_better

pub fn Win.standing(self, record: Win?) -> Standing {
  best = record else return :first_win
  pins = best.wheels.pins.size
  if @beats(best) { return :beats_record(pins) }
  if @wheels.pins.size < pins { :shorter_with_more_help(pins) } else { :no_better }
}
