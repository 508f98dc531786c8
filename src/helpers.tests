import ./attempt { Attempt }
import ./command { TuneIndex }
import ./puzzle { Puzzle }
import ./tunes
import ./wheels { Action, Drum, Pin, Wheels }

// The pins go in as one move, so they have to fit the budget.
pub fn attempt_with(take puzzle: Puzzle, pins: [Pin]) -> Attempt {
  var attempt = Attempt.new(puzzle)
  if not pins.is_empty() { attempt.place(pins) }
  attempt
}

// The same, on the tune that the player knows by this number. `spare_pins` replaces the tune's own.
pub fn on_tune(number: Int, pins: [Pin], spare_pins: u8? = none) -> Attempt {
  tune = tunes.book[number - 1]
  attempt_with(Puzzle.new(Wheels.of(tune.pins), spare_pins else tune.spare_pins), pins)
}

// The pins go in one by one, and any that's refused is left out.
pub fn attempt_with_mess(take puzzle: Puzzle, mess: [Pin]) -> Attempt {
  var attempt = Attempt.new(puzzle)
  for pin in mess {
    attempt.place([pin]) catch :over_budget(_, _) | :no_change {}
  }

  attempt
}

// Following the hints wins within this many moves, as hints_win.stet explains and proves.
pub fn most_hinted_moves(attempt: Attempt) -> Int {
  (attempt.wheels.pins.size + 1) * (2 * attempt.puzzle.known.pins.size + 1)
}

// What a drum plays in its first beats, such as "x..x..".
pub fn rhythm(wheels: Wheels, drum: Drum, beats: Size) -> Text {
  List.filled_by(beats, beat => if wheels.sounds(drum, beat) { "x" } else { "." }).join("")
}

// A plain model of the organ, which shares no code with the real one. A card is the pins that
// punched it.

pub fn model_acts(pins: [Pin], action: Action, drum: Drum, beat: Int) -> Bool {
  pins.any(pin => {
    pin.action == action and pin.hole.drum == drum and (beat - pin.hole.notch) % pin.hole.size == 0
  })
}

pub fn model_sounds(pins: [Pin], drum: Drum, beat: Int) -> Bool {
  model_acts(pins, :strike, drum, beat) and not model_acts(pins, :muffle, drum, beat)
}

pub fn model_cycle(pins: [Pin]) -> Int {
  var cycle = 1
  for pin in pins { cycle = cycle / cycle.gcd(pin.hole.size) * pin.hole.size }
  cycle
}

pub fn model_slip(card: [Pin], placed: [Pin]) -> Int? {
  for beat in 0..model_cycle(card + placed) {
    if Drum.all.any(drum => model_sounds(card, drum, beat) != model_sounds(placed, drum, beat)) {
      return beat
    }
  }

  none
}

pub fn model_drum_slip(card: [Pin], placed: [Pin], drum: Drum) -> Int? {
  for beat in 0..model_cycle((card + placed).filter(pin => pin.hole.drum == drum)) {
    if model_sounds(card, drum, beat) != model_sounds(placed, drum, beat) { return beat }
  }

  none
}

// Returns none if every drum is right.
pub fn model_followed(card: [Pin], placed: [Pin], working_on: Drum) -> Drum? {
  for drum in [working_on, :bass, :snare, :cymbal] {
    if model_drum_slip(card, placed, drum) is not none { return drum }
  }

  none
}

type Few = List<Pin> where it.size <= 4

// A tune's solution, less a few pins and plus a few others. Wholly random pins would nearly always
// go wrong within a beat or two.
pub data Position { tune: TuneIndex, left_out: List<u8>, added: Few }

pub fn Position.attempt(self, spare_pins: u8) -> Attempt {
  solution = tunes.book[@tune].pins
  left_out = @left_out.first_items(3).map(number => solution[Int(number) % solution.size])
  mess = solution.filter(pin => not left_out.has(pin)) + @added
  attempt_with_mess(Puzzle.new(Wheels.of(solution), spare_pins), mess)
}
