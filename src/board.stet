// Draws the card, with what the wheels play under it.
import ./attempt { Attempt }
import ./card { Card, agree_forever, is_followed }
import ./hint
import ./wheels { Action, Drum, Pin, WheelSize, Wheels, largest_wheel, smallest_wheel }

// With these two, a line fits in 80 columns.
const label_width = 17
const strip_width = 60

fn card_mark(card: Card, drum: Drum, beat: Size) -> Str {
  if card.plays(drum, beat) { "x" } else { "." }
}

// A strike that's muffled shows as o, so that the player can see the muffle at work.
fn organ_mark(wheels: Wheels, drum: Drum, beat: Size) -> Str {
  claim (result == "x") == wheels.sounds(drum, beat)

  if wheels.sounds(drum, beat) { return "x" }
  if wheels.acting(:strike, drum, beat) is none { "." } else { "o" }
}

fn slip_mark(card: Card, wheels: Wheels, drum: Drum, beat: Size) -> Str {
  if wheels.sounds(drum, beat) == card.plays(drum, beat) { " " } else { "^" }
}

table pin_mark(action: Action) -> Str {
  :strike => "s"
  :muffle => "m"
}

// The beats that are drawn side by side, and how many columns each gets.
data Strip { from: Size, to: Size, cell_width: Size }

fn Strip.cells(self, mark: fn(Size) -> Str) -> Text {
  var cells = ""
  for beat in @from..@to { cells.add(mark(beat).pad_end(@cell_width)) }
  cells
}

fn Strip.row(self, label: Str, mark: fn(Size) -> Str) -> Text {
  (label.pad_end(label_width) + @cells(mark)).trim_end()
}

// Numbers every beat if there's room, or else every fifth or tenth. A number starts over its beat.
fn Strip.ruler(self) -> Text {
  widest = "{@to}".size
  step = if widest < @cell_width { 1 } else if widest < 5 * @cell_width { 5 } else { 10 }
  var line = "beat".pad_end(label_width)
  for beat in @from..@to by step { line.add("{beat + 1}".pad_end(step * @cell_width)) }
  line.trim_end()
}

// The card's row, the player's row, the wrong beats, and a row for each wheel that reaches the
// drum.
fn Strip.drum_rows(self, card: Card, wheels: Wheels, drum: Drum) -> List<Text> {
  var lines: List<Text> = [
    @row(drum.name.pad_end(7) + "card", beat => card_mark(card, drum, beat)),
    @row("       yours", beat => organ_mark(wheels, drum, beat)),
  ]

  // Before a drum's first pin, the marks would only repeat the card.
  pins = wheels.pins.filter(pin => pin.hole.drum == drum)
  slips = @row("", beat => slip_mark(card, wheels, drum, beat))
  if not pins.is_empty() and not slips.is_empty() { lines.push(slips) }

  for size in smallest_wheel..=largest_wheel {
    on_wheel = pins.filter(pin => pin.hole.size == size)
    if on_wheel.is_empty() { continue }
    lines.push(@row("       wheel {size}", beat => {
      if on_wheel.first_where(pin => pin.meets(drum, beat)) is some(pin) {
        pin_mark(pin.action)
      } else {
        "-"
      }
    }))
  }

  lines
}

// This drum is right on each of the first so many beats.
spec fn drum_matches_for(card: Card, wheels: Wheels, drum: Drum, beats: Int) -> Bool {
  every beat: Size {
    if beat < beats { wheels.sounds(drum, beat) == card.plays(drum, beat) }
  }
}

spec fn match_for(card: Card, wheels: Wheels, beats: Int) -> Bool {
  every drum: Drum { drum_matches_for(card, wheels, drum, beats) }
}

// The earliest beat on which any drum is wrong.
fn earliest_slip(card: Card, wheels: Wheels) -> Size? {
  claim (result is none) == every drum: Drum { agree_forever(card, wheels, drum) }
  claim if result is some(slip) {
    match_for(card, wheels, slip) and not match_for(card, wheels, slip + 1)
  }

  Drum.all.filter_map(drum => card.first_slip(wheels, drum)).min()
}

// A round of the card, and the drums that are said to match on the beats before it.
data Round { start: Size, matching: Matching }
type Matching = every_drum | drum(Drum)

spec fn first_slips_in(round: Round, card: Card, wheels: Wheels, drum: Drum) -> Bool {
  drum_matches_for(card, wheels, drum, round.start)
    and not drum_matches_for(card, wheels, drum, round.start + card.length())
}

fn round_to_draw(card: Card, wheels: Wheels, working_on: Drum) -> Round {
  claim result.start % card.length() == 0

  // It holds the followed drum's first wrong beat, and names that drum unless they all match.
  claim every drum: Drum {
    if is_followed(drum, card, wheels, working_on) {
      first_slips_in(result, card, wheels, drum)
        and (result.matching == :drum(drum)) != match_for(card, wheels, result.start)
    }
  }

  // The player is never told that beats match when they don't.
  claim match result.matching {
    :every_drum => match_for(card, wheels, result.start)
    :drum(drum) => drum_matches_for(card, wheels, drum, result.start)
  }

  // If anything is wrong, the player can see a wrong beat.
  claim if every drum: Drum { agree_forever(card, wheels, drum) } {
    result.start == 0
  } else {
    any drum: Drum { first_slips_in(result, card, wheels, drum) }
  }

  slip = card.followed_slip(wheels, working_on)
    else return Round { start: 0, matching: :every_drum }
  start = slip.beat - slip.beat % card.length()
  if start > 0 and earliest_slip(card, wheels) is some(earliest) and earliest < start {
    Round { start, matching: :drum(slip.drum) }
  } else {
    Round { start, matching: :every_drum }
  }
}

fn drums_to_draw(card: Card, wheels: Wheels) -> List<Drum> {
  // A drum that's left out has no pins and nothing to play, so it hides no wrong beat.
  claim every drum: Drum {
    if not result.has(drum) {
      wheels.pins.all(pin => pin.hole.drum != drum) and agree_forever(card, wheels, drum)
    }
  }

  Drum.all.filter(drum => card.drums().has(drum) or wheels.pins.any(pin => pin.hole.drum == drum))
}

// A beat that a hint says to listen to is on the board, and is marked wrong on that drum.
pub proof fn shows_what_a_hint_names(attempt: Attempt, working_on: Drum) {
  spec card = attempt.puzzle.card
  spec wheels = attempt.wheels
  claim if hint.starting_with(attempt, working_on) is some(:clash(pin, beat)) {
    start = round_to_draw(card, wheels, working_on).start
    start <= beat < start + card.length()
      and drums_to_draw(card, wheels).has(pin.hole.drum)
      and slip_mark(card, wheels, pin.hole.drum, beat) == "^"
  }
}

// Draws the round that holds the followed drum's first wrong beat, or the first if the card is won.
pub fn draw(attempt: Attempt, working_on: Drum) -> List<Text> {
  card = attempt.puzzle.card
  wheels = attempt.wheels
  length = card.length()
  Round { start, matching } = round_to_draw(card, wheels, working_on)

  var lines = List<Text>()
  if start > 0 {
    so_far = match matching {
      :every_drum => "The first {start} beats match"
      :drum(drum) => "The {drum.name} matches for {start} beats"
    }

    lines.push("{so_far}, but then the wheels drift against the card.")
    lines.push("They must agree for {wheels.cycle(length)} beats, until all are back in step.")
    lines.push("")
  }

  drums = drums_to_draw(card, wheels)
  cell_width = (strip_width / length).clamp(1, 3)
  for from in start..start + length by strip_width {
    strip = Strip { from, to: min(from + strip_width, start + length), cell_width }
    lines.push(strip.ruler())
    for drum in drums { lines += strip.drum_rows(card, wheels, drum) + [""] }
  }

  lines.push("Pins: {wheels.pins.size} of {attempt.puzzle.budget}.")
  lines
}

// Wraps one drum's card around a wheel, a turn to a row. A beat that comes round with that wheel
// then shows as a column. What the player's wheels play is beside it.
pub fn fold(attempt: Attempt, drum: Drum, size: WheelSize) -> List<Text> {
  card = attempt.puzzle.card
  length = card.length()
  notches = List.filled_by(size, notch => "{notch + 1}".pad_end(3)).join("")
  var lines: List<Text> = [
    side_by_side("", "{drum.name} card", "yours", size),
    side_by_side("notch", notches, notches, size),
  ]

  for from in 0..length by size {
    turn = Strip { from, to: min(from + size, length), cell_width: 3 }
    wanted = turn.cells(beat => card_mark(card, drum, beat))
    played = turn.cells(beat => organ_mark(attempt.wheels, drum, beat))
    lines.push(side_by_side("{from + 1}", wanted, played, size))
  }

  if length % size != 0 {
    lines.push(
      "{size} doesn't divide {length}, so these columns shift each time the card goes round."
    )
  }

  lines
}

fn side_by_side(label: Str, left: Str, right: Str, size: WheelSize) -> Text {
  "{label.pad_start(5)}  {left.pad_end(max(3 * size, 12))}  {right}".trim_end()
}
