// Makes up new puzzles. The same level and number always give the same one.
import random { Rng }
import ./card { Card }
import ./puzzle { Puzzle }
import ./wheels { Action, Drum, Hole, Pin, WheelSize, Wheels, smallest_wheel }

// The pins are for each drum.
pub table Level | drums: Size | strikes: Size | muffles: Size | spare_pins: u8 {
  easy          | 2           | 1             | 1             | 2
  medium        | 3           | 2             | 1             | 1
  hard          | 3           | 2             | 2             | 0
}

// The sets of wheels to compose for. They make cards of 12 to 24, 20 to 42 and 60 to 120 beats.
// Each wheel of a set must be usable in a part that's worth solving, or composing would never end.
fn racks(level: Level) -> List<List<WheelSize>> {
  match level {
    :easy => [[3, 4], [2, 7], [3, 5], [2, 9], [4, 5], [3, 7], [3, 8]]
    :medium => [[4, 5, 10], [3, 4, 8], [2, 3, 5], [3, 5, 6], [3, 4, 9], [4, 5, 8], [2, 3, 7]]
    :hard => [[3, 4, 5], [4, 5, 6], [2, 5, 7], [4, 8, 9], [3, 4, 7], [3, 5, 7], [3, 5, 8]]
  }
}

pub fn compose(level: Level, number: Int) -> Puzzle {
  var rng = random.stream(number, Int(level))
  choices = racks(level)
  rack = choices[rng.below(choices.size)]
  Puzzle.new(compose_for(edit rng, level, rack), level.spare_pins)
}

fn compose_for(edit rng: Rng, level: Level, rack: [WheelSize]) -> Wheels {
  // A card that left a wheel out could come out short, so it's composed again.
  loop {
    var pins = List<Pin>()
    for drum in Drum.all[..level.drums] { pins += compose_part(edit rng, level, rack, drum) }
    if rack.all(size => pins.any(pin => pin.hole.size == size)) { return Wheels.of(pins) }
  }
}

// Scatters pins for one drum until they make a part that's worth solving.
fn compose_part(edit rng: Rng, level: Level, rack: [WheelSize], drum: Drum) -> List<Pin> {
  actions = List.filled(level.strikes, Action.strike) + List.filled(level.muffles, Action.muffle)
  loop {
    var wheels = Wheels.new()
    for action in actions {
      size = rack[rng.below(rack.size)]
      wheels.put(Pin { action, hole: Hole { drum, size, notch: rng.below(size) } })
    }

    if wheels.pins.size == actions.size and is_worth_solving(wheels, drum) { return wheels.pins }
  }
}

fn is_worth_solving(wheels: Wheels, drum: Drum) -> Bool {
  card = Card.punched_by(wheels)
  is_lively(card, drum)
    and is_irregular(card, drum)
    and wheels.pins.all(pin => earns_its_place(card, wheels, pin))
}

// The drum sounds on a sixth to three fifths of the beats.
fn is_lively(card: Card, drum: Drum) -> Bool {
  hits = card.beats().count(beat => card.plays(drum, beat))
  6 * hits >= card.length() and 5 * hits <= 3 * card.length()
}

// The part takes a while to repeat, so that it can't just be copied onto a small wheel.
fn is_irregular(card: Card, drum: Drum) -> Bool {
  for period in 1..12 {
    if card.beats().all(beat => card.plays(drum, beat) == card.plays(drum, beat + period)) {
      return false
    }
  }

  true
}

// The pin is needed, and no smaller wheel could carry it. So a hint gives the plainest regularity.
fn earns_its_place(card: Card, wheels: Wheels, pin: Pin) -> Bool {
  others = wheels.pins.filter(other => other != pin)
  if card.is_played_by(Wheels.of(others)) { return false }
  for size in smallest_wheel..pin.hole.size {
    if pin.hole.size % size != 0 { continue }
    moved = Pin { ..pin, hole: Hole { ..pin.hole, size, notch: pin.hole.notch % size } }
    if card.is_played_by(Wheels.of(copy others + [moved])) { return false }
  }

  true
}
