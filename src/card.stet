// The punched card, which is the rhythm to rebuild, and the judge that compares wheels with it.
import ./wheels { Drum, Length, Wheels, longest_cycle, repeats }

data Row { bass: Bool, snare: Bool, cymbal: Bool }

// One row for each beat. A card is a loop, so its first row follows its last.
pub type Card { rows: List<Row> } where 1 <= rows.size <= longest_cycle

pub fn Card.length(self) -> Length { @rows.size }

// The beats of the first time round.
pub fn Card.beats(self) -> List<Size> { List.filled_by(@length(), beat => beat) }

pub fn Card.plays(self, drum: Drum, beat: Size) -> Bool {
  row = @rows[beat % @rows.size]
  match drum {
    :bass => row.bass
    :snare => row.snare
    :cymbal => row.cymbal
  }
}

// The drums that the card plays at least once.
pub fn Card.drums(self) -> List<Drum> {
  claim every drum: Drum {
    result.has(drum) == any beat: Size { @plays(drum, beat) }
  }

  prove every drum: Drum {
    every beat: Size {
      if @plays(drum, beat) { @plays(drum, @beats()[beat % @length()]) }
    }
  }

  Drum.all.filter(drum => @beats().any(beat => @plays(drum, beat)))
}

// The wheels play the card on this drum, however long the organ runs.
pub spec fn agree_forever(card: Card, wheels: Wheels, drum: Drum) -> Bool {
  every beat: Size { wheels.sounds(drum, beat) == card.plays(drum, beat) }
}

// It's enough to listen until the card and all the wheels come back into step.
proof fn agree_after_one_cycle(card: Card, wheels: Wheels, drum: Drum, cycle: Length) {
  require cycle % card.length() == 0, wheels.are_in_step(cycle)
  require every beat in 0..cycle { wheels.sounds(drum, beat) == card.plays(drum, beat) }
  claim agree_forever(card, wheels, drum)

  prove every beat: Size { wheels.sounds(drum, beat) == card.plays(drum, beat) } by {
    repeats(wheels, cycle, drum, beat)
  }
}

// Punches a card with one full cycle of these wheels.
pub fn Card.punched_by(wheels: Wheels) -> Card {
  claim every drum: Drum { agree_forever(result, wheels, drum) }
  claim result.length() == wheels.cycle()

  rows = List.filled_by(wheels.cycle(), beat => Row {
    bass: wheels.sounds(:bass, beat),
    snare: wheels.sounds(:snare, beat),
    cymbal: wheels.sounds(:cymbal, beat),
  })

  card = Card { rows }
  prove every drum: Drum { agree_forever(card, wheels, drum) } by {
    agree_after_one_cycle(card, wheels, drum, card.length())
  }

  card
}

// Returns the first beat on which the wheels get this drum wrong, or none if they never do.
pub fn Card.first_slip(self, wheels: Wheels, drum: Drum) -> Size? {
  claim (result is none) == agree_forever(self, wheels, drum)
  claim if result is some(slip) { wheels.sounds(drum, slip) != @plays(drum, slip) }
  claim if result is some(slip) {
    every beat in 0..slip { wheels.sounds(drum, beat) == @plays(drum, beat) }
  }

  cycle = wheels.cycle(@length())
  for beat in 0..cycle {
    if wheels.sounds(drum, beat) != @plays(drum, beat) { return beat }
  }

  proof agree_after_one_cycle(self, wheels, drum, cycle)
  none
}

// The hints and the board follow the drum that the player is working on. While that's right, they
// follow the first that's wrong.
pub spec fn is_followed(drum: Drum, card: Card, wheels: Wheels, working_on: Drum) -> Bool {
  if not agree_forever(card, wheels, working_on) { return drum == working_on }
  not agree_forever(card, wheels, drum) and every earlier: Drum {
    if Int(earlier) < Int(drum) { agree_forever(card, wheels, earlier) }
  }
}

pub data Slip { drum: Drum, beat: Size }

// Returns the followed drum and its first wrong beat, or none if the wheels play the card.
pub fn Card.followed_slip(self, wheels: Wheels, working_on: Drum) -> Slip? {
  claim (result is none) == every drum: Drum { agree_forever(self, wheels, drum) }
  claim if result is some(slip) {
    is_followed(slip.drum, self, wheels, working_on) and @first_slip(wheels, slip.drum) == slip.beat
  }

  if @first_slip(wheels, working_on) is some(beat) { return Slip { drum: working_on, beat } }
  for drum in Drum.all {
    if drum != working_on and @first_slip(wheels, drum) is some(beat) { return Slip { drum, beat } }
  }

  none
}

pub fn Card.is_played_by(self, wheels: Wheels) -> Bool {
  claim result == every drum: Drum { agree_forever(self, wheels, drum) }

  Drum.all.all(drum => @first_slip(wheels, drum) is none)
}
