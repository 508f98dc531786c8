// A card to rebuild, with the pins that the player may spend on it.
import ./card { Card, agree_forever }
import ./wheels { Drum, Wheels }

pub type Puzzle { pub readonly card: Card, pub readonly known: Wheels, pub readonly budget: Int }
  // Every puzzle can be won: the known solution plays the card, and fits in the budget.
  claim every drum: Drum { agree_forever(@card, @known, drum) }
  claim @known.pins.size <= @budget

  // Its wheels fit the card, so what a hint says of one round is true of them all.
  claim @known.are_in_step(@card.length())

// The card is punched from the solution, so there's no way to make a puzzle without one.
pub fn Puzzle.new(take known: Wheels, spare_pins: u8) -> Puzzle {
  Puzzle { card: Card.punched_by(known), budget: known.pins.size + spare_pins, known }
}
