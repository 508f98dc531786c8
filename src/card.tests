import ./helpers { rhythm }
import ./wheels { Action, Pin, muffle, strike }

fn card_of(pins: [Pin]) -> Card { Card.punched_by(Wheels.of(pins)) }

test "a wheel that matches the first time round can still drift" {
  card = card_of([strike(:snare, 12, 3), strike(:snare, 12, 8)])
  five = Wheels.of([strike(:snare, 5, 3)])
  expect rhythm(five, :snare, 12) == "..x....x...."
  expect card.first_slip(five, :snare) == 12
  expect not card.is_played_by(five)
}

test "wheels that come into step early are still held to the whole card" {
  card = card_of([strike(:bass, 3, 1), muffle(:bass, 12, 10)])
  expect card.first_slip(Wheels.of([strike(:bass, 3, 1)]), :bass) == 9
}

test "any wheels that play the card will do, even of a size that doesn't divide it" {
  card = card_of([strike(:bass, 2, 1)])
  expect card.is_played_by(Wheels.of([strike(:bass, 4, 1), strike(:bass, 4, 3)]))
  expect card.is_played_by(Wheels.of([strike(:bass, 2, 1), muffle(:snare, 7, 1)]))
}

test "a drum that the card leaves out has to stay silent" {
  card = card_of([strike(:bass, 2, 1)])
  expect card.drums() == [:bass]
  expect not card.is_played_by(Wheels.of([strike(:bass, 2, 1), strike(:cymbal, 11, 11)]))
}

// Plays each pin along a strip that's long enough for any wheels to come into step.
fn strip(wheels: Wheels, drum: Drum) -> List<Bool> {
  var beats = List.filled(27_720, false)
  for action in [Action.strike, :muffle] {
    for pin in wheels.pins.filter(pin => pin.action == action and pin.hole.drum == drum) {
      var beat = pin.hole.notch
      while beat < beats.size {
        beats[beat] = action == :strike
        beat += pin.hole.size
      }
    }
  }

  beats
}

test "the judge agrees with a plain model" (shared_pins: [Pin; 3], ours: Pin, theirs: Pin) {
  maker = Wheels.of(shared_pins + [ours])
  player = Wheels.of(shared_pins + [theirs])
  card = Card.punched_by(maker)
  for drum in Drum.all {
    wanted = strip(maker, drum)
    played = strip(player, drum)
    expect card.first_slip(player, drum)
      == List.filled_by(wanted.size, beat => wanted[beat] == played[beat]).find(false)
  }
}
