// The advice that a player gets on a move over the budget.
import random
import ./command { TuneIndex, line_to_place }
import ./game { Game }
import ./helpers { Position }
import ./player { game_at, line_for, play }
import ./wheels { Action, Drum, Hole, Pin }

test "a move with more different notches than the budget has to name fewer" {
  var game = Game.new()
  expect play(edit game, ["strike bass 12 1 2 3 4 5 6"])
    == "That makes 6 pins, and you have only 3. Name fewer notches."
  expect play(edit game, ["strike bass 12 1 2 3 4"])
    == "That makes 4 pins, and you have only 3. Name fewer notches."
  expect play(edit game, ["undo"]) == "There's nothing to undo."
  expect play(edit game, ["strike bass 12 1 5 9 9"]).contains("Pins: 3 of 3.")
}

test "a smaller move over the budget is told how many pins to pull" {
  var game = Game.new()
  expect play(edit game, ["strike bass 12 1 5 9", "strike snare 12 3 9"])
    == "That makes 5 pins, and you have only 3. Pull 2 other pins first."
  expect play(edit game, ["pull bass 12 1", "strike snare 12 3 9"])
    == "That makes 4 pins, and you have only 3. Pull 1 other pin first."
  expect play(edit game, ["pull bass 12 5", "strike snare 12 3 9"]).contains("Pins: 3 of 3.")
}

test "a full hole counts as a notch that's named, but needs no new pin" {
  var game = Game.new()
  expect play(edit game, ["strike bass 12 1 5", "strike snare 6 3", "muffle bass 12 1 5 9 9"])
    == "That makes 4 pins, and you have only 3. Pull 1 other pin first."
  expect play(edit game, ["strike bass 12 1 2 5 9"])
    == "That makes 5 pins, and you have only 3. Name fewer notches."
}

test "with the budget spent, swapping a pin in its hole can still win" {
  var game = Game.new()
  expect play(edit game, ["tune 3", "strike bass 10 1 6", "strike snare 5 1", "strike snare 2 2"])
    .contains("Pins: 4 of 4.\nThe snare has a regular silence that you haven't used.")
  expect play(edit game, ["muffle snare 5 1"]).ends_with("""
    Pins: 4 of 4.
    *** The carousel turns! All 10 beats match, and round they go again. ***
    It can be done with 3 pins, if you care to try.
    Type next for another tune.
    """)
}

test "a fill over the budget is told how many of the other drums' pins to pull" {
  var game = Game.new()
  expect play(edit game, ["tune 4", "strike bass 12 1 5 7 11", "fill snare"])
    == "That makes 6 pins, and you have only 4. Pull 2 pins from the other drums first."
  expect play(edit game, ["pull bass 12 1", "strike snare 5 3", "fill snare"])
    == "That makes 5 pins, and you have only 4. Pull 1 pin from the other drums first."
  expect play(edit game, ["pull bass 12 5", "fill snare"]).contains("Pins: 4 of 4.")
}

test "a drum's own pin makes room for a strike but not for a fill, and the advice says so" {
  var game = Game.new()
  expect play(edit game, ["tune 4", "strike bass 12 1 5 7", "strike snare 3 1", "fill snare"])
    == "That makes 5 pins, and you have only 4. Pull 1 pin from the other drums first."
  expect play(edit game, ["strike snare 12 3"])
    == "That makes 5 pins, and you have only 4. Pull 1 other pin first."
  expect play(edit game, ["pull snare 3 1", "strike bass 12 11", "fill snare"])
    == "That makes 6 pins, and you have only 4. Pull 2 pins from the other drums first."
  expect play(edit game, ["pull bass 12 7 11", "fill snare"]).contains("Pins: 4 of 4.")
}

// Pulls these pins in a random order, and tries the line again after each. Returns how many had to
// come out for it to be accepted, or none if it never was.
fn pulls_until_accepted(edit game: Game, line: Str, take pins: List<Pin>, seed: u64) -> Int? {
  var rng = random.new(seed)
  rng.shuffle(edit pins)
  for at, pin in pins {
    _ = game.respond(line_for("pull", [pin.hole]))
    if play(edit game, [line]).contains("Pins: ") { return at + 1 }
  }

  none
}

data Move { action: Action, hole: Hole, more_notches: List<u8> }

test "a move over the budget is accepted just when its advice has been taken" (
  position: Position,
  move: Move,
  seed: u64,
) {
  var game = game_at(position)
  holes = [move.hole]
    + move.more_notches.map(number => Hole { ..move.hole, notch: Int(number) % move.hole.size })
  line = line_for(move.action.name, holes)
  refusal = play(edit game, [line])
  if not refusal.starts_with("That makes") { return }

  others = game.shelf.current().wheels.pins.filter(pin => not holes.has(pin.hole))
  if pulls_until_accepted(edit game, line, others, seed) is some(count) {
    expect refusal.contains("Pull {count} other pin")
  } else {
    expect refusal.ends_with("Name fewer notches.")
  }
}

// The player goes by the words alone, so they may pull any pin that those don't rule out.
test "a fill over the budget is accepted just when its advice has been taken" (
  index: TuneIndex,
  mess: [Pin; 12],
  seed: u64,
) {
  var game = Game.new()
  _ = play(edit game, ["tune {index + 1}"])
  for pin in mess { _ = game.respond(line_to_place(pin)) }
  drum = each(Drum.all)
  line = "fill {drum.name}"
  refusal = play(edit game, [line])
  if not refusal.starts_with("That makes") { return }

  allowed = game.shelf.current().wheels.pins.filter(pin => {
    pin.hole.drum != drum or not refusal.contains("from the other drums")
  })

  count =
    pulls_until_accepted(edit game, line, allowed, seed) else panic("no number of pins was enough")
  expect refusal.contains("Pull {count} ")
}
