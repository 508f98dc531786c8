import ./tunes
import ./wheels { muffle, strike }

// The nudge, and the replies to asking twice, about the snare in "The Missing Step".
fn advice(pins: [Pin]) -> List<Text> {
  var attempt = Attempt.new(tunes.book[2].puzzle()), adviser = Adviser.new()
  attempt.place([strike(:bass, 5, 1)] + pins)
  adviser.listen_to(:snare)
  [adviser.nudge(attempt) else "no nudge"] + adviser.ask(attempt) + adviser.ask(attempt)
}

test "a pulse, with its exceptions" {
  expect advice([]) == [
    "The snare has a steady pulse that you haven't used. Type hint for more.",
    "A pulse in the snare comes round every 2 beats. Look at: fold snare 2",
    "Ask again for the move.",
    "The snare sounds every 2 beats, starting on beat 2, but is muffled on:",
    "  6",
    "Try: strike snare 2 2",
  ]
}

test "a silence" {
  expect advice([strike(:snare, 2, 2)]) == [
    "The snare has a regular silence that you haven't used. Type hint for more.",
    "A silence in the snare comes round every 5 beats. Look at: fold snare 5",
    "Ask again for the move.",
    "The snare is silent every 5 beats, starting on beat 1.",
    "Try: muffle snare 5 1",
  ]
}

test "a pin that fights the card" {
  expect advice([muffle(:snare, 3, 2)]) == [
    "One of your snare pins is fighting the card. Type hint for more.",
    "Listen to the snare on beat 2.",
    "Ask again for the move.",
    "Wheel 3 muffles the snare on beat 2, where the card plays.",
    "Try: pull snare 3 2",
  ]
  expect advice([strike(:snare, 2, 2), strike(:snare, 4, 3)])
    .has("Wheel 4 strikes the snare on beat 3, where the card rests.")
}

test "no pins left" {
  expect advice([strike(:snare, 10, 2), strike(:snare, 10, 4), strike(:snare, 10, 8)]) == [
    "You're out of pins, so one will have to come out. Type hint for more.",
    "A pin on wheel 10 could be better spent.",
    "Ask again for the move.",
    "The solution I know does without one of your snare pins.",
    "Try: pull snare 10 2",
  ]
}

test "a puzzle that's won" {
  expect advice([strike(:snare, 2, 2), muffle(:snare, 10, 6)])[..2]
    == ["no nudge", "You need no hint: the organ is playing the card."]
}
