// Puts hints into words, a little at a time: a nudge under each board, a clue when the player asks,
// and the move itself when they ask again.
import ./attempt { Attempt }
import ./card { Card }
import ./command { line_to_place, line_to_pull }
import ./hint { Hint, fights, is_regularity }
import ./wheels { Drum, Pin }

pub type Adviser {
  pub readonly drum: Drum = :bass,  // the one that the player is working on
  last_asked: Hint? = none,
}

// Nothing has been asked yet, so the next hint can only be a clue.
pub spec fn Adviser.is_fresh(self) -> Bool { @last_asked is none }

pub fn Adviser.new() -> Adviser { Adviser {} }

pub fn Adviser.listen_to(edit self, drum: Drum) { @drum = drum }

// Returns none once the puzzle is won.
pub fn Adviser.nudge(self, attempt: Attempt) -> Text? {
  subject = match try hint.starting_with(attempt, @drum) {
    :unused(pin) if pin.action == :strike =>
      "The {pin.hole.drum.name} has a steady pulse that you haven't used."
    :unused(pin) => "The {pin.hole.drum.name} has a regular silence that you haven't used."
    :clash(pin, _) => "One of your {pin.hole.drum.name} pins is fighting the card."
    :no_room(_, _) => "You're out of pins, so one will have to come out."
  }

  "{subject} Type hint for more."
}

pub fn Adviser.ask(edit self, edit attempt: Attempt) -> List<Text> {
  // The move is only given away if the last thing asked for was its clue.
  claim before spell_out(_, given) { (old @last_asked) == given }

  found = hint.starting_with(attempt, @drum)
    else return ["You need no hint: the organ is playing the card."]
  attempt.note_help(:hints)
  is_repeat = @last_asked == found
  @last_asked = found
  if is_repeat {
    spell_out(attempt.puzzle.card, found)
  } else {
    [clue(found), "Ask again for the move."]
  }
}

pub fn Adviser.ask_about(edit self, edit attempt: Attempt, drum: Drum) -> List<Text> {
  claim before spell_out(_, given) { (old @last_asked) == given }

  if hint.for_drum(attempt, drum) is none { return ["The {drum.name} already matches the card."] }
  @listen_to(drum)
  @ask(edit attempt)
}

fn clue(found: Hint) -> Text {
  match found {
    :unused(pin) => {
      (drum, size) = (pin.hole.drum.name, pin.hole.size)
      what = if pin.action == :strike { "pulse" } else { "silence" }
      "A {what} in the {drum} comes round every {size} beats. Look at: fold {drum} {size}"
    }
    :clash(pin, beat) => "Listen to the {pin.hole.drum.name} on beat {beat + 1}."
    :no_room(pin, _) => "A pin on wheel {pin.hole.size} could be better spent."
  }
}

fn spell_out(card: Card, found: Hint) -> List<Text> {
  proved require if found is :unused(pin) { is_regularity(pin, card) }
  proved require if found is :clash(pin, beat) { fights(pin, card, beat) }

  match found {
    :unused(pin) => regularity(card, pin) + ["Try: {line_to_place(pin)}"]
    :clash(pin, beat) => {
      harm = match pin.action {
        :strike => "strikes the {pin.hole.drum.name} on beat {beat + 1}, where the card rests"
        :muffle => "muffles the {pin.hole.drum.name} on beat {beat + 1}, where the card plays"
      }

      ["Wheel {pin.hole.size} {harm}.", "Try: {line_to_pull(pin.hole)}"]
    }
    :no_room(pin, :stray) => [
      "The solution I know does without one of your {pin.hole.drum.name} pins.",
      "Try: {line_to_pull(pin.hole)}",
    ]
    :no_room(pin, :idle) => [
      "The {pin.hole.drum.name} matches the card without one of its pins.",
      "Try: {line_to_pull(pin.hole)}",
    ]
  }
}

// The beats of the first time round on which the card rests, though the pin comes round.
fn exceptions(card: Card, pin: Pin) -> List<Size> {
  proved require card.length() % pin.hole.size == 0
  spec drum = pin.hole.drum
  claim every beat in result { beat < card.length() and pin.meets(drum, beat) }

  // They're the only exceptions, however long the organ runs.
  claim every beat: Size {
    if pin.meets(drum, beat) { card.plays(drum, beat) != result.has(beat % card.length()) }
  }

  prove every beat: Size {
    first = beat % card.length()
    card.beats().has(first)
      and pin.meets(drum, first) == pin.meets(drum, beat)
      and card.plays(drum, first) == card.plays(drum, beat)
  } by {
    prove card.beats()[beat % card.length()] == beat % card.length()
  }

  card.beats().filter(beat => {
    pin.meets(pin.hole.drum, beat) and not card.plays(pin.hole.drum, beat)
  })
}

fn regularity(card: Card, pin: Pin) -> List<Text> {
  proved require is_regularity(pin, card)

  drum = pin.hole.drum
  when = "every {pin.hole.size} beats, starting on beat {pin.hole.notch + 1}"
  if pin.action == :muffle { return ["The {drum.name} is silent {when}."] }

  rests = exceptions(card, pin)
  if rests.is_empty() { return ["The {drum.name} sounds {when}."] }

  var lines: List<Text> = ["The {drum.name} sounds {when}, but is muffled on:"]
  for row in rests.chunks(15) { lines.push("  " + row.map(beat => "{beat + 1}").join(" ")) }
  lines
}
