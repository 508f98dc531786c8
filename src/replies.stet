// The words for the welcome, a card's heading, a refusal, a win and the answer.
import ./attempt { Attempt, Refusal }
import ./card { agree_forever }
import ./command { line_to_place }
import ./puzzle { Puzzle }
import ./source { Source }
import ./tunes
import ./wheels { Drum }
import ./win { Standing }

pub const introduction = """
  WHEELS FOR THE BAND ORGAN

  The carousel's organ has lost the punched card that played its drums. You have
  a drawing of the card, a rack of wheels with 2 to 12 notches, and a few pins.
  Each wheel turns one notch per beat. A pin either strikes a drum or muffles it,
  and a muffle always wins. Make the wheels play the card, round and round.

  Type help to see the commands.
  """

pub const help = """
  strike DRUM WHEEL NOTCH...  put in striking pins, as in: strike bass 4 1
  muffle DRUM WHEEL NOTCH...  put in muffling pins, as in: muffle snare 5 2 3
  pull DRUM WHEEL NOTCH...    take pins out
  undo, clear                 take back a move, or take out every pin
  show                        draw the card again (an empty line does too)
  fold DRUM WHEEL             wrap the card around a wheel, to look for columns
  hint, hint DRUM             get a clue, and ask again for the move
  answer                      give away a solution
  fill DRUM                   put in the answer's pins for one drum
  tunes, tune N, next         list the tunes, or turn to another
  random LEVEL [NUMBER]       make up an easy, medium or hard card
  attic                       list your work on random cards
  quit                        leave the fair

  A pin at notch 2 of wheel 5 acts on beats 2, 7, 12 and so on, for ever.
  Short forms work too: s b 4 1, m s 5 2, p c 3 1.

  x  the drum sounds       o  struck, but muffled     .  silence
  s  a striking pin        m  a muffling pin          ^  a wrong beat
  """

pub const farewell = "The organ winds down. Good night!"

pub fn heading(source: Source, puzzle: Puzzle) -> List<Text> {
  (title, blurb) = match source {
    :tune(index) => ("Tune {index + 1}: {tunes.book[index].title}", tunes.book[index].blurb)
    :composed(level, number) =>
      ("A card from the attic", "To find it again: random {level.name} {number}")
  }

  ["== {title} ({puzzle.card.length()} beats) ==", blurb, ""]
}

pub fn explain(refusal: Refusal, budget: Int) -> Text {
  match refusal {
    :over_budget(needed, remedy) => {
      advice = match remedy {
        :name_fewer => "Name fewer notches."
        :pull_others(count) => "Pull {count.with_noun("other pin", "other pins")} first."
        :pull_other_drums(count) =>
          "Pull {count.with_noun("pin", "pins")} from the other drums first."
      }

      "That makes {needed} pins, and you have only {budget}. {advice}"
    }
    :empty_hole(hole) =>
      "There's no {hole.drum.name} pin at notch {hole.notch + 1} of wheel {hole.size}."
    :already_matches(drum) => "The {drum.name} already matches the card."
    :no_change => "The wheels are already that way."
    :nothing_to_undo => "There's nothing to undo."
  }
}

pub fn victory(attempt: Attempt, standing: Standing?) -> List<Text> {
  proved require every drum: Drum { agree_forever(attempt.puzzle.card, attempt.wheels, drum) }

  cycle = attempt.wheels.cycle(attempt.puzzle.card.length())
  known = attempt.puzzle.known.pins.size
  used = attempt.wheels.pins.size
  var lines: List<Text> = [
    "*** The carousel turns! All {cycle} beats match, and round they go again. ***",
  ]
  if used > known {
    lines.push("It can be done with {known} pins, if you care to try.")
  }

  if used < known {
    lines.push("The organ's builder needed {known} pins. You've done better!")
  }

  match standing {
    some(:beats_record(pins)) => lines.push("That beats your best of {pins} pins.")
    some(:shorter_with_more_help(pins)) =>
      lines.push("Your best stays at {pins} pins, which took less help.")
    some(:first_win | :no_better) | none => {}
  }

  lines + ["Type next for another tune."]
}

pub fn answer(puzzle: Puzzle) -> List<Text> {
  ["One solution, starting from empty wheels:"]
    + puzzle.known.pins.map(pin => "  {line_to_place(pin)}")
}
