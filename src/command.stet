// Reads the player's lines.
import ./composer { Level }
import ./tunes
import ./wheels { Action, Drum, Hole, Pin, WheelSize, largest_wheel, smallest_wheel }

pub type TuneIndex = Int where 0 <= it < tunes.book.size

pub type Command =
  | place(List<Pin>)
  | pull(List<Hole>)
  | undo
  | clear
  | show
  | fold(Drum, WheelSize)
  | hint(Drum?)
  | answer
  | fill(Drum)
  | list_tunes
  | open_tune(TuneIndex)
  | compose(Level, number: Int?)
  | list_attic
  | next
  | help
  | quit

// A line that can't be understood. The message never repeats what was typed.
pub data Mistake { message: Text }

// The line that places this pin.
pub fn line_to_place(pin: Pin) -> Text { "{pin.action.name} {hole_words(pin.hole)}" }

pub fn line_to_pull(hole: Hole) -> Text { "pull {hole_words(hole)}" }

fn hole_words(hole: Hole) -> Text { "{hole.drum.name} {hole.size} {hole.notch + 1}" }

// Any start of a drum's name will do.
fn parse_drum(word: Str) -> Drum {
  Drum.all.first_where(drum => drum.name.starts_with(word))
    else fail Mistake { message: "The drums are bass, snare and cymbal." }
}

fn parse_size(word: Str) -> WheelSize {
  if word.to_int() is some(number) and WheelSize.of(number) is some(size) { return size }
  fail Mistake { message: "The wheels' sizes are {smallest_wheel} to {largest_wheel}." }
}

fn parse_hole(drum: Drum, size: WheelSize, word: Str) -> Hole {
  if word.to_int() is some(notch) and 1 <= notch <= size {
    return Hole { drum, size, notch: notch - 1 }
  }

  fail Mistake { message: "Wheel {size} has notches 1 to {size}." }
}

// Reads DRUM WHEEL NOTCH..., in which a notch that's named twice counts once.
fn parse_holes(verb: Str, words: [Str]) -> List<Hole> {
  claim if succeeds { result.all_distinct(hole => hole) }

  if words.size < 3 {
    fail Mistake { message: "Name a drum, a wheel and a notch, as in: {verb} bass 4 1" }
  }

  drum = parse_drum(words[0])
  size = parse_size(words[1])
  var holes = List<Hole>()
  for word in words[2..] { _ = holes.push_unique(parse_hole(drum, size, word)) }
  holes
}

fn parse_pins(action: Action, words: [Str]) -> List<Pin> {
  parse_holes(action.name, words).map(hole => Pin { action, hole })
}

fn parse_tune(words: [Str]) -> TuneIndex {
  if words is [word] and word.to_int() is some(number) and 1 <= number <= tunes.book.size {
    return number - 1
  }

  fail Mistake { message: "Choose a tune from 1 to {tunes.book.size}, as in: tune 2" }
}

fn parse_random(words: [Str]) -> Command {
  if words.is_empty() { return :compose(:medium, none) }
  if Level.from_name(words[0]) is some(level) {
    if words.size == 1 { return :compose(level, none) }
    if words is [_, word] and word.to_int() is some(number) { return :compose(level, number) }
  }

  fail Mistake { message: "Choose easy, medium or hard, and a number if you like: random hard 7" }
}

// A move names each hole once, so that it can't contradict itself.
pub spec fn is_well_formed(order: Command) -> Bool {
  match order {
    :place(pins) => pins.all_distinct(pin => pin.hole)
    :pull(holes) => holes.all_distinct(hole => hole)
    else => true
  }
}

pub fn parse(line: Str) -> Command {
  claim if succeeds { is_well_formed(result) }

  lowered = line.lower_ascii()
  words = lowered.words().list()
  match words {
    ["strike" | "s", ..] => :place(parse_pins(:strike, words[1..]))
    ["muffle" | "m", ..] => :place(parse_pins(:muffle, words[1..]))
    ["pull" | "p", ..] => :pull(parse_holes("pull", words[1..]))
    ["undo" | "u"] => :undo
    ["clear"] => :clear
    [] | ["show"] => :show
    ["fold" | "f", drum, size] => :fold(parse_drum(drum), parse_size(size))
    ["fold" | "f", ..] => fail Mistake { message: "Name a drum and a wheel, as in: fold bass 4" }
    ["hint" | "h"] => :hint(none)
    ["hint" | "h", drum] => :hint(parse_drum(drum))
    ["answer"] => :answer
    ["fill", drum] => :fill(parse_drum(drum))
    ["fill", ..] => fail Mistake { message: "Name one drum, as in: fill bass" }
    ["tunes"] => :list_tunes
    ["tune", ..] => :open_tune(parse_tune(words[1..]))
    ["random", ..] => parse_random(words[1..])
    ["attic"] => :list_attic
    ["next" | "n"] => :next
    ["help" | "?"] => :help
    ["quit" | "q" | "exit"] => :quit
    else => fail Mistake { message: "I don't understand that. Type help to see the commands." }
  }
}
