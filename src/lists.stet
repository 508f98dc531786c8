// The two lists of the player's work: the book's tunes, and the random cards in the attic.
import ./attempt { Attempt }
import ./shelf { Shelf }
import ./source { Source }
import ./tunes

pub fn contents(shelf: Shelf) -> List<Text> {
  var lines = List<Text>()
  for index, tune in tunes.book {
    source = Source.tune(index)
    number = "{index + 1}".pad_start(2)
    length = "{tune.puzzle().card.length()}".pad_start(3)
    status = shelf.find(source).map(attempt => progress(attempt)) else ""
    row = "{number}  {tune.title.pad_end(24)}{length} beats  {status}"
    lines.push("{marker(shelf, source)} {row}".trim_end())
  }

  lines
}

pub fn attic(shelf: Shelf) -> List<Text> {
  var rows = List<(Int, Int, Text)>()
  shelf.for_each_card((source, attempt) => {
    status = progress(attempt)
    if source is :composed(level, number) and not status.is_empty() {
      line = "{marker(shelf, source)} random {level.name} {number}: {status}"
      rows.push((Int(level), number, line))
    }
  })

  if rows.is_empty() { return ["You have no work on random cards."] }
  rows.sorted().map(((_, _, line)) => line)
}

fn marker(shelf: Shelf, source: Source) -> Str {
  if source == shelf.source { ">" } else { " " }
}

// It's empty for a card that has no pin and no record.
fn progress(attempt: Attempt) -> Text {
  win = attempt.record else return if attempt.wheels.pins.is_empty() { "" } else { "started" }
  used = win.wheels.pins.size
  match win.help {
    :unaided => "restored with {used} pins, unaided"
    :hints => "restored with {used} pins and hints"
    :answer => "restored with {used} pins and the answer"
  }
}
