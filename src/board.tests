import ./helpers {
  Position, model_acts, model_cycle, model_drum_slip, model_followed, model_slip, model_sounds,
  on_tune,
}
import ./tunes
import ./wheels { muffle, strike }

fn drawing(attempt: Attempt) -> Text { draw(attempt, :bass).join("\n") }

test "the result is under the card, with wrong beats, muffled beats and each wheel" {
  expect drawing(on_tune(3, [strike(:snare, 2, 2), muffle(:snare, 5, 2)])) == """
    beat             1  2  3  4  5  6  7  8  9  10
    bass   card      x  .  .  .  .  x  .  .  .  .
           yours     .  .  .  .  .  .  .  .  .  .

    snare  card      .  x  .  x  .  .  .  x  .  x
           yours     .  o  .  x  .  x  .  x  .  x
                        ^           ^
           wheel 2   -  s  -  s  -  s  -  s  -  s
           wheel 5   -  m  -  -  -  -  m  -  -  -

    Pins: 2 of 4.
    """
}

test "wheels that drift are shown where they first go wrong" {
  expect drawing(on_tune(4, [strike(:bass, 2, 1), muffle(:bass, 3, 3), strike(:snare, 5, 3)]))
    == """
      The first 12 beats match, but then the wheels drift against the card.
      They must agree for 60 beats, until all are back in step.

      beat             13 14 15 16 17 18 19 20 21 22 23 24
      bass   card      x  .  .  .  x  .  x  .  .  .  x  .
             yours     x  .  o  .  x  .  x  .  o  .  x  .
             wheel 2   s  -  s  -  s  -  s  -  s  -  s  -
             wheel 3   -  -  m  -  -  m  -  -  m  -  -  m

      snare  card      .  .  x  .  .  .  .  x  .  .  .  .
             yours     x  .  .  .  .  x  .  .  .  .  x  .
                       ^     ^        ^     ^        ^
             wheel 5   s  -  -  -  -  s  -  -  -  -  s  -

      Pins: 3 of 4.
      """
}

test "a drum that the card leaves out is drawn once it has a pin" {
  expect not drawing(on_tune(1, [strike(:bass, 4, 1)])).contains("cymbal")
  expect drawing(on_tune(1, [strike(:cymbal, 4, 1)])).contains("cymbal")
}

test "a long card wraps, and no beat is lost" {
  lines = drawing(on_tune(10, tunes.book[9].pins)).lines().map(line => copy line)
  expect lines.all(line => line.size <= 80)
  expect lines.filter(line => line.starts_with("beat")).map(line => line.words().get(1))
    == ["1", "61"]
  expect lines.filter_map(line => line.strip_prefix("bass   card      ")).join("")
    == "x....xx..x..x..x..x.xx...x.x..x..x.xx..xx.x.....x.xx..xx.x.."
      + "x..x.x...xx.x..x..x..x..xx....x..x.xx..xx.x.."
}

test "folding shows a silence as a column" {
  expect fold(on_tune(6, [strike(:snare, 2, 2)]), :snare, 5).join("\n") == """
           snare card       yours
    notch  1  2  3  4  5    1  2  3  4  5
        1  .  x  .  x  .    .  x  .  x  .
        6  .  .  x  .  x    x  .  x  .  x
       11  .  x  .  x  .    .  x  .  x  .
       16  .  .  x  .  x    x  .  x  .  x
    """
}

test "a fold fits the screen, and warns if the wheel doesn't divide the card" {
  size: WheelSize = each(2..13)
  lines = fold(on_tune(10, []), :cymbal, size)
  expect lines.all(line => line.size <= 80)
  expect lines.any(line => line.contains("doesn't divide 105")) == (size is not 3 | 5 | 7)
}

test "drums that drift in different rounds are each shown in their own" {
  // The bass first goes wrong on beat 33, and the snare on beat 21.
  pins = tunes.book[0].pins + [muffle(:bass, 11, 11), muffle(:snare, 11, 10)]
  attempt = on_tune(1, pins, spare_pins: 2)
  drift = "but then the wheels drift against the card."
  expect draw(attempt, :snare)[0] == "The first 12 beats match, {drift}"
  expect draw(attempt, :bass)[0] == "The bass matches for 24 beats, {drift}"
  expect draw(attempt, :cymbal) == draw(attempt, :bass)
}

test "another drum that slips sooner, but in the same round, leaves the opening lines alone" {
  // The bass first goes wrong on beat 13, and the snare on beat 21.
  pins = tunes.book[0].pins + [muffle(:bass, 11, 2), muffle(:snare, 11, 10)]
  attempt = on_tune(1, pins, spare_pins: 2)
  expect draw(attempt, :snare)[0].starts_with("The first 12 beats match,")
}

fn model_mark(pins: [Pin], drum: Drum, beat: Int) -> Str {
  if model_sounds(pins, drum, beat) { return "x" }
  if model_acts(pins, :strike, drum, beat) { "o" } else { "." }
}

// What each of a drum's rows has to show on these beats, by its label.
fn model_rows(card: [Pin], placed: [Pin], drum: Drum, beats: [Int]) -> List<(Text, Text)> {
  wanted = beats.map(beat => if model_sounds(card, drum, beat) { "x" } else { "." })
  played = beats.map(beat => model_mark(placed, drum, beat))
  wrong = List.filled_by(beats.size, at => {
    if (wanted[at] == "x") == (played[at] == "x") { " " } else { "^" }
  })

  pins = placed.filter(pin => pin.hole.drum == drum)
  var rows: List<(Text, Text)> = [("{drum.name} card", wanted.join("")), ("yours", played.join(""))]
  if not pins.is_empty() and wrong.has("^") { rows.push(("", wrong.join(""))) }
  for size in Set.of(pins.map(pin => Int(pin.hole.size)).sorted()) {
    wheel = pins.filter(pin => pin.hole.size == size)
    marks = beats.map(beat => {
      if model_acts(wheel, :strike, drum, beat) { return "s" }
      if model_acts(wheel, :muffle, drum, beat) { "m" } else { "-" }
    })

    rows.push(("wheel {size}", marks.join("")))
  }

  rows
}

// Reads the board back as a player would, and compares every mark and number with the model.
fn expect_true_board(attempt: Attempt, working_on: Drum) {
  (card, placed) = (attempt.puzzle.known.pins, attempt.wheels.pins)
  length = model_cycle(card)
  followed = model_followed(card, placed, working_on) else working_on
  start = (model_drum_slip(card, placed, followed) else 0) / length * length
  lines = draw(attempt, working_on)
  expect lines.all(line => line.size <= 80)
  if start > 0 {
    expect lines[..2] == [
      if model_slip(card, placed) is some(beat) and beat < start {
        "The {followed.name} matches for {start} beats, but then the wheels drift against the card."
      } else {
        "The first {start} beats match, but then the wheels drift against the card."
      },
      "They must agree for {model_cycle(card + placed)} beats, until all are back in step.",
    ]
  }

  var unread = lines[if start > 0 { 2 } else { 0 }..].filter(line => line != "").reversed()
  width = if length <= 20 { 3 } else if length <= 30 { 2 } else { 1 }
  for beats in List.filled_by(length, at => start + at).chunks(60) {
    ruler = unread.pop() else panic("a ruler is missing")
    expect ruler.starts_with("beat".pad_end(17) + "{beats[0] + 1}")
    for column in 17..ruler.size {
      if ruler[column - 1] == ' ' and ruler[column] != ' ' {
        expect (column - 17) % width == 0
        expect ruler[column..].cut(' ').0 == "{beats[(column - 17) / width] + 1}"
      }
    }

    for drum in Drum.all.filter(drum => (card + placed).any(pin => pin.hole.drum == drum)) {
      for (label, marks) in model_rows(card, placed, drum, beats) {
        row = (unread.pop() else panic("a row is missing")).pad_end(80)
        expect row[..17].words().list().join(" ") == label
        expect row[17..].trim_end()
          == marks.char_list().map(mark => "{mark}".pad_end(width)).join("").trim_end()
      }
    }
  }

  expect unread == ["Pins: {placed.size} of {attempt.puzzle.budget}."]
}

test "every mark and number on the board is true" (position: Position) {
  for drum in Drum.all { expect_true_board(position.attempt(spare_pins: 4), drum) }
}

test "every wheel has its row" {
  var attempt = on_tune(each(0..tunes.book.size) + 1, [], spare_pins: 22)
  for size in 2..=12 {
    attempt.place([strike(:snare, size, size), muffle(:cymbal, size, 1)])
  }

  expect_true_board(attempt, each(Drum.all))
}

test "a ruler with five digits numbers every tenth beat" {
  expect Strip { from: 9990, to: 10_020, cell_width: 1 }.ruler()
    == "beat             9991      10001     10011"
}

test "every mark in a fold is true" (position: Position, drum: Drum, size: WheelSize) {
  attempt = position.attempt(spare_pins: 4)
  (card, placed) = (attempt.puzzle.known.pins, attempt.wheels.pins)
  length = model_cycle(card)
  lines = fold(attempt, drum, size)
  turns = length.ceil_div(size)
  expect lines.size == 2 + turns + Int(length % size != 0)
  for turn in 0..turns {
    beats = List.filled_by(min(size, length - turn * size), notch => turn * size + notch)
    expect lines[2 + turn].words().list().join("")
      == "{beats[0] + 1}"
        + beats.map(beat => if model_sounds(card, drum, beat) { "x" } else { "." }).join("")
        + beats.map(beat => model_mark(placed, drum, beat)).join("")
  }
}
