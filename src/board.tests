import ./tunes
import ./wheels { muffle, strike }

fn board(tune_number: Int, pins: [Pin]) -> Text {
  var attempt = Attempt.new(tunes.book[tune_number - 1].puzzle())
  attempt.place(pins)
  draw(attempt).join("\n")
}

test "the result is under the card, with wrong beats, muffled beats and each wheel" {
  expect board(3, [strike(:snare, 2, 2), muffle(:snare, 5, 2)]) == """
    beat             1  2  3  4  5  6  7  8  9  10
    bass   card      x  .  .  .  .  x  .  .  .  .
           yours     .  .  .  .  .  .  .  .  .  .

    snare  card      .  x  .  x  .  .  .  x  .  x
           yours     .  o  .  x  .  x  .  x  .  x
                        ^           ^
           wheel 2   -  s  -  s  -  s  -  s  -  s
           wheel 5   -  m  -  -  -  -  m  -  -  -

    Pins: 2 of 4.
    """
}

test "wheels that drift are shown where they first go wrong" {
  expect board(4, [strike(:bass, 2, 1), muffle(:bass, 3, 3), strike(:snare, 5, 3)]) == """
    The first 12 beats match, but then the wheels drift against the card.
    They must agree for 60 beats, until all are back in step.

    beat             13 14 15 16 17 18 19 20 21 22 23 24
    bass   card      x  .  .  .  x  .  x  .  .  .  x  .
           yours     x  .  o  .  x  .  x  .  o  .  x  .
           wheel 2   s  -  s  -  s  -  s  -  s  -  s  -
           wheel 3   -  -  m  -  -  m  -  -  m  -  -  m

    snare  card      .  .  x  .  .  .  .  x  .  .  .  .
           yours     x  .  .  .  .  x  .  .  .  .  x  .
                     ^     ^        ^     ^        ^
           wheel 5   s  -  -  -  -  s  -  -  -  -  s  -

    Pins: 3 of 4.
    """
}

test "a drum that the card leaves out is drawn once it has a pin" {
  expect not board(1, [strike(:bass, 4, 1)]).contains("cymbal")
  expect board(1, [strike(:cymbal, 4, 1)]).contains("cymbal")
}

test "a long card wraps, and no beat is lost" {
  lines = board(10, tunes.book[9].pins).lines().map(line => copy line)
  expect lines.all(line => line.size <= 80)
  expect lines.filter(line => line.starts_with("beat")).map(line => line.words().get(1))
    == ["1", "61"]
  expect lines.filter_map(line => line.strip_prefix("bass   card      ")).join("")
    == "x....xx..x..x..x..x.xx...x.x..x..x.xx..xx.x.....x.xx..xx.x.."
      + "x..x.x...xx.x..x..x..x..xx....x..x.xx..xx.x.."
}

test "folding shows a silence as a column" {
  var attempt = Attempt.new(tunes.book[5].puzzle())
  attempt.place([strike(:snare, 2, 2)])
  expect fold(attempt, :snare, 5).join("\n") == """
           snare card       yours
    notch  1  2  3  4  5    1  2  3  4  5
        1  .  x  .  x  .    .  x  .  x  .
        6  .  .  x  .  x    x  .  x  .  x
       11  .  x  .  x  .    .  x  .  x  .
       16  .  .  x  .  x    x  .  x  .  x
    """
}

test "a fold fits the screen, and warns if the wheel doesn't divide the card" {
  size: WheelSize = each(2..13)
  lines = fold(Attempt.new(tunes.book[9].puzzle()), :cymbal, size)
  expect lines.all(line => line.size <= 80)
  expect lines.any(line => line.contains("doesn't divide 105")) == (size is not 3 | 5 | 7)
}
