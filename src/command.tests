import ./wheels { muffle, strike }

test "short forms, capitals, extra space and several notches" {
  expect parse("  S  B\t4 1 ") == :place([strike(:bass, 4, 1)])
  expect parse("muffle cym 12 12 3 12") == :place([muffle(:cymbal, 12, 12), muffle(:cymbal, 12, 3)])
  expect parse("p s 2 2") == :pull([strike(:snare, 2, 2).hole])
  expect parse("tune 10") == :open_tune(9)
  expect parse("f sn 5") == :fold(:snare, 5)
  expect parse("FILL C") == :fill(:cymbal)
  expect parse("random") == :compose(:medium, none)
  expect parse("random Hard 7") == :compose(:hard, 7)
  expect parse("") == :show
}

fn complaint(line: Str) -> Text {
  _ = parse(line) catch mistake { return mistake.message }
  "accepted"
}

test "each mistake says what would be right" {
  expect complaint("strike bass 4") == "Name a drum, a wheel and a notch, as in: strike bass 4 1"
  expect complaint("fold 4") == "Name a drum and a wheel, as in: fold bass 4"
  expect complaint("strike gong 4 1") == "The drums are bass, snare and cymbal."
  expect complaint("strike bass {each("1", "13", "x", "99999999999999999999")} 1")
    == "The wheels' sizes are 2 to 12."
  expect complaint("pull bass 4 1 {each("0", "5", "-9223372036854775808")}")
    == "Wheel 4 has notches 1 to 4."
  expect complaint(each("tune", "tune 0", "tune 11", "tune 1 2"))
    == "Choose a tune from 1 to 10, as in: tune 2"
  expect complaint(each("random 7", "random hard x", "random easy 1 2"))
    == "Choose easy, medium or hard, and a number if you like: random hard 7"
  expect complaint(each("dance", "undo 2"))
    == "I don't understand that. Type help to see the commands."
}

test "fill takes just one drum, and f still means fold" {
  expect complaint(each("fill", "fill bass snare", "fill tuba 4"))
    == "Name one drum, as in: fill bass"
  expect complaint("fill tuba") == "The drums are bass, snare and cymbal."
  expect complaint("f bass") == "Name a drum and a wheel, as in: fold bass 4"
}

test "the lines that are suggested for a pin place and pull that pin" (pin: Pin) {
  expect parse(line_to_place(pin)) == :place([pin])
  expect parse(line_to_pull(pin.hole)) == :pull([pin.hole])
}

test "no line makes it panic" (line: Text) { _ = complaint(each("", "s b ", "tune ") + line) }
