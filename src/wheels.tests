import ./helpers { rhythm }

test "short cycles overlap, and each drum hears only its own pins" {
  wheels = Wheels.of([strike(:bass, 3, 1), strike(:bass, 4, 1), muffle(:snare, 2, 1)])
  expect rhythm(wheels, :bass, 14) == "x..xx.x.xx..x."
  expect rhythm(wheels, :snare, 14) == ".............."
}

test "a muffle overrides two strikes, whichever went in first" {
  var pins: List<Pin> = [strike(:bass, 2, 1), strike(:bass, 3, 1), muffle(:bass, 6, 1)]
  if each(false, true) { pins.reverse() }
  expect rhythm(Wheels.of(pins), :bass, 8) == "..xxx..."
}

test "a hole holds one pin" {
  var wheels = Wheels.of([strike(:bass, 4, 1), strike(:snare, 4, 1), muffle(:bass, 4, 1)])
  expect wheels.pins == [muffle(:bass, 4, 1), strike(:snare, 4, 1)]
  expect wheels.pull(strike(:bass, 4, 1).hole)
  expect not wheels.pull(strike(:bass, 4, 1).hole)
  expect wheels.pins == [strike(:snare, 4, 1)]
}

test "the cycle is the least common multiple" (pins: List<Pin>, length: u8) {
  var expected = Int(length) + 1
  for pin in pins {
    expected = expected / expected.gcd(pin.hole.size) * pin.hole.size
  }

  expect Wheels.of(pins).cycle(Int(length) + 1) == expected
}
