// It has every part of a saved game in it.
fn sample() -> Saved {
  var game = Game.new()
  for line in ["hint", "s b 4 1", "s s 6 3", "random hard 29", "m c 5 2", "answer"] {
    _ = game.respond(line)
  }

  game.saved()
}

test "a file that's cut short, added to or changed in any bit isn't read" {
  whole = encode(sample())
  expect decode(whole) == sample()
  expect decode(concat([whole, "\n"])) is none
  for at in 0..whole.size {
    expect decode(whole[..at]) is none
    for bit in 0..8 {
      var damaged = copy whole
      damaged[at] ^= u8(1 << bit)
      expect decode(damaged) is none
    }
  }
}

test "a forged file with a good checksum can't go over a budget" {
  var body = bytes.encode(sample())
  at = each(0..body.size)
  body[at] ^= u8(each(1, 16))
  saved = bytes.try_decode<Saved>(body) else return
  var game = Game.resume(saved) else return
  for line in ["show", "undo", "hint", "attic", "tunes", "tune 1", "undo", "undo"] {
    for row in game.respond(line) {
      if row.trim_suffix(".").words().list() is ["Pins:", used, "of", budget] {
        expect (used.to_int(), budget.to_int()) is (some(pins), some(limit)) and pins <= limit
      }
    }
  }
}
