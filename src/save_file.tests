import codec
import ./player { play }

// It has every part of a saved game in it.
fn sample() -> Saved {
  var game = Game.new()
  _ = play(edit game, ["hint", "s b 4 1", "s s 6 3", "random hard 29", "m c 5 2", "answer"])
  game.saved()
}

test "a file that's cut short, added to or changed in any bit isn't read" {
  whole = encode(sample())
  expect decode(whole) == sample()
  expect decode(concat([whole, "\n"])) is none
  for at in 0..whole.size {
    expect decode(whole[..at]) is none
    for bit in 0..8 {
      var damaged = copy whole
      damaged[at] ^= u8(1 << bit)
      expect decode(damaged) is none
    }
  }
}

test "a forged file with a good checksum can't go over a budget" {
  var body = bytes.encode(sample())
  at = each(0..body.size)
  body[at] ^= u8(each(1, 16))
  saved = bytes.try_decode<Saved>(body) else return
  var game = Game.resume(saved) else return
  for line in ["show", "undo", "hint", "attic", "tunes", "tune 1", "undo", "undo"] {
    for row in game.respond(line) {
      if row.trim_suffix(".").words().list() is ["Pins:", used, "of", budget] {
        expect (used.to_int(), budget.to_int()) is (some(pins), some(limit)) and pins <= limit
      }
    }
  }
}

// The program wrote this before it had `fill`.
const old_file = """
  YmFuZC1vcmdhbiBnYW1lCnU4S+ODFzL4iaLrwoB1wEh/CYT8ATN3i5tn/OCB+NehAo3lm+qD60CCWPz6AMCm5ATA+4rA
  eHGhAfjXYGTB0mwAhPwBM3eLm2f8gjN3i5uB+NeiAo3lm+qD60CCWPz6AMCm5ATA+4qD60CCWPz6AsCyJQbA+4rAdnyB
  +NeiAo3lm+qD60CCWPz6AMCm5ATA+4qD60CCWPz6AsCyJQbA+4rAdnyiAfjXYKECjeWb6oPrQIJY/PoAwKbkBMD7isHS
  bAGE/AEzd4ubZ/yCM3eLm4H416MCjeWb6oPrQIJY/PoAwKbkA8D7ioPrQIJY/PoAwKbkBMD7ioPrQIJY/PoCwLIlA8D7
  isBfnYH416MCjeWb6oPrQIJY/PoAwKbkA8D7ioPrQIJY/PoAwKbkBMD7ioPrQIJY/PoCwLIlA8D7isBfnaMB+NdgoQKN
  5Zvqg+tAglj8+gDApuQDwPuKogKN5Zvqg+tAglj8+gDApuQDwPuKg+tAglj8+gDApuQEwPuK
  """

test "a file from an earlier version opens, with its pins, undo history, help and records" {
  var played = Game.new()
  _ = play(edit played, [
    "hint", "s b 4 1", "s s 6 3", "tune 2", "answer", "s b 3 1", "s b 4 1", "s s 3 3",
    "random easy 9", "s b 4 1",
  ])

  contents = codec.from_base64(old_file.replace("\n", "")) else panic("it isn't base64")
  saved = decode(contents) else panic("it can't be read")
  expect Game.resume(saved)?.saved() == played.saved()
}
