// The organ's book of tunes, easiest first. Each is written as the pins that solve it.
import ./puzzle { Puzzle }
import ./wheels { Pin, Wheels, muffle, strike }

pub data Tune { title: Text, blurb: Text, spare_pins: u8 = 0, pins: List<Pin> }

pub fn Tune.puzzle(self) -> Puzzle { Puzzle.new(Wheels.of(@pins), @spare_pins) }

pub const book: List<Tune> = [
  Tune {
    title: "First Turn",
    blurb: "The bass sounds every 4 beats from beat 1. Try: strike bass 4 1",
    spare_pins: 1,
    pins: [strike(:bass, 4, 1), strike(:snare, 6, 3)],
  },
  Tune {
    title: "Three Against Four",
    blurb: "The bass seems to stumble, but it's only two steady wheels at once.",
    spare_pins: 1,
    pins: [strike(:bass, 3, 1), strike(:bass, 4, 1), strike(:snare, 3, 3)],
  },
  Tune {
    title: "The Missing Step",
    blurb: "It can be cheaper to strike too often, and muffle what you don't want.",
    spare_pins: 1,
    pins: [strike(:bass, 5, 1), strike(:snare, 2, 2), muffle(:snare, 5, 1)],
  },
  Tune {
    title: "The False Friend",
    blurb: "The card is a loop. What fits once round may not fit twice.",
    pins: [strike(:bass, 2, 1), muffle(:bass, 3, 3), strike(:snare, 12, 3), strike(:snare, 12, 8)],
  },
  Tune {
    title: "The Hiccup Waltz",
    blurb: "Oom-pah-pah, with holes in it. The holes keep time too.",
    spare_pins: 1,
    pins: [
      strike(:bass, 3, 1),
      muffle(:bass, 8, 4),
      strike(:snare, 3, 2),
      strike(:snare, 3, 3),
      muffle(:snare, 8, 8),
    ],
  },
  Tune {
    title: "The Dappled Gray",
    blurb: "The cymbal joins in. Only sizes that divide the card stay in step with it.",
    spare_pins: 1,
    pins: [
      strike(:bass, 4, 1),
      strike(:bass, 5, 1),
      muffle(:bass, 10, 9),
      strike(:snare, 2, 2),
      muffle(:snare, 5, 1),
      strike(:cymbal, 10, 7),
    ],
  },
  Tune {
    title: "Brass Ring Polka",
    blurb: "Start with the silences: a muffle fits only where the card never plays.",
    spare_pins: 1,
    pins: [
      strike(:bass, 2, 1),
      muffle(:bass, 3, 2),
      muffle(:bass, 5, 4),
      strike(:snare, 3, 2),
      strike(:snare, 5, 4),
      muffle(:snare, 10, 5),
      strike(:cymbal, 5, 1),
      muffle(:cymbal, 3, 3),
    ],
  },
  Tune {
    title: "Seven Wooden Horses",
    blurb: "From here on, there are no pins to spare.",
    pins: [
      strike(:bass, 2, 1),
      strike(:bass, 7, 4),
      muffle(:bass, 3, 3),
      strike(:snare, 3, 3),
      strike(:snare, 7, 2),
      muffle(:snare, 6, 1),
      strike(:cymbal, 7, 1),
      strike(:cymbal, 7, 5),
      muffle(:cymbal, 6, 2),
    ],
  },
  Tune {
    title: "The Steam Gallop",
    blurb: "Sixty beats, and no wheel needs more than six notches.",
    pins: [
      strike(:bass, 3, 1),
      strike(:bass, 4, 1),
      muffle(:bass, 5, 3),
      strike(:snare, 4, 3),
      strike(:snare, 5, 2),
      muffle(:snare, 6, 1),
      strike(:cymbal, 5, 1),
      strike(:cymbal, 6, 4),
      muffle(:cymbal, 3, 3),
      muffle(:cymbal, 4, 3),
    ],
  },
  Tune {
    title: "Last Ride of the Night",
    blurb: "The longest card in the book comes from just three little wheels.",
    pins: [
      strike(:bass, 3, 1),
      strike(:bass, 5, 1),
      muffle(:bass, 7, 4),
      strike(:snare, 5, 3),
      strike(:snare, 7, 2),
      strike(:snare, 7, 6),
      muffle(:snare, 3, 1),
      strike(:cymbal, 3, 3),
      strike(:cymbal, 7, 1),
      muffle(:cymbal, 5, 2),
      muffle(:cymbal, 5, 5),
    ],
  },
]
