# Wheels for the Band Organ

This is a puzzle that you play in a terminal. A carousel's organ has lost the punched card that
played its drums, and you rebuild the rhythm from small wheels, with only a few pins to spend. There
are ten tunes, and random cards at three levels.

## How to play
You have one wheel of each size from 2 to 12, and each turns one notch per beat. So a pin at notch 2
of wheel 5 acts on beats 2, 7, 12 and so on. A pin strikes a drum or muffles it, and a muffle always
wins. The card is a loop, and you have to match every beat until it and all your wheels are back in
step. Any wheels that do so within the card's budget of pins will win.

Build the game, and start it:

    stet build
    tmp/main

Type these three lines:

    tune 3
    strike bass 5 1
    strike snare 2 2

The board shows what the card plays, and what your wheels play under it. An `x` is a beat that
sounds, and the `^` marks one that's wrong.

    beat             1  2  3  4  5  6  7  8  9  10
    bass   card      x  .  .  .  .  x  .  .  .  .
           yours     x  .  .  .  .  x  .  .  .  .
           wheel 5   s  -  -  -  -  s  -  -  -  -

    snare  card      .  x  .  x  .  .  .  x  .  x
           yours     .  x  .  x  .  x  .  x  .  x
                                    ^
           wheel 2   -  s  -  s  -  s  -  s  -  s

    Pins: 2 of 4.
    The snare has a regular silence that you haven't used. Type hint for more.

The snare shouldn't sound on beat 6. Type `hint` for a clue, and `hint` again for the move:

    The snare is silent every 5 beats, starting on beat 1.
    Try: muffle snare 5 1

Type `muffle snare 5 1`, and the reply ends with your win:

    Pins: 3 of 4.
    *** The carousel turns! All 10 beats match, and round they go again. ***
    Type next for another tune.

The board and the hints follow the drum that you're working on, or the first wrong one once that's
right. If that drum only drifts against the card in a later round, the board draws that round.

| Type | To |
|-|-|
| `strike bass 4 1`, `muffle snare 5 2 3` | put in pins: a drum, a wheel, and one or more notches |
| `pull bass 4 1`, `clear` | take out some pins, or all of them |
| `undo` | take back your last move on this card |
| `fold snare 5` | wrap the card around a wheel, so that its regularities show as columns |
| `hint`, `hint cymbal` | get a clue, and the move itself if you ask again |
| `answer` | see the known solution, which is the one that the card was made from |
| `fill snare` | swap one drum's pins for the answer's, in one move |
| `tunes`, `tune 4`, `next` | list the tunes, or turn to any of them |
| `random easy`, `random hard 7` | play a random card. The same number gives the same card |
| `attic` | list your work on random cards |
| `show`, `help`, `quit` | draw the board, list the commands, or leave |

Each card keeps your work while you're away from it, and remembers the most help that you've had on
it: none, hints, or the answer. Hints and `answer` cost no pins. A `fill` counts as the answer, even
if you undo it, unless the card never plays that drum. A card's record is your best win, where less
help is better, and then fewer pins. `tunes` and `attic` show the records.

## Saving
Start the game with `tmp/main --save book` to keep it in the file `book`. That holds the card that
you're on, and each card's pins, undo history, help and record. A missing file is made, but a
missing folder isn't. Without `--save`, no file is read or written.

Each change is saved before its reply is printed, so you can kill the program at any moment. That
may leave a hidden temporary file beside yours, which does no harm.

If the file can't be read, isn't a whole saved game or breaks a rule, or if a save fails, the
program says so on standard error and exits with 1. It does the same, in place of a reply, if it has
a change to save and the file is no longer what it last read or wrote. It leaves that file alone, so
start it again to carry on from there. Looking around and quitting still work, and a deleted file is
made again.

## Limits
- Different numbers can give the same random card, mostly easy ones. Help and records go by the
  number, so the same card under another number starts afresh.
- A random card may give two drums the same part, mostly on easy cards. That stays, since every
  number keeps its card.
- Only runs of this game take turns to save, so what another program writes to the file in the very
  instant of a save can be lost.
- The file is binary, with a checksum, and isn't for editing. Its records are checked against their
  cards, but that can't tell who made the wins.

## What's proved
The proofs are about what the game works out, between reading your line and printing its reply. They
assume that making up a random card comes to an end.

- **Winning.** A drum sounds just when a pin strikes it and none muffles it. A card counts as won
  just when your wheels play it on every beat, however long they run. Every card has a solution that
  fits its budget.
- **Moves.** You're never over the budget, even by `undo` or from a saved file. A move changes just
  the pins that you named, and `undo` takes back exactly one move. A `fill` leaves its drum playing
  the card. A line that's refused changes nothing, and no command changes your work on another card.
- **Advice.** When you're told how many pins to pull to fit the budget, there are that many, any of
  them will do, and fewer won't. You're told to name fewer notches only if pulling wouldn't help.
- **Hints.** There's a hint whenever the card isn't won, and the pulse, silence or wrong beat that
  it finds is really there. Following the hints wins from any position. A hint spoils a finished
  drum only when you're out of pins, and no finished drum has a pin that it can do without.
- **The board.** Unless you've won, the round that's chosen for drawing has a wrong beat in it. If
  the beats before it are said to match, they do.
- **Records.** A move that wins sets the record just when it's the card's first win or a better one,
  and the record has the help that you'd had by then. No command makes a record worse, or lowers a
  card's help.
- **Saving.** A game that's turned into bytes and back is on the same card, with the same work on
  every card. Nothing is written to a file that the game refuses to open.

`stet prove --list-claims` gives the exact claims.

## What's only tested
- Reading your lines and printing the replies are tested, on examples and against a plain model of
  the game. That covers the drawn board, the words of each hint, the remarks on a win and both
  lists.
- Generated sessions test which card a command turns to, which drum the board and the hints follow,
  and when a hint gives its move. Examples test the order in which hints give up pins.
- Simulations of kills, power cuts, failing disks and several runs at once test that each change
  reaches the disk before its reply, and that no run saves over what it hasn't read. Other tests
  check that a damaged file, or one with a false record, is refused.
- Tests check that making up a random card comes to an end, that the card suits its level, and that
  a number keeps its card.
- That the program doesn't crash or hang is, for the most part, only tested.

`stet test --thorough --scripts` runs all the tests.
