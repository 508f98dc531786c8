# Wheels for the Band Organ

A terminal puzzle. A carousel's organ has lost the punched card that played its drums, and you
rebuild the rhythm from small wheels, with only a few pins to spend. There are ten tunes, and random
cards at three levels.

    stet build
    tmp/main --save book

## How to play
You have one wheel of each size from 2 to 12, and each turns one notch per beat. So a pin at notch 2
of wheel 5 acts on beats 2, 7, 12 and so on. A pin strikes a drum or muffles it, and a muffle always
wins. The card is a loop, and you have to match every beat until it and all your wheels are back in
step.

Type `tune 3`, `strike bass 5 1` and `strike snare 2 2`, and you'll see:

    beat             1  2  3  4  5  6  7  8  9  10
    bass   card      x  .  .  .  .  x  .  .  .  .
           yours     x  .  .  .  .  x  .  .  .  .
           wheel 5   s  -  -  -  -  s  -  -  -  -

    snare  card      .  x  .  x  .  .  .  x  .  x
           yours     .  x  .  x  .  x  .  x  .  x
                                    ^
           wheel 2   -  s  -  s  -  s  -  s  -  s

    Pins: 2 of 4.
    The snare has a regular silence that you haven't used. Type hint for more.

Now `muffle snare 5 1` wins.

The board and the hints follow the drum that you're working on, or the first wrong one once that's
right. If that drum only drifts against the card in a later round, the board draws that round.

| Type | To |
|-|-|
| `strike bass 4 1`, `muffle snare 5 2 3` | put in pins: a drum, a wheel, and one or more notches |
| `pull bass 4 1`, `undo`, `clear` | take pins out |
| `fold snare 5` | wrap the card around a wheel, so that its regularities show as columns |
| `hint`, `hint cymbal` | get a clue, and the move itself if you ask again |
| `answer` | see a whole solution |
| `fill snare` | swap one drum's pins for the answer's, in one move |
| `tunes`, `tune 4`, `next` | choose a tune |
| `random easy`, `random hard 7` | play a random card. The same number gives the same card |
| `attic` | list your work on random cards |
| `show`, `help`, `quit` | draw the board, list the commands, or leave |

Every tune is open from the start, and each card keeps its pins while you're away from it. Any wheels
that play the card win. Hints and `answer` cost no pins.

Each card remembers the most help that you've had on it: none, hints, or the answer. Its record is
your best win, where less help is better, and then fewer pins. `tunes` and `attic` show the records.
If a move wins with fewer pins than the record but more help, its reply says why the record stays.

Different numbers can give the same random card, mostly easy ones. Help and records go by the
number, so the same card under another number starts afresh. A random card may also give two drums the
same part, again mostly on easy cards. That stays, since every number keeps its card.

`fill` counts as the answer, even if you undo it, unless the card never plays that drum. It's
refused if the drum already matches the card, or if the answer's pins won't fit the budget. To make
room, pull pins from the other drums.

## Saving
`--save FILE` keeps the card that you're on, and each card's pins, undo history, help and record.
Without it, no file is read or written. A missing file is made, but a missing folder isn't.

Each change is saved before its reply is printed, so you can kill the program at any moment. That
may leave a hidden temporary file beside yours, which does no harm.

If a run has a change to save, and the file holds anything but what that run last read or wrote, it
leaves the file alone. It prints no reply, says on standard error that the file has changed, and
exits with 1. So one run never wipes out another's work, even if both save at the same moment. Start
it again to carry on from the file. Looking around and quitting still work, and a deleted file is
made again. Only runs of this game take turns, so what another program writes in the very instant of
a save can still be lost.

If the file can't be read, isn't a whole saved game or breaks a rule, or if a save fails, the
program says so on standard error and exits with 1. A refused file is left as it was. The file is
binary, with a checksum, and isn't for editing.

## What's proved
The proofs are about what the game works out: its pins, beats, hints and advice. That it then prints
just those is only tested. Unless a line says so, they don't rule out a crash or a hang. "The known
solution" is the one that each card is made from.

**The organ and the judge**
- A drum sounds just when a pin strikes it and none muffles it. A pin acts on the beat of its notch,
  and then once in every turn of its wheel.
- A puzzle counts as won just when the wheels play the card on every beat, however long they run.
  "The carousel turns!" is never announced otherwise.
- The number of beats until all are back in step is the first time that they are.
- Every puzzle, random ones included, has a solution that fits its budget.

**Moves**, once the line has been read
- The pins on the wheels never exceed the budget, even after an undo.
- Placing pins is accepted just when the result fits the budget and one of them is new. Pulling is
  accepted just when every hole has a pin. Either changes the holes that it names, and no others.
- `fill` is accepted just when the drum is wrong and the result fits the budget. That drum then has
  just the known solution's pins, and plays the card on every beat, however long the organ runs. No
  other drum's pins change, and one `undo` brings back exactly the pins from before.
- The advice on a move over the budget works. You're told to name fewer notches just when the move
  names more than the whole budget, so that pulling wouldn't help. Otherwise you're told how many
  other pins to pull. There are that many, any of them will do, and fewer won't. For `fill`, they
  have to be the other drums' pins.
- `clear` empties the wheels, and `undo` takes back exactly one move. They're refused only when
  there's nothing to clear or undo.
- A line that's refused or isn't understood changes nothing.
- No other command changes the pins or the undo history of a card, and work is kept with the card
  that it was done on.

**Help and records**
- `answer` counts as help, and so does a hint about a card or a drum that's wrong. An accepted
  `fill` counts as the answer if the card ever plays that drum, and a record that it sets then says
  so. No other `fill` or command changes a card's help, and none lowers it.
- Putting pins in, taking them out or filling a drum sets the record just when it wins, and is the
  card's first win or a better one. The record then has those pins, and the help so far. Neither
  `undo` nor any other command changes a record, so it never gets worse.
- A record that you set has pins that play its card, within the budget.

**Saving**
- A saved game comes back as it was, with the same card, the same work on every card and fresh
  hints. What's proved is that turning a game into bytes and back always gives this. Writing those
  bytes to the file and reading them from it are only tested.
- No file can put you over a budget, even by `undo`. A file's records are also checked against their
  cards each time it's opened. That check is only tested, and can't tell who made the wins.
- Nothing is written before the game has tried to open the file, or after it's refused.

**The board**
- The round that's chosen for drawing holds the followed drum's first wrong beat, so there's a wrong
  beat in it unless the card is won. A won card gets its first round.
- If the beats before that round are said to match, on one drum or on all, they do.
- A beat that a hint says to listen to is in that round and is wrong, on a drum that's drawn. That
  the board and the hints follow the same drum is only tested.
- A drum is left off the board only if it has no pins and no wrong beat.

**Hints**
- A hint is found just when the puzzle isn't won. The search always ends, and never panics.
- A pin that it offers is part of the known solution, isn't on the wheels yet, and fits the budget.
- A silence that it describes is never broken by the card. A pulse that it describes is really
  there, and the card skips just the beats that it lists, each time round.
- A pin that it says to pull is on the wheels. Either it strikes a rest or muffles a note on the
  beat that's named, or the budget really is spent.
- It pulls one of the known solution's pins only if that drum is right both with it and without it,
  and each of your pins outside the known solution is needed by a drum that's right.
- A hint touches a drum that's right only when the budget is spent. It never spoils one while any
  drum that's right has a pin that it can do without, or while a wrong drum has a pin outside the
  known solution.
- Following the hints wins, from any position on any puzzle, even if you skip from drum to drum. No
  move is refused. With P pins on the wheels and K in the known solution, it takes at most
  (P + 1) × (2K + 1) moves.
- A hint gives away its move only if the game remembers it as the last hint that you had. Turning to
  a card forgets that.

## What's only tested
- Reading commands, including that a hint's `Try:` line reads back as the move that the hint means.
- All that's printed. Tests read the board, the folds and the words of each hint back against a
  plain model, on generated positions of the ten tunes. They type `show` after a hint that names a
  beat and look for its mark, and they take the printed advice on a move over the budget. The news
  of a win, `answer` and the layout of the list of tunes are tried on examples.
- The records in `tunes` and `attic`, the attic's order, "That beats your best" and "Your best
  stays". Generated sessions, with restarts from the saved game, compare these with a plain model.
- That each change reaches the disk before its reply and is there at the next start, that no file is
  touched without `--save`, and that a damaged or unreadable file is refused. Simulations try a
  kill, a power cut and a failing disk at each step of a save.
- That a run never saves over what it hasn't read. Generated sittings mix three runs with deleted,
  restored and foreign files. Simulations, and the real program, have several runs save at once.
- Which card a command turns to, which drum you're working on, which hint is remembered, and that
  every win is announced. Generated sessions compare these with a plain model, except for `next` and
  an unnumbered `random`, which have examples.
- That a hint says "You need no hint" or "already matches" only when it's so.
- Which pin to give up when the budget is spent, among those that the rules above allow.
- That composing a random card comes to an end, gives a card that suits its level, and gives the
  same card for a number as earlier versions did. The proofs about commands assume that it ends.
- That the rest of the program doesn't panic. Its indexes and arithmetic are checked at run time.
