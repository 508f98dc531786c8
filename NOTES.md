# Notes

## Open questions about the spec
None.

## Rules that must always hold
1. A muffled drum is silent on that beat, however many pins strike it. Otherwise it sounds just
   when a pin strikes it.
2. I win exactly when my wheels play the card on every beat, however long the organ runs.
3. Every puzzle can be won: its budget covers a known solution.
4. I never have more pins on the wheels than the budget allows.
5. A hint never lies about the card, and never offers me a pin that I've already placed.
6. If I keep following the hints, I win, whatever mess I start from.
7. A command that's refused changes nothing.
8. A move within the budget is accepted if it changes something, and changes only what I named.
   The exception is `fill` on a drum that already matches the card, which is refused.
9. The board never lies: it never says that beats match when they don't. If my wheels are wrong, it
   shows a wrong beat.
10. A hint never spoils a finished drum while any finished drum has a pin that it can do without.
    It does so only when I'm out of pins, and the wrong drums have none but the answer's.
11. The card is a loop, and has to come back into step too. A 5-wheel on a 12-beat card is judged
    over 60 beats, and a lone 3-wheel over all 12.
12. It's the pin that strikes or muffles, so one wheel can carry both kinds, for any of the drums.
13. When a hint tells me to listen to a beat, `show` straight after it draws that beat, marked wrong
    on that drum.
14. If I pull as many other pins as a refusal tells me to, whichever I choose, the move is accepted.
    There are always that many to pull, and fewer wouldn't do. For `fill` they're the other drums'
    pins, and the refusal says so.
15. With `--save`, after any reply I can kill the program, start it on the same file, and play on
    exactly as if I'd just turned to the card that I was on. Only the numbers of fresh random cards
    may differ. Killing it at any other moment leaves a file that opens, too.
16. A record is a win that I made on that card, with the help that I'd had by then. It never gets
    worse.
17. A file that's refused is left as it was, and no file can put me over a budget, even by `undo`.
18. Once `fill` is accepted, that drum plays the card on every beat, however long the organ runs,
    and no other drum's pins have changed.
19. One `undo` brings back exactly the pins that I had before the `fill`.
20. No run's save ever replaces another run's work that it hasn't read.

## Other rules that a player would notice
- A notch has one hole for each drum. A pin put in a full hole replaces the one that's there, even
  when the budget is spent.
- Any number of the wheels may be used. Only pins are counted, and a wheel with none is ignored.
- Any wheels that play the card win, not just the known solution. That solution isn't always the
  shortest, and beating it earns a word of praise.
- The budget is the known solution's pins, plus up to two spare ones on easier cards.
- A command with several notches is one move: it happens whole or not at all, and one undo takes it
  back. A move that would change nothing is refused.
- A move over the budget is told to name fewer notches if it names more different ones than the
  whole budget. Otherwise it's told how many pins to pull from holes that it doesn't name. For
  `fill` it's always how many to pull "from the other drums".
- The hints and the board follow one drum: the one last pinned, pulled, filled or asked about, or
  the bass after turning to a card. While that's right, they follow the first wrong one of bass,
  snare and cymbal. A refused move, `undo`, `clear`, `fold` and asking about a drum that's right
  don't count as working on a drum.
- The board draws all its drums for the round that holds the followed drum's first wrong beat. A won
  card shows its first round, as `fold` always does. `hint` draws no board.
- Above a later round, the board says that the earlier beats match if they do on every drum.
  Otherwise it says so of the followed drum alone.
- Wrong beats are marked only on drums that have a pin.
- Hints lead to the known solution, so they may ask for a pin to be pulled that another solution
  could have kept.
- When the budget is spent, the pin that a hint gives up may be another drum's. Within rule 10, it
  comes from a drum that has more pins than the known solution gives it, if there is one.
- A hint gives up one of the answer's pins only if each of my others would spoil a finished drum,
  and then only one that a finished drum can do without. It takes bass before snare before cymbal,
  then the smallest wheel, then the lowest notch. A later hint may ask for that pin again.
- A hint gives its move only if the last hint on this card was the same one. Turning to a card
  starts its hints afresh, from the bass.
- Hints and `answer` cost no pins, but count as help toward a record. `answer` counts even on a card
  that's won. Every tune is open from the start.
- A `fill` counts as the answer, even for the win that it makes itself, and after it's undone. One
  that's refused, or is on a drum that the card never plays, leaves the card's help as it was.
- A `pull` or a `fill` that wins can set a record. An `undo` never does, since that win was counted
  when it was first made.
- A move that wins with fewer pins than the record, but more help, gets "Your best stays at 3 pins,
  which took less help." just above "Type next for another tune." Every such move does, even a
  repeat, but no other reply, and never an `undo`.
- Without `--save`, work on each card is kept until the program ends.
- The file is written only when something that it holds has changed, so a read-only file fails at
  the first change. Turning to another card is a change, and so is a hint or `answer` that raises
  the card's help.
- Whether the file has changed under a run goes by its bytes alone, so an exact copy may be put in
  its place. Making a missing file is a save too: of two runs that both find it missing at their
  start, one exits in place of its welcome.
- An empty file is refused, and so is one that's damaged or has anything added.
- A file breaks a rule if it names a tune or a hole that doesn't exist, or has two pins in a hole or
  a position over the budget. So does one with a record that doesn't win, that had more help than
  its card remembers, or that misses a better win on the wheels or in the undo history.
- `next` after the last tune gives a hard random card, and after a random card another of its level.
  `random` alone is medium.
- Commands ignore case, and any start of a drum's name will do. The end of input is like `quit`.
