# Notes

## Open questions about the spec
None.

## Rules that must always hold
1. A muffled drum is silent on that beat, however many pins strike it. Otherwise it sounds just
   when a pin strikes it. It's the pin that strikes or muffles, so one wheel can carry both kinds,
   for any of the drums.
2. I win exactly when my wheels play the card on every beat, however long the organ runs. The card
   has to come back into step too, so a 5-wheel on a 12-beat card is judged over 60 beats, and a
   lone 3-wheel over all 12.
3. Every puzzle can be won: its budget covers a known solution.
4. I never have more pins on the wheels than the budget allows, even by `undo` or from a saved file.
5. A command that's refused changes nothing, and a file that's refused is left as it was.
6. A move happens whole or not at all, however many notches it names. It changes only what I named,
   and one `undo` brings back exactly the pins that I had. Within the budget, placing, pulling or
   clearing is refused just when it would change nothing, or would pull from an empty hole.
7. Within the budget, `fill` is refused just when the drum already matches the card. Once it's
   accepted, that drum plays the card on every beat, however long the organ runs, and no other
   drum's pins have changed.
8. The advice on a move over the budget works. If I name more different notches than the whole
   budget, I'm told to name fewer. Otherwise I'm told how many pins to pull from holes that I didn't
   name, or for `fill`, "from the other drums". There are always that many to pull, any of them will
   do, and fewer won't.
9. The board never says that beats match when they don't, and if my wheels are wrong, it shows a
   wrong beat. When a hint tells me to listen to a beat, `show` straight after it draws that beat,
   marked wrong on that drum.
10. A hint never lies about the card, and never offers me a pin that I've already placed.
11. If I keep following the hints, I win, whatever mess I start from.
12. A hint spoils a finished drum only as a last resort, when I'm out of pins. To make room, it
    gives up the first of these that I have, on any drum:
    - A pin outside the known solution, if pulling it spoils no finished drum.
    - A pin of the known solution that a finished drum can do without. It takes bass before snare
      before cymbal, then the smallest wheel, then the lowest notch. A later hint may ask for that
      pin again.
    - A pin outside the known solution that a finished drum needs.

    A pin of the first or the last kind comes, if it can, from a drum that has more pins than the
    known solution gives it.
13. A record is a win that I made on that card, with the help that I'd had by then, counting the
    winning move itself. It never gets worse.
14. With `--save`, after any reply I can kill the program, start it on the same file, and play on
    exactly as if I'd just turned to the card that I was on. Only the numbers of fresh random cards
    may differ. Killing it at any other moment leaves a file that opens, too.
15. No run's save ever replaces another run's work that it hasn't read.

## Other rules that a player would notice
**Pins and cards**
- A notch has one hole for each drum. A pin put in a full hole replaces the one that's there, even
  when the budget is spent.
- Any number of the wheels may be used. Only pins are counted, and a wheel with none is ignored.
- The budget is the known solution's pins, plus up to two spare ones on easier cards.
- The known solution isn't always the shortest, and beating it earns a word of praise.
- `next` after the last tune gives a hard random card, and after a random card another of its level.
  `random` alone is medium.
- Commands ignore case, and any start of a drum's name will do. The end of input is like `quit`.

**The board and the hints**
- The drum that I'm working on is the one last pinned, pulled, filled or asked about, or the bass
  after turning to a card. `undo`, `clear`, `fold` and asking about a drum that's right don't change
  it. While it's right, the hints and the board follow the first wrong one of bass, snare and
  cymbal.
- The board draws all its drums for the round that holds the followed drum's first wrong beat. A won
  card shows its first round, and so does `fold`.
- Above a later round, the board says that the earlier beats match if they do on every drum.
  Otherwise it says so of the followed drum alone.
- Wrong beats are marked only on drums that have a pin.
- Hints lead to the known solution, so they may ask for a pin to be pulled that another solution
  could have kept.
- A hint gives its move only if the last hint on this card was the same one. Turning to a card
  starts its hints afresh.

**Help and records**
- A hint counts as help only if it gives a clue or a move. `answer` counts even on a card that's
  won.
- Any move that wins can set a record, even a `pull`. An `undo` never does, since that win was
  counted when it was first made.
- A move that wins with fewer pins than the record, but more help, gets "Your best stays at 3 pins,
  which took less help." just above "Type next for another tune." Every such move does, even a
  repeat, but no other reply, and never an `undo`.

**Saving**
- The file is written only when something that it holds has changed, so a read-only file fails at
  the first change. Turning to another card is a change, and so is a hint or `answer` that raises
  the card's help.
- Whether the file has changed under a run goes by its bytes alone, so an exact copy may be put in
  its place. Making a missing file is a save too: of two runs that both find it missing at their
  start, one exits in place of its welcome.
- An empty file is refused, and so is one that's damaged or has anything added.
- A file breaks a rule if it names a tune or a hole that doesn't exist, or has two pins in a hole or
  a position over the budget. So does one with a record that doesn't win, that had more help than
  its card remembers, or that misses a better win on the wheels or in the undo history.
