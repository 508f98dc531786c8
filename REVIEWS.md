# Reviews

## 2027-01-07, of commit 85c1bbc
**No bug found.**

### For the owner to decide
Each of these was seen in the built program. All look deliberate, but could hurt a player.

1. **A run that's been left open can wipe out another's records.** Start two runs on one file, and
   win tune 1 in the second. Type just `hint` in the first, and the win is gone from the file, with
   no warning. That's the ticket's "last to save wins". Likewise, a text file that's put in the
   save's place during a run is overwritten by the next move, though it would be refused at the
   start. Should a run stop when its file has changed under it?
2. **A hint can spoil a finished drum while a pin is lying idle.** Type `tune 4`,
   `strike bass 6 1 5`, `muffle bass 3 3`, `strike snare 12 3`, `hint`, `hint`. The bass is right,
   and its muffle does nothing, so `pull bass 3 3` and `strike snare 12 8` would win. The hint says
   `pull bass 6 1`, which breaks the bass, and the hints then take three more moves to win. They
   reach this position by themselves from `strike bass 6 1 3 5`. README.md allows it, since a hint
   never pulls a pin of the known solution, but rule 10 of NOTES.md promises "only as a last
   resort". Which is meant?
3. **The advice on a `fill` that won't fit can seem not to work** (NOTES.md's second question). Type
   `tune 2`, `strike snare 6 3 6`, `strike cymbal 2 1`, `strike bass 5 1`, `fill bass`. It says
   "Pull 1 other pin first." After `pull bass 5 1`, it says just the same. Should it name the other
   drums?
4. **A `fill` that gives nothing away still rules out an unaided record** (NOTES.md's first
   question). On tune 1, which has no cymbal, type `strike cymbal 2 1` and `fill cymbal`, and then
   win by hand. The record is "restored with 2 pins and the answer", for good. Neither `help` nor
   the reply warns of that. Should it count?

### What was tried
- 100,000 random steps beside a separate model, on tunes and random cards, with kills and restarts.
  The boards, rulers, refusals, records, `tunes`, `attic` and what the hints say of the card agreed.
- Every card that a plain `random` can give, 99,999 at each level. Each level took under 3 seconds.
- Odd lines: the largest and smallest numbers, tabs, CRLF, bytes that aren't text and a line of
  300 MB. Also the program's own output, and its save file, as its input.
- Save files that were empty, cut short, doubled, deleted or replaced in use, or reached by a link,
  and folders, devices and odd names. 6,000 altered files with a good checksum gave no panic and
  went over no budget, and each that was refused was left as it was.
- 200 kills at random moments, and three runs saving to one file at once. The file always opened.
- Saves with 5,000 moves on one card, 2,000 won cards, and 1,000 moves on the longest cycle. Each
  opened in under 0.2 seconds.

### What's called proved
`stet prove` still passed on a scratch copy with these five slips in it, so README.md shouldn't call
these jobs proved. The committed code does all five correctly.
- Every saved file is refused, because its signature is read from the wrong place.
- A file's record is accepted though its pins don't play the card. The claim and the check on the
  file share `is_fair`.
- The board draws the round for empty wheels, and not for the player's.
- A hint's clue is for empty wheels, and not for the player's.
- The line above a later round names some other drum, when all of them match.

## 2027-01-07, a second review, of commit 13c3078
**No bug found.** This one looked where the first didn't. The four questions above are still open.

### For the owner to decide
Each of these was seen in the built program, and none breaks a written rule.

1. **Easy cards come round again under other numbers.** The 99,999 numbers give only 2,738 different
   easy cards, so about half of those who play 60 will meet one twice. Help and records go by the
   number. Type `random easy 17`, `answer`, `random easy 86`, and then the four lines of that
   answer. `attic` says "restored with 4 pins, unaided". Medium has 18 repeats in all, and hard has
   none. Should `next` and a plain `random easy` skip a card that I've already played?
2. **About one easy card in 18 has the same part for both drums**, so there's only half a puzzle.
   `random easy 12` is one. Two drums are alike on 684 medium cards and 86 hard ones too. Should a
   fresh card avoid these? Saved games rely on each number keeping its card.
3. **One hint stops an unaided record from ever improving.** On tune 1, win with `strike bass 4 1`
   and `strike snare 12 3 9`. It says "It can be done with 2 pins, if you care to try." Type
   `pull snare 12 3 9`, `hint`, `strike snare 6 3`. That wins with 2 pins, but `tunes` says
   "restored with 3 pins, unaided", for good. It's just what the ticket on records asks, but nothing
   tells the player why the win didn't count. Should the reply say so?

### What was tried
- A real terminal: Ctrl-D on an empty line and in mid-line, Ctrl-C, a hang-up with a command half
  typed, stopping and resuming, arrow and erase keys, pasted lines, non-blocking input and two idle
  minutes. No move was lost.
- Earlier versions, built from the history. 30,009 numbered cards and their answers are the same as
  in e70b42f and a40945f. 150 saved games, passed back and forth between a40945f (before `fill`) and
  this version, played just as they did in this version alone.
- 93,189 positions that random play seldom reaches, on the ten tunes and 15 random cards: the known
  solution with one pin changed or added, a pulse spread over a larger wheel, and wheels picked to
  drift as late as possible, up to 540 beats in. The wins, rounds, rulers, drums' rows and beats
  named by hints agreed with a separate model. No hint offered a pulse or a silence that was already
  in use on another wheel.
- The tunes themselves. Every pin of each answer is needed, and wheels that divide the card can't do
  with fewer. No card that a plain `random` gives is just a shorter card played over again.
- Missing, empty, repeated and misspelt options, closed standard streams and a full output device.
- A save that hit a limit on file size. It exited with 1, and the file held the last move that had a
  reply. A save keeps the file's mode and follows a dangling link. A second hard link keeps the old
  game.
- One sitting that won 3,000 cards, saving every move. It took about 2 ms a move.
- The owner's 23 current cases, whose output and exit codes all match.

**Not tried:** a file or folder that the player may not read or write, since the review ran as root.
