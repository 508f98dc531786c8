# Reviews

## 2027-01-07, of commit 85c1bbc
**No bug found.**

### For the owner to decide
Each of these was seen in the built program. All look deliberate, but could hurt a player.

1. **A run that's been left open can wipe out another's records.** Start two runs on one file, and
   win tune 1 in the second. Type just `hint` in the first, and the win is gone from the file, with
   no warning. That's the ticket's "last to save wins". Likewise, a text file that's put in the
   save's place during a run is overwritten by the next move, though it would be refused at the
   start. Should a run stop when its file has changed under it?
2. **A hint can spoil a finished drum while a pin is lying idle.** Type `tune 4`,
   `strike bass 6 1 5`, `muffle bass 3 3`, `strike snare 12 3`, `hint`, `hint`. The bass is right,
   and its muffle does nothing, so `pull bass 3 3` and `strike snare 12 8` would win. The hint says
   `pull bass 6 1`, which breaks the bass, and the hints then take three more moves to win. They
   reach this position by themselves from `strike bass 6 1 3 5`. README.md allows it, since a hint
   never pulls a pin of the known solution, but rule 10 of NOTES.md promises "only as a last
   resort". Which is meant?
3. **The advice on a `fill` that won't fit can seem not to work** (NOTES.md's second question). Type
   `tune 2`, `strike snare 6 3 6`, `strike cymbal 2 1`, `strike bass 5 1`, `fill bass`. It says
   "Pull 1 other pin first." After `pull bass 5 1`, it says just the same. Should it name the other
   drums?
4. **A `fill` that gives nothing away still rules out an unaided record** (NOTES.md's first
   question). On tune 1, which has no cymbal, type `strike cymbal 2 1` and `fill cymbal`, and then
   win by hand. The record is "restored with 2 pins and the answer", for good. Neither `help` nor
   the reply warns of that. Should it count?

### What was tried
- 100,000 random steps beside a separate model, on tunes and random cards, with kills and restarts.
  The boards, rulers, refusals, records, `tunes`, `attic` and what the hints say of the card agreed.
- Every card that a plain `random` can give, 99,999 at each level. Each level took under 3 seconds.
- Odd lines: the largest and smallest numbers, tabs, CRLF, bytes that aren't text and a line of
  300 MB. Also the program's own output, and its save file, as its input.
- Save files that were empty, cut short, doubled, deleted or replaced in use, or reached by a link,
  and folders, devices and odd names. 6,000 altered files with a good checksum gave no panic and
  went over no budget, and each that was refused was left as it was.
- 200 kills at random moments, and three runs saving to one file at once. The file always opened.
- Saves with 5,000 moves on one card, 2,000 won cards, and 1,000 moves on the longest cycle. Each
  opened in under 0.2 seconds.

### What's called proved
`stet prove` still passed on a scratch copy with these five slips in it, so README.md shouldn't call
these jobs proved. The committed code does all five correctly.
- Every saved file is refused, because its signature is read from the wrong place.
- A file's record is accepted though its pins don't play the card. The claim and the check on the
  file share `is_fair`.
- The board draws the round for empty wheels, and not for the player's.
- A hint's clue is for empty wheels, and not for the player's.
- The line above a later round names some other drum, when all of them match.
