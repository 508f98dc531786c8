# Wheels for the Band Organ

A terminal puzzle. A carousel's organ has lost the punched card that played its drums, and you
rebuild the rhythm from small wheels, with only a few pins to spend. There are ten tunes, and random
cards at three levels.

    stet build
    tmp/main

## How to play
You have one wheel of each size from 2 to 12, and each turns one notch per beat. So a pin at notch 2
of wheel 5 acts on beats 2, 7, 12 and so on. A pin strikes a drum or muffles it, and a muffle always
wins. The card is a loop, and you have to match every beat until it and all your wheels are back in
step.

Type `tune 3`, `strike bass 5 1` and `strike snare 2 2`, and you'll see:

    beat             1  2  3  4  5  6  7  8  9  10
    bass   card      x  .  .  .  .  x  .  .  .  .
           yours     x  .  .  .  .  x  .  .  .  .
           wheel 5   s  -  -  -  -  s  -  -  -  -

    snare  card      .  x  .  x  .  .  .  x  .  x
           yours     .  x  .  x  .  x  .  x  .  x
                                    ^
           wheel 2   -  s  -  s  -  s  -  s  -  s

    Pins: 2 of 4.
    The snare has a regular silence that you haven't used. Type hint for more.

Now `muffle snare 5 1` wins.

| Type | To |
|-|-|
| `strike bass 4 1`, `muffle snare 5 2 3` | put in pins: a drum, a wheel, and one or more notches |
| `pull bass 4 1`, `undo`, `clear` | take pins out |
| `fold snare 5` | wrap the card around a wheel, so that its regularities show as columns |
| `hint`, `hint cymbal` | get a clue, and the move itself if you ask again |
| `answer` | see a whole solution |
| `tunes`, `tune 4`, `next` | choose a tune |
| `random easy`, `random hard 7` | play a random card. The same number gives the same card |
| `show`, `help`, `quit` | draw the board, list the commands, or leave |

## What's proved
These hold for every call that returns. The program isn't proved free of panics.
- A drum sounds just when a pin strikes it and none muffles it.
- A puzzle counts as won just when the wheels play the card on every beat, however long they run.
- Every puzzle, random ones included, has a solution that fits its budget.
- The pins on the wheels never exceed the budget, even after an undo.
- A refused command changes nothing.
- A hint is found just when the puzzle isn't won. A pin that it offers is part of a solution, and
  isn't on the wheels yet. A silence that it offers is never broken by the card. A pin that it says
  fights the card really does strike a rest, or muffle a beat that the card plays.

## What's only tested
- Reading commands, and all that's printed: the board, the folds, the news of a win and the words of
  a hint, including its list of a pulse's muffled beats.
- That following the hints wins from any position. That there's always a pin to offer or to blame is
  checked at run time.
- That composing a random card comes to an end, and gives a card that suits its level.
