# Notes

## Open questions about the spec
- **What does the card play after its last beat?** The spec doesn't say. Here it's a loop, so it
  counts as one more wheel that has to come back into step. A 5-wheel on a 12-beat card is judged
  over 60 beats, and a lone 3-wheel over all 12.
- **Is it a wheel or a pin that strikes or muffles?** The spec says both. Here it's the pin, so one
  wheel can carry both kinds, for any of the drums.

## Rules that must always hold
1. A muffled drum is silent on that beat, however many pins strike it. Otherwise it sounds just
   when a pin strikes it.
2. I win exactly when my wheels play the card on every beat, however long the organ runs.
3. Every puzzle can be won: its budget covers a known solution.
4. I never have more pins on the wheels than the budget allows.
5. A hint never lies about the card, and never offers me a pin that I've already placed.
6. If I keep following the hints, I win, whatever mess I start from.
7. A command that's refused changes nothing.
