# Notes

## Open questions about the spec
- **What is a suit?** The spec gives a card only a direction and a gust, and makes directions the
  ranks. So the gusts are the suits: puffs, breezes and gales.
- **Can a card of another suit take the trick?** The spec says that the closest card wins, and makes
  no exception. So it can.
- **How does a card swing the wind?** By its gust's full strength, toward the card's direction, even
  if that overshoots. Every card has to swing it, so one that's dead on or dead opposite swings it
  clockwise.
- **When does a chain tangle, and what does it score?** The spec doesn't say. README.md has the
  rules that were chosen, in which nothing is left to chance.

## What must always hold
1. The trick goes to the card closest around the compass to the final wind, and a tie goes to the
   earlier card.
2. A player who can follow suit must, and one who can't may play any card.
3. I play only my own cards, once each, on my own turn. A play that's refused costs me nothing.
4. Nobody sees my hand. A computer chooses from only what a person in its seat could see.
5. My chain loses vanes only when a vane that I win tangles it, and I score for what's left on it.
6. Nobody can hold up my game by leaving, going silent or not reading.
