# Notes

## Open questions
SPEC.md leaves these open. Each has the answer that the program gives today.
- **Can both players back the same number?** No. Neither would ever attack it, so it would nearly
  always win, for both. You choose first, and the computer is dealt its favorites from the rest.
- **Who wins if nobody backed the last number?** Nobody. So a player whose favorites have all gone
  can still play for a draw.
- **How long does a favorite stay secret?** Until it's disqualified.
- **Must the computer disqualify its own favorite, if nothing else works?** Yes, since it may pass
  only when no description works. You may pass whenever you like.
- **May the computer's spoken guess name one of its own favorites?** Yes. The guess comes only from
  your play, since avoiding its own would give them away. So about one guess in five is one that it
  knows is wrong. It could instead skip those, and leak a little, or say nothing.
- **Does a failed description tell the computer anything?** No, though a pass does. So failing on
  purpose lets you skip a turn, keep your hand and raise no suspicion. It could instead count as a
  pass, which would punish honest slips too.

## Rules that must always hold
1. A description removes a number only if it fits that one and no other that remains, and then it
   removes nothing else.
2. A failed description lists everything that it fits, and removes nothing.
3. Nobody plays a card that they don't hold, or more cards than the length limit.
4. The computer passes only when no description within the length limit works.
5. The computer never sees my favorites while they're in the contest. It has to guess.
6. The game goes on until one number is left. That number wins, for whoever backed it, and is then
   disqualified.

## Other rules
- The contestants are from 1 to 50.
- Each player draws at random from a deck of their own, which has one of each card. A card that was
  just spent can't come back in that same draw.
- A line that isn't a legal description is refused with the reason, and doesn't cost the turn.
  If it has a word that the game doesn't know, the reason names the first such word.
- Case, commas, hyphens, square brackets and the words "the" and "number" are ignored in a
  description, and so is the spacing within a card's name. A blank line shows the table again.
- The end of input is the same as `quit`. A game that's finished or quit prints its seed and exits
  with 0. If the input can't be read, the program says why and exits with 1.
