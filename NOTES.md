# Notes

## Rules that must always hold
1. A description removes a number only if it fits that one and no other that remains, and then it
   removes nothing else. A failed description lists everything that it fits, and removes nothing.
2. Nobody plays a card that they don't hold, or more cards than the length limit.
3. The computer passes only when no description within the length limit works, even if it's gentle.
4. A gentle computer never plays more cards than it needs, even if a longer description would spare
   its favorites or win the game.
5. The computer never sees my favorites while they're in the contest. It has to guess, and it learns
   my taste only from rounds that have ended.
6. Given the same play, what the computer suspects never depends on which numbers it backs. So its
   spoken guess may name one of its own, since avoiding them would give them away.
7. The game goes on until one number is left. That number wins, for whoever backed it, and is then
   disqualified.
8. A match's score is exactly the results of its finished rounds. It ends after its last round, or
   as soon as one side's lead is greater than the number of rounds left, and otherwise only if I
   leave.
9. No number wins two rounds of a match.
10. The same seed, options and typed lines give the same play.

## Other rules
These are the ones that neither SPEC.md nor README.md gives.

### A game
- A favorite stays secret until it's disqualified. A player whose favorites have all gone can still
  play for a draw.
- I may pass whenever I like, but the computer must remove its own favorite if nothing else works.
- Each player draws at random from a deck of their own, which has one of each card. A card that was
  just spent can't come back in that same draw.
- A failed description tells the computer nothing, though a pass does.
- The computer guesses aloud only while a favorite of mine remains, and so does a number that I've
  spared in this round. It names the contestant that it suspects most, which my taste can make one
  that I haven't spared.

### A match
- Every table begins with the round and the score, and the next round's table follows a ceremony at
  once. A single game never mentions a round or a match.
- A later round's deal depends only on the seed, the round and the numbers that have already won.
- Leaving a match abandons it. The unfinished round counts for nobody, and its secrets stay hidden.
- A number is harder to describe than another if fewer descriptions from the whole deck single it
  out, among the twelve that began its round. My taste is how hard my favorites have been, over all
  finished rounds.
- Over 500 or more five-round matches without `--gentle`, take the player that README.md measures the
  learning against. If they always back the three hardest, they win under 40% of matches. If they
  back at random, the learning raises their share by five points at most.

### Typed lines
- Case, commas, hyphens, square brackets, the words "the" and "number", and the spacing within a
  card's name are ignored. But in a line of numbers, a hyphen is a minus sign if it's straight before
  a digit, and not straight after a letter or digit. A number may have any number of digits, and a
  refusal names it in full. A blank line shows the table again.
- A line that can't be played is refused with one reason, and doesn't cost the turn:
  - The reason is the first word that the game doesn't know, if there is one. It knows "three" and
    "fold", as it does "digit" and "sum".
  - Otherwise, unless the line is all numbers, it's the first word that isn't part of a card, even if
    that's a good number. So `22 30 three` and `22 30 sum` both get `I can't make sense of "22" there.`
  - A backing is refused for its count, and then for its first bad number. During play, any line of
    numbers is refused, since a number can't just be named.
  - A description is refused for its length, then for its first bad card, and last for its grammar.

### Starting and stopping
- `--rounds 1` is a single game. A value outside 1 to 9 exits with 2, as a bad seed does.
- The opening and `help` say that the computer is being gentle just when it is.
- The end of input is the same as `quit`. A game or a match that's finished or quit exits with 0, and
  its last line gives the options that repeat it, with the seed first and any `--gentle` last.
- If the input can't be read, the program says why and exits with 1.
