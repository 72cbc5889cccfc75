# Notes

## Open questions
This has the answer that the program gives today.
- **Which word is blamed when a backing has a stray word that the game knows?** The first that isn't
  part of a card, even if it's a good number. So `22 30 three` and `22 30 sum` both get `I can't make
  sense of "22" there.` It could name the stray word instead.

## Rules that must always hold
1. A description removes a number only if it fits that one and no other that remains, and then it
   removes nothing else.
2. A failed description lists everything that it fits, and removes nothing.
3. Nobody plays a card that they don't hold, or more cards than the length limit.
4. The computer passes only when no description within the length limit works, even if it's gentle.
5. The computer never sees my favorites while they're in the contest. It has to guess.
6. The game goes on until one number is left. That number wins, for whoever backed it, and is then
   disqualified.
7. A match's score is exactly the results of its finished rounds. It ends after its last round, or
   as soon as one side's lead is greater than the number of rounds left, and otherwise only if I
   leave.
8. The computer learns my taste only from rounds that have ended. What I back in this round is as
   secret as in a single game.
9. No number wins two rounds of a match.
10. The same seed, options and typed lines give the same play.
11. A gentle computer never plays more cards than it needs.
12. What the computer suspects, and so the guess that it says aloud, never depends on which numbers
    it backs, given the same play.

## Other rules
- The contestants are from 1 to 50.
- Both players can't back the same number. I choose first, and the computer is dealt its favorites
  at random from the rest.
- If nobody backed the last number, nobody wins. So a player whose favorites have all gone can still
  play for a draw.
- A favorite stays secret until it's disqualified.
- The computer must disqualify its own favorite if nothing else works. I may pass whenever I like.
- With `--gentle`, the computer plays the fewest cards that work, on every turn of every round. It
  chooses among the descriptions of that length by what it suspects and risks. If they would all
  remove a favorite of its own, it plays one anyway, even if a longer description would spare them
  or win the game.
- `--gentle` changes only the computer's choice of move, and not the deal, the favorites, my length
  limit or how it watches, guesses and learns. The opening and `help` say that it's being gentle, and
  the last line repeats the option after the others. Without it, no line of play says "gentle".
- My taste shows in the computer's spoken guess. It says nothing until I've spared a number that's
  still in this round. It then names the contestant that it suspects most, which my taste can make
  one that I haven't spared. It stops guessing aloud once my favorites have all gone.
- The computer's spoken guess may name one of its own favorites, since avoiding them would give them
  away.
- A failed description tells the computer nothing, though a pass does.
- Each player draws at random from a deck of their own, which has one of each card. A card that was
  just spent can't come back in that same draw.
- A line that isn't a legal description is refused with the reason, and doesn't cost the turn.
  If it has a word that the game doesn't know, the reason names the first such word. It knows
  "three" and "fold", as it does "digit" and "sum".
- Case, commas, hyphens, square brackets and the words "the" and "number" are ignored in a
  description, and so is the spacing within a card's name. A blank line shows the table again.
- A line of numbers ignores all that a description does, except that a hyphen is a minus sign if it's
  straight before a digit, and not straight after a letter or digit. During play, such a line is
  refused, since a number can't just be named. A line that mixes numbers with cards is refused too.
- A number is a number however many digits it has. A long one is refused as any other that isn't a
  contestant would be, and is named in full.
- The end of input is the same as `quit`. A game or a match that's finished or quit prints its seed
  and exits with 0. If the input can't be read, the program says why and exits with 1.
- `--rounds` takes 1 to 9, and any other value exits with 2, as a bad seed does. With 1, play is a
  single game, and nothing that's printed mentions a round or a match.
- Round 1 of a match is the single game for that seed. A later round's deal depends only on the
  seed, the round and the numbers that have already won.
- In a match, every table begins with the round and the score. The next round's table follows a
  ceremony at once.
- Leaving a match abandons it. The unfinished round counts for nobody, and its secrets stay hidden.
- A number is harder to describe than another if fewer descriptions from the whole deck single it
  out, among the twelve that began its round. My taste is how hard my favorites have been, over all
  finished rounds, so hard and easy choices cancel out.
- Over 500 or more five-round matches without `--gentle`, take a player who removes a random
  contestant that they can describe and haven't backed, and else passes. If they always back the
  three hardest, they win under 40% of matches. If they back at random, the learning raises their
  share by five points at most.
