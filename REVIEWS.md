# Reviews

## 2027-01-09, of fc854fc: no bug found

### What I tried, on the built program
- 2,000 more games and matches under test/referee.py's rules, half of them gentle, with up to nine
  rounds and seeds up to 4294967295. Another 7,000 with players who keep to one card, back the
  hardest numbers or bluff. The ticket's cases, too.
- Options that are repeated, malformed, or at and beyond their limits.
- Bad backings, fouls and typos, CR LF, control characters, random bytes, a last line with no ending,
  and lines of up to 200 MB, none of which took two seconds.
- Ctrl-D and Ctrl-C at a terminal, closed input, a full disk, and piping the game into itself.

### For the owner to decide
None of these breaks a rule in SPEC.md, README.md or NOTES.md.
1. **When no single card works, a gentle computer can play three cards where two would do.** With
   `--seed 44 --gentle`, type `34 36 42` and `smallest`. Its first move is `threefold last digit
   prime`, though `threefold square` works. That's the kind of move that the ticket wanted to spare a
   beginner. Against a one-card player, 1,142 of its 6,180 descriptions were longer than one card.
   Of those, 500 had three cards, and two would have worked for 371 of them. This is NOTES.md's open
   question.
2. **Backing the hardest numbers beats a gentle computer almost every time, despite its learning.**
   That won 485 of 500 five-round matches with `--gentle`, and 58 without. With one card only, it
   still won 369. The opening of a gentle match warns that the computer will suspect those numbers.
3. **A gentle computer can throw away a game that it could win on that move.** With `--seed 45
   --gentle`, type `20 22 30`, `loneliest`, `smallest`, `pass`, `largest`, `smallest` and `middle`.
   Its 12 and my 22 are left. It says that I'm fond of 22, and plays `smallest`, where `not smallest`
   would win. The ticket's rule calls for this. In 79 of 1,000 games, its last move removed its own
   favorite when a longer description would have let that number win.
4. **The bluff works, but I couldn't repeat README.md's 445 of 500.** My bluffing player won 417, and
   the last session's won 409. The figure is the owner's, whose player may differ, so I left it.

### What's called proved
I made three slips in copies of the code, and all 135 claims were still proved with each. The
committed program has none of them, but README.md called all three rules proved.
1. **The spoken guess gives away the computer's favorites.** I had `Computer.new` start with no
   suspicion of its own favorites. After round 1 it then named one in none of 743 guesses, where the
   committed program does in 367, so each guess ruled a number out. All the tests and scripts passed
   as well. Nothing checks that its starting suspicions ignore its own favorites.
2. **Without `--gentle`, the computer keeps to a single card** whenever one spares its favorites.
   The tests catch this.
3. **The prompt shows the wrong count** of the computer's favorites once four numbers are left. The
   referee catches this.

## 2027-01-09, of 01a2918: no bug found

### What I tried, on the built program
- **The computer's choices,** which the referee only checks for being allowed. I wrote a separate
  model of its taste, suspicion and risk, with the code's formulas, and followed 1,200 games and
  matches, half of them gentle. All 27,576 descriptions were a best choice by that model, and all
  14,625 guesses named a top suspect. The model's suspicions ignore the computer's own favorites, so
  this tries the gap that README.md names. The guess was right 62% of the time, where chance is 30%.
- **Play without `--gentle`, against older builds.** 600 games and matches were the same, line for
  line, as at 08b8cba, before the option. 500 single games were the same as at 27efa7e, before matches.
- **Look-ups.** 8,034 `facts` tables were right, in fields that had shrunk too. Leaving out the
  look-ups and refused lines changed no move, guess or deal in those 1,200.
- **The deals** of 5,000 seeds. Contestants, hands and the computer's favorites were even. No field
  came twice in rounds 1 and 2, and the same first winner always led to the same second deal.
- **The figures.** `stet run test/learning.stet` prints README.md's. On other seeds, my one-card player
  won 14% of games and 5% of matches, and 37% and 42% with `--gentle`. Backing the hardest won 19% of
  matches, within NOTES.md's 40%. Always passing, or always failing on purpose, gains nothing.
- **Pasted text:** a byte order mark, no-break spaces, wide digits, quotes, stars and arrow keys. At a
  terminal: a stop and a resize in mid-line, Ctrl-D in mid-line, non-blocking input and a hang-up.
  A million moves in a row took under a second.

### For the owner to decide
Both are small, and the last review's four points still stand.
1. **A typo in a split `threefold` is blamed on the good half.** With `--seed 1`, type `22 30 45` and
   `three-flod`. It says `I don't know the word "three".`, though it accepts `three-fold`. It doesn't
   know `three` by itself, so NOTES.md's rule is kept, and the turn isn't lost.
2. **The computer stops guessing aloud once my favorites have all gone.** That's sensible and gives
   nothing away, but NOTES.md's rule for the guess doesn't mention it.
