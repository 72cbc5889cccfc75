# Reviews

## 2027-01-09, of fc854fc: no bug found

### What I tried, on the built program
- 2,000 more games and matches under test/referee.py's rules, half of them gentle, with up to nine
  rounds and seeds up to 4294967295. Another 7,000 with players who keep to one card, back the
  hardest numbers or bluff. The ticket's cases, too.
- Options that are repeated, malformed, or at and beyond their limits.
- Bad backings, fouls and typos, CR LF, control characters, random bytes, a last line with no ending,
  and lines of up to 200 MB, none of which took two seconds.
- Ctrl-D and Ctrl-C at a terminal, closed input, a full disk, and piping the game into itself.

### For the owner to decide
None of these breaks a rule in SPEC.md, README.md or NOTES.md.
1. **When no single card works, a gentle computer can play three cards where two would do.** With
   `--seed 44 --gentle`, type `34 36 42` and `smallest`. Its first move is `threefold last digit
   prime`, though `threefold square` works. That's the kind of move that the ticket wanted to spare a
   beginner. Against a one-card player, 1,142 of its 6,180 descriptions were longer than one card.
   Of those, 500 had three cards, and two would have worked for 371 of them. This is NOTES.md's open
   question.
2. **Backing the hardest numbers beats a gentle computer almost every time, despite its learning.**
   That won 485 of 500 five-round matches with `--gentle`, and 58 without. With one card only, it
   still won 369. The opening of a gentle match warns that the computer will suspect those numbers.
3. **A gentle computer can throw away a game that it could win on that move.** With `--seed 45
   --gentle`, type `20 22 30`, `loneliest`, `smallest`, `pass`, `largest`, `smallest` and `middle`.
   Its 12 and my 22 are left. It says that I'm fond of 22, and plays `smallest`, where `not smallest`
   would win. The ticket's rule calls for this. In 79 of 1,000 games, its last move removed its own
   favorite when a longer description would have let that number win.
4. **The bluff works, but I couldn't repeat README.md's 445 of 500.** My bluffing player won 417, and
   the last session's won 409. The figure is the owner's, whose player may differ, so I left it.

### What's called proved
I made three slips in copies of the code, and all 135 claims were still proved with each. The
committed program has none of them, but README.md called all three rules proved.
1. **The spoken guess gives away the computer's favorites.** I had `Computer.new` start with no
   suspicion of its own favorites. After round 1 it then named one in none of 743 guesses, where the
   committed program does in 367, so each guess ruled a number out. All the tests and scripts passed
   as well. Nothing checks that its starting suspicions ignore its own favorites.
2. **Without `--gentle`, the computer keeps to a single card** whenever one spares its favorites.
   The tests catch this.
3. **The prompt shows the wrong count** of the computer's favorites once four numbers are left. The
   referee catches this.
