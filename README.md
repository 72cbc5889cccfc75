# The Dullest Number Prize

Twelve numbers compete to be the least interesting. You and the computer each back three in secret,
and then take turns to play cards that describe a contestant. If a description fits exactly one,
that number is too remarkable to stay, and the survivors become easier to single out. Whoever backed
the last number wins. The number is then disqualified for winning.

## Running it

    stet build
    tmp/main             # a fresh deal
    tmp/main --seed 1    # a particular one
    tmp/main --rounds 5  # a match of at most five rounds
    tmp/main --gentle    # an opponent for beginners

It reads and prints whole lines. With seed 1, type `22 30 45` to back those numbers, and then
`not threefold square`:

    You say: "not threefold square".
      square: 36 49
      not threefold square: 49
    49 is unique, and is disqualified. Nobody had backed it.

## Playing
You go first. Each player holds six different cards, face up, and a description has one to three.

| Cards | What they do |
|-|-|
| even, odd, threefold, prime, square, triangular | keep the numbers of that kind |
| largest, smallest, middle, loneliest | compare the numbers that are still in question, and keep any ties |
| digit sum, last digit | make all the cards on their left judge that, in place of the number |
| not | turns the next card around |

Cards apply from right to left, so `largest digit sum prime` is the prime with the largest digit
sum. If a description works, its cards are replaced. If it fails, you're shown everything that it
fits, and you keep the cards but lose the turn. `pass` trades your turn for a whole new hand.
`facts`, `cards` and `help` are free, and `quit` leaves.

The computer suspects the numbers that you could have removed and didn't, so it can be bluffed. It
also tries to keep company for its own favorites, and you can do the same: while two squares remain,
`square` alone can't touch either.

## A gentle opponent
With `--gentle`, the computer plays the fewest cards that work: one, else two, else three. It does so
in a single game or in every round of a match, and still passes only when nothing works. Among the
descriptions of that length, it chooses by what it suspects and what it risks. If they would all
remove a favorite of its own, it plays one anyway.

The rest of the game is the same. A seed and a backing give the same starting table and favorites,
you can play up to three cards, and the computer still watches, guesses and learns.

Here is what was won, in one run by hand, by a player who backs at random and only ever plays one
card. They remove a random contestant that they can describe and haven't backed, and else pass.

| | Without `--gentle` | With it |
|-|-:|-:|
| 1,000 single games | 17% | 39% |
| 500 five-round matches | 6% | 52% |

## Matches
`--rounds N`, from 2 to 9, plays a match. Each round is a whole game, with new contestants, hands and
favorites. You always back first. You move first in odd rounds, and the computer in even ones. A
number that has won a round never returns. A drawn round counts for nobody, and the match ends after
round N, or as soon as a lead is greater than the number of rounds left. The same seed, options and
typed lines give the same match.

From round 2 on, the computer knows your taste. If your favorites in the finished rounds were hard to
describe, it suspects the hard numbers, and if they were easy, the easy ones. It adds what you spare
in this round, and forgets what you spared in the others.

Here is the share of 500 five-round matches that's won by a player who removes a random contestant
that they can describe and haven't backed, and else passes. Each figure is good to about four points.
`stet run test/learning.stet` measures them, without `--gentle`.

| The player backs | Without the learning | With it |
|-|-:|-:|
| the three that the fewest descriptions from the whole deck single out | 79.0% | 14.4% |
| three at random | 31.4% | 33.0% |

The learning can be bluffed, since hard and easy choices cancel out. Backing the three hardest in odd
rounds and the three easiest in even ones won more than 400 of 500 five-round matches, without
`--gentle`.

## What's proved, and what's tested
Proved, for every deal and position:
- **What a description fits.** It fits just the contestants that its cards describe, and none twice.
  The meanings are `Quality.is_true_of` in src/cards.stet and `described` in src/description.stet.
- **Who leaves.** On either player's turn, a description that fits exactly one number removes that
  number and no other. Any other description fails, finds everything that it fits, and changes
  nothing. A pass removes nobody.
- **What can be played.** Either player can play a description if and only if it's grammatical, is
  within the length limit, and uses only cards in their hand, once each.
- **The cards.** A deal has a full field of different numbers, and each hand is always full, with no
  card twice. A description that works replaces just its own cards, and a pass the whole hand. The
  other player's hand stays as it was.
- **The favorites.** You can back any three different contestants, and nothing else. The computer
  gets three of the others. No turn changes them, and those that remain are counted correctly.
- **The computer's play.** Its descriptions never fail, and it passes only when none within the
  length limit works. It removes a favorite of its own only when every description that works would,
  or, if it's gentle, when all the shortest ones would.
- **Gentleness.** A gentle computer never plays more cards than it needs, in any round.
- **Your secret.** The computer knows that you didn't back its favorites, and how many of yours
  remain. Beyond that, given the same play and the same random draws, it guesses, plays and remembers
  the same whichever numbers you backed in this round.
- **Its secret.** Its own favorites make no difference to what it suspects when a round begins, to
  what it learns from your move, or to how it picks the guess that it says aloud. It learns nothing
  from its own move. Its moves can still hint at its favorites, as yours can.
- **Turns and the ending.** The computer takes one turn after each of yours, unless yours ended the
  game. It moves first in the even rounds, and in no others. A game goes on until you quit or one
  number is left, and that number wins. A refused line or a look-up changes nothing.
- **A match's score.** It starts at nothing. Each finished round counts once for whoever backed its
  winner, or else for nobody. Nothing else changes the score, not even quitting. Unless you quit, the
  match ends exactly when no round is left or one side can no longer draw level.
- **Past winners.** A number that has won a round is never a contestant again in that match, so none
  wins twice.
- **Your taste.** The computer learns it only from finished rounds: their contestants and what you
  backed. So it owes nothing to what you back in this round, or to what the computer backed in any.
- **No crash.** Working out the reply to a line never crashes, given enough memory and stack.

The proofs stop there, and these are only tested:
- That what you type is read correctly and is the move that gets played, and that the game carries on
  from where that move left it.
- All that's printed. That includes a failed description's list, the prompt's count of favorites, who
  is said to have won, the score, the winner's disqualification, and that no line gives a favorite
  away.
- That the computer is gentle when you give `--gentle` and plays as usual when you don't, and that
  the option leaves the starting table and the favorites alone.
- That the computer's favorites don't sway its suspicions between moves, once you've first moved.
- Which description the computer prefers, what it makes of your taste, and how well it plays.
- That the same seed, options and typed lines give the same play, and that round 1 is the single game
  for its seed.
- That the random draws are roughly even and don't depend on what you back, and that any number but a
  past winner can be dealt.
- The sizes: 12 contestants from 1 to 50, hands of 6, 3 favorites and a length limit of 3.
- The opening, the end of input, the exit codes, and that a game does finish.

The computer's starting suspicions are checked in two ways. It's proved to begin each round just as a
computer with no favorites would, apart from knowing which they are (`Game.has_only_hunches` in
src/secrecy.stet). And a test plays the same moves against computers with different favorites, in
rounds 1 to 3, and expects the same spoken guesses.

Besides the examples, test/referee.py plays 300 games and 80 matches against the built program, and
another 100 and 24 with `--gentle`. It checks each turn's lines with its own version of the rules.
