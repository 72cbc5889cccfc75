# The Dullest Number Prize

This is a game for the terminal, which you play against the computer. Twelve numbers from 1 to 50
compete to be the least interesting. You secretly back three of them, and the computer is dealt three
of the others at random. You then take turns to play cards that describe a contestant. If a
description fits exactly one, that number is too remarkable to stay, and the survivors become easier
to single out. Whoever backed the last number wins, and if nobody did, it's a draw. The number is then
disqualified for winning.

## Building and running it
The game is written in Stet. Build it from this folder, and then start it in one of these ways:

    stet build
    tmp/main             # a fresh deal
    tmp/main --seed 1    # a particular deal
    tmp/main --gentle    # an opponent for beginners
    tmp/main --rounds 5  # a match of at most five rounds

You can combine the options. The same seed, options and typed lines always give the same play.

## A first move
Run `tmp/main --seed 1`. It prints the rules and twelve contestants, and asks you to back three. Type
`22 30 45`, and it shows the table with a star on each of your favorites:

    Contestants: 10  12  22*  24  27  30*  32  36  37  45*  48  49
    Your cards:  threefold, square, middle, loneliest, last digit, not
    Computer's:  even, odd, threefold, prime, smallest, loneliest
    The computer has 3 favorites left. Play 1 to 3 cards, or pass.

Playing `square` alone would fail, because 36 and 49 are both squares. But 36 is a multiple of three
and 49 isn't, and your cards can say so. Type `not threefold square`:

    You say: "not threefold square".
      square: 36 49
      not threefold square: 49
    49 is unique, and is disqualified. Nobody had backed it.

The computer then takes its turn, and you see the table again.

## How to play
You go first. Each player holds six different cards, face up, and a description uses one to three.

| Cards | What they do |
|-|-|
| even, odd, threefold, prime, square, triangular | They keep the numbers of that kind. |
| largest, smallest, middle, loneliest | They compare the numbers that are still in question, and keep any ties. |
| digit sum, last digit | They make all the cards on their left judge that, in place of the number. |
| not | It turns the next card around. |

Cards apply from right to left, so `largest digit sum prime` is the prime with the largest digit
sum. If a description works, its cards are replaced. If it fails, you're shown everything that it
fits, and you keep the cards but lose the turn.

Type `pass` to trade your turn for a whole new hand, or `quit` to leave. It costs nothing to type
`facts`, which shows the contestants that each card fits, `cards`, which says what each one means, or
`help`.

The computer suspects the numbers that you could have removed and didn't, so it can be bluffed. It
also tries to keep company for its own favorites, and you can do the same: while two squares remain,
`square` alone can't touch either.

### A gentle opponent
With `--gentle`, the computer plays the fewest cards that work, on every turn of every round. Among
the descriptions of that length, it chooses by what it suspects and what it risks. If they would all
remove a favorite of its own, it plays one anyway. A seed and a backing give the same starting table
and favorites as usual, you can still play three cards, and it still watches, guesses and learns.

This table shows what was won, in one run by hand, by a player who backs at random and only ever plays
one card. They remove a random contestant that they can describe and haven't backed, and else pass.

| | Without `--gentle` | With it |
|-|-:|-:|
| 1,000 single games | 17% | 39% |
| 500 five-round matches | 6% | 52% |

### Matches
`--rounds N`, from 2 to 9, plays a match. Each round is a whole game, with new contestants, hands and
favorites, and round 1 is the single game for that seed. You always back first. You move first in odd
rounds, and the computer in even ones. A number that has won a round never returns. A drawn round
counts for nobody, and the match ends after round N, or as soon as a lead is greater than the number
of rounds left.

From round 2 on, the computer knows your taste. If your favorites in the finished rounds were hard to
describe, it suspects the hard numbers, and if they were easy, the easy ones. It adds what you spare
in this round, and forgets what you spared in the others.

This table shows the share of 500 five-round matches that's won by a player who removes a random
contestant that they can describe and haven't backed, and else passes. Each figure is good to about
four points. `stet run test/learning.stet` measures them, without `--gentle`.

| The player backs | Without the learning | With it |
|-|-:|-:|
| the three that the fewest descriptions from the whole deck single out | 79.0% | 14.4% |
| three at random | 31.4% | 33.0% |

The learning can be bluffed, since hard and easy choices cancel out. Backing the three hardest in odd
rounds and the three easiest in even ones won more than 400 of 500 five-round matches, without
`--gentle`.

## What's proved
`stet prove` shows that these hold for every deal and position.
- **Descriptions.** Either player can play just the descriptions that are grammatical, are within the
  length limit, and use cards in their hand once each. One fits just the contestants that its cards
  describe, and `not` keeps just those that the next card would drop. If it fits exactly one number,
  only that number leaves. Otherwise it fails, finds all that it fits, and changes nothing.
- **Cards and favorites.** A deal has a full field of different numbers, and each hand is always full,
  with no card twice. A description that works replaces just its own cards, and a pass just that
  player's hand. You can back any three different contestants, and nothing else. The computer gets
  three of the others, no turn changes either side's, and those that remain are counted correctly.
- **The computer's play.** Its descriptions never fail, and it passes only when none works. If it's
  gentle, it never plays more cards than it needs. It removes a favorite of its own only when every
  description that works would, or, if it's gentle, when all the shortest ones would.
- **Your secret.** The computer knows that you didn't back its favorites, and how many of yours
  remain. Beyond that, given the same play and random draws, it guesses, plays and remembers the same
  whatever you backed in this round. It learns your taste only from the contestants of the finished
  rounds and what you backed in them.
- **Its secret.** Its own favorites make no difference to what it suspects when a round begins, to
  what it learns from a move, or to how it picks its spoken guess. That they don't sway it between
  moves is only tested, and its moves can still hint at them, as yours can.
- **Turns.** The computer takes one turn after each of yours, unless yours ended the game, and it
  moves first in just the even rounds. A game goes on until you quit or one number is left, and that
  number wins. A refused line or a look-up changes nothing.
- **Matches.** The score counts each finished round once, for whoever backed its winner, and nothing
  else. Unless you quit, the match ends exactly when no round is left or one side can no longer draw
  level. A past winner is never a contestant again.
- **No crash.** Working out the reply to a line never crashes, given enough memory and stack.

## What's only tested
`stet test --scripts` runs the tests. Among them, test/referee.py plays 300 games and 80 matches
against the built program, and another 100 and 24 with `--gentle`, and checks each turn's lines with
its own version of the rules. Only tests check that:
- What you type is read correctly and is the move that gets played, and the game carries on from
  where that move left it.
- All that's printed is right, such as a failed description's list, the count of favorites, the score
  and who has won, and no line gives a favorite away.
- The options, the end of input and the exit codes work. The same seed gives the same play, round 1 is
  the single game, and `--gentle` makes the computer gentle but leaves the deal alone.
- The computer prefers good descriptions, reads your taste rightly and plays well, and a game does
  finish.
- The random draws are roughly even and don't depend on what you back, and any number but a past
  winner can be dealt.
- The field, the hands, the favorites and the length limit have the sizes given above.
