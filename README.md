# The Dullest Number Prize

Twelve numbers compete to be the least interesting. You and the computer each back three in secret,
and then take turns to play cards that describe a contestant. If a description fits exactly one,
that number is too remarkable to stay, and the survivors become easier to single out. Whoever backed
the last number wins. The number is then disqualified for winning.

## Running it

    stet build
    tmp/main             # a fresh deal
    tmp/main --seed 1    # a particular one

It reads and prints whole lines. With seed 1, type `22 30 45` to back those numbers, and then
`not threefold square`:

    You say: "not threefold square".
      square: 36 49
      not threefold square: 49
    49 is unique, and is disqualified. Nobody had backed it.

## Playing
You go first. Each player holds six different cards, face up, and a description has one to three.

| Cards | What they do |
|-|-|
| even, odd, threefold, prime, square, triangular | keep the numbers of that kind |
| largest, smallest, middle, loneliest | compare the numbers that are still in question, and keep any ties |
| digit sum, last digit | make all the cards on their left judge that, in place of the number |
| not | turns the next card around |

Cards apply from right to left, so `largest digit sum prime` is the prime with the largest digit
sum. If a description works, its cards are replaced. If it fails, you're shown everything that it
fits, and you keep the cards but lose the turn. `pass` trades your turn for a whole new hand.
`facts`, `cards` and `help` are free, and `quit` leaves.

The computer suspects the numbers that you could have removed and didn't, so it can be bluffed. It
also tries to keep company for its own favorites, and you can do the same: while two squares remain,
`square` alone can't touch either.

## What's proved, and what's tested
Proved, for every position:
- A description removes a number if and only if it fits exactly one, and then only that number
  leaves. Otherwise the referee returns everything that it fits, and nothing changes.
- A phrase is accepted if and only if it's grammatical, has one to three cards, and uses only cards
  in that player's hand, once each. That goes for the computer too.
- The computer passes only when no such phrase works, and the ones that it plays never fail. It
  chooses a favorite of its own only when every phrase that works would remove one.
- Once the computer has been dealt its favorites, which of the others you back makes no difference
  to what it learns, guesses or plays, except for how many of them remain.

Those proofs all rely on one function to say which numbers a phrase fits, and that's only tested. So
are dealing, reading what you type, printing, the ending, and how well the computer plays. Besides
the examples, test/referee.py plays 300 games against the built program, and checks each turn with
its own version of the rules. That the contestants are all different is checked at each deal.
