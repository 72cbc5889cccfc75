#!/bin/sh
# Checks that the built program, $PROGRAM, replays a game or a match from the options that it prints,
# and then that it copes with input that nobody would type. It runs in an empty folder.
set -eu

# Without --seed, it reports one that repeats the deal.
"$PROGRAM" < /dev/null > first
seed=$(sed -n 's/.*--seed \([0-9]*\)\./\1/p' first)
"$PROGRAM" --seed "$seed" < /dev/null | diff first -

# So does a match, with its rounds.
"$PROGRAM" --rounds 9 < /dev/null > first
options=$(sed -n 's/^To play this match again, use \(.*\)\.$/\1/p' first)
"$PROGRAM" $options < /dev/null | diff first -

# The same lines repeat a whole gentle match. Each round tries every backing, and then passes.
awk 'BEGIN {
  for (round = 1; round <= 3; round++) {
    for (a = 1; a <= 50; a++) for (b = 1; b < a; b++) for (c = 1; c < b; c++) print a, b, c
    for (turn = 1; turn <= 200; turn++) print "pass"
  }
}' > lines
"$PROGRAM" --gentle --rounds 3 < lines > first
grep -Eq '^(You win the match|The computer wins the match|The match is drawn)' first
options=$(sed -n 's/^To play this match again, use \(.*\)\.$/\1/p' first)
"$PROGRAM" $options < lines | diff first -

# Bytes that aren't UTF-8, and a line of a million cards, don't spoil the game.
{
  printf '22 30 45\n\377\376\n'
  yes square | head -n 1000000 | tr '\n' ' '
  printf '\nnot threefold square\n'
} | "$PROGRAM" --seed 1 > out
grep -q "I don't know the word" out
grep -q 'A description has at most 3 cards' out
grep -q '^49 is unique' out

# A number of a million digits is refused as any other that isn't a contestant.
yes 9 | head -n 1000000 | tr -d '\n' > digits
{ printf '22 30 '; cat digits; echo; } | "$PROGRAM" --seed 1 > out
{ cat digits; echo " isn't a contestant."; } > expected
grep "isn't a contestant" out | cmp expected -

# Input that can't be read is an error, and isn't taken for the end of input.
status=0
"$PROGRAM" --seed 1 < . > out 2> errors || status=$?
[ "$status" -eq 1 ]
grep -q '^dullest: .*standard input' errors
