import ./helpers { cards_of, computer, me, nobody, played, small_game }

test "the prompt counts the computer's favorites, and each is revealed as it leaves" {
  var game = small_game()
  for (label, news, left) in [
    ("smallest", "2 is unique, and is disqualified. Ouch! It was one of yours.", "3 favorites"),
    ("largest", "33 is unique, and is disqualified. It was one of the computer's!", "2 favorites"),
    ("loneliest", "20 is unique, and is disqualified. It was one of the computer's!", "1 favorite"),
    ("even", "4 is unique, and is disqualified. It was one of the computer's!", "0 favorites"),
  ] {
    before = game.contest.remaining
    taken = game.human_describes(cards_of(label))
    expect turn(:human, taken, before, game, 0)[1] == news
    expect turn_prompt(game) == "The computer has {left} left. Play 1 to 3 cards, or pass."
  }
}

test "a failure lists all that it fits, even the whole field" {
  expect failure([2, 4, 6, 8, 10, 12, 14, 16, 18, 20, 22, 50])
    == "That fits 12 contestants, so nobody leaves: 2 4 6 8 10 12 14 16 18 20 22 50."
}

test "a match's result has the winner's count first" {
  (scorecard, result) = each(
    (played(5, [me, computer, me, me]), "You win the match, 3 to 1."),
    (played(5, [computer, nobody, computer, nobody]), "The computer wins the match, 2 to 0."),
    (played(5, [me, nobody, me, computer, computer]), "The match is drawn, 2 to 2."),
    (played(2, [nobody, nobody]), "The match is drawn, 0 to 0."),
    (played(5, [me, computer, me]), "The match is abandoned. You have won 2, and the computer 1."),
  )
  expect closing(scorecard, Setup { seed: 7, rounds: scorecard.rounds })
    == [result, "To play this match again, use --seed 7 --rounds {scorecard.rounds}."]
}
