import ./helpers { computer, me, nobody, played }

fn Scorecard.score(self) -> (Int, Int) { (@wins(:human), @wins(:computer)) }

test "a lead of 1 with 1 round left can still be leveled" {
  before = played(5, [me, nobody, me, computer])
  expect before.score() == (2, 1) and not before.is_decided()
  expect before.round() == 5 and before.first_mover() == :human

  after = played(5, [me, nobody, me, computer, computer])
  expect after.score() == (2, 2) and after.is_decided() and after.leader() is none
}

test "a match ends early once the lead is greater than the rounds left" {
  expect not played(5, [computer, nobody, computer]).is_decided()

  after = played(5, [computer, nobody, computer, nobody])
  expect after.score() == (0, 2) and after.is_decided() and after.leader() == :computer
  expect played(9, [me, me, me, me, me]).is_decided()
}

test "a drawn round counts for nobody, but is used up, and so is its number" {
  scorecard = played(2, [nobody, nobody])
  expect scorecard.score() == (0, 0) and scorecard.is_decided() and scorecard.leader() is none
  expect scorecard.past_winners() == [1, 2]
}

test "a single game is decided by its one round" {
  expect not played(1, []).is_decided()
  expect played(1, [each(me, computer, nobody)]).is_decided()
}

test "the human moves first in odd rounds, whoever has won" {
  backers = [each(me, computer, nobody), me, computer]
  expect List.filled_by(4, count => played(9, backers[..count]).first_mover())
    == [:human, :computer, :human, :computer]
}
