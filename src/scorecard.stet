// The finished rounds of a match, and what follows from them. A single game is a match of one
// round.
import ./cards { Number }
import ./contest { Player }
import ./game { Outcome }

pub type Rounds = Int where 1 <= it <= 9

pub type Scorecard {
  pub readonly rounds: Rounds,  // the most that may be played
  pub readonly finished: List<Outcome>,
}
  claim @finished.size <= @rounds

  // No number wins two rounds.
  claim @finished.all_distinct(outcome => outcome.winner)

pub fn Scorecard.new(rounds: Rounds) -> Scorecard { Scorecard { rounds, finished: [] } }

pub fn Scorecard.is_single_game(self) -> Bool { @rounds == 1 }

// The round that comes after the finished ones, counting from 1.
pub fn Scorecard.round(self) -> Int { @finished.size + 1 }

pub fn Scorecard.first_mover(self) -> Player {
  if @round() % 2 == 1 { :human } else { :computer }
}

pub fn Scorecard.wins(self, player: Player) -> Size {
  @finished.count(outcome => outcome.backer == player)
}

pub fn Scorecard.past_winners(self) -> List<Number> { @finished.map(outcome => outcome.winner) }

// The side that has won more rounds, if either has.
pub fn Scorecard.leader(self) -> Player? {
  claim (result == :human) == (@wins(:human) > @wins(:computer))
  claim (result == :computer) == (@wins(:computer) > @wins(:human))

  if @wins(:human) == @wins(:computer) { return none }
  if @wins(:human) > @wins(:computer) { :human } else { :computer }
}

pub fn Scorecard.is_decided(self) -> Bool {
  // A round is played just when there's one left and both sides could still avoid losing.
  claim result
    == not (@finished.size < @rounds
      and can_draw_level(self, :human)
      and can_draw_level(self, :computer))

  rounds_left = @rounds - @finished.size
  lead = (@wins(:human) - @wins(:computer)).abs()
  rounds_left == 0 or lead > rounds_left
}

// By winning every round that's left, the player would have won at least as many as they've lost.
spec fn can_draw_level(scorecard: Scorecard, player: Player) -> Bool {
  won = scorecard.finished.count(outcome => outcome.backer == player)
  lost = scorecard.finished.count(outcome => outcome.backer is some(backer) and backer != player)
  won + (scorecard.rounds - scorecard.finished.size) >= lost
}

pub fn Scorecard.record(edit self, outcome: Outcome) {
  proved require not @is_decided()
  proved require not @past_winners().has(outcome.winner)

  claim @finished == old @finished + [outcome] and @rounds == old @rounds

  // The round counts once for whoever backed its winner, and a draw for nobody.
  claim every player: Player {
    @wins(player) == (old self).wins(player) + if outcome.backer == player { 1 } else { 0 }
  }

  @finished.push(outcome)
}
