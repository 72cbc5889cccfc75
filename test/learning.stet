// Measures what learning the human's taste does to their share of five-round matches, and prints
// the figures that README.md gives. The program can't be told not to learn, so this plays the same
// rounds through its modules.
import cores
import random { Rng }
import /src/cards { Number, deck }
import /src/contest { Contest, Player }
import /src/game { Game, favorite_count }
import /src/scorecard { Scorecard }
import /src/search { attacks }
import /src/taste

const matches = 500

type Habit = hardest | at_random

// Ties are settled at random.
fn Habit.backing(self, field: [Number], edit dice: Rng) -> List<Number> {
  var ranked = dice.sample(field, field.size)
  if self is :hardest {
    found = attacks(deck, field)
    ranked.sort_by_int(number => found.count(attack => attack.target == number))
  }

  ranked[..favorite_count]
}

// Removes a random contestant that the human can describe and hasn't backed, and else passes.
fn human_plays(edit game: Game, edit dice: Rng) {
  options = attacks(game.contest.human_hand, game.contest.remaining)
  targets = game.contest.remaining
    .filter(number => not game.human_favorites.has(number))
    .filter_map(number => options.find_where(attack => attack.target == number))
  _ = match dice.choice(targets) {
    some(at) => game.human_describes(options[at].phrase) catch _ { panic("an attack is legal") }
    none => game.human_passes()
  }
}

fn match_winner(seed: Int, habit: Habit, is_learning: Bool) -> Player? {
  var scorecard = Scorecard(5)
  while not scorecard.is_decided() {
    var rng = random.stream(seed, scorecard.round()), dice = random.stream(seed, -scorecard.round())
    contest = Contest.deal(edit rng, scorecard.past_winners())
    hunches = taste.hunches(if is_learning { scorecard.finished } else { [] }, contest.remaining)
    var game = Game.start(
      contest,
      habit.backing(contest.remaining, edit dice),
      rng,
      hunches,
    ) catch _ {
      panic("the backing is fair")
    }

    if scorecard.first_mover() is :computer { _ = game.computer_plays() }
    while game.contest.winner() is none {
      human_plays(edit game, edit dice)
      if game.contest.winner() is none { _ = game.computer_plays() }
    }

    outcome = game.outcome() else panic("the game is over")
    if scorecard.past_winners().has(outcome.winner) { panic("a number has won twice") }
    scorecard.record(outcome)
  }

  scorecard.leader()
}

fn percent_won(habit: Habit, is_learning: Bool) -> F64 {
  winners =
    cores.map(List.filled_by(matches, seed => seed), seed => match_winner(seed, habit, is_learning))
  percent = 100.0 * F64(winners.count(winner => winner == :human)) / F64(matches)
  Console.print("backing {habit.name}, learning {is_learning}: {percent.to_fixed(1)}% won")
  percent
}

fn main() -> u8 {
  hard_before = percent_won(:hardest, is_learning: false)
  hard_after = percent_won(:hardest, is_learning: true)
  random_before = percent_won(:at_random, is_learning: false)
  random_after = percent_won(:at_random, is_learning: true)

  // The first shows that this player does have the trick that the learning is meant to beat.
  if hard_before > 60.0 and hard_after < 40.0 and random_after <= random_before + 5.0 {
    0
  } else {
    1
  }
}
