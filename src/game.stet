// A game in progress: the public contest, and each side's secrets.
import random { Rng }
import ./cards { Card, Number }
import ./computer { Computer, is_stuck }
import ./contest { Contest, Player, Verdict, has_redrawn, survivors }
import ./description { fitting, foul }
import ./search { Attack }

part secrecy

pub const favorite_count = 3

// What a player did with a turn.
pub type Turn = passed | described(phrase: List<Card>, verdict: Verdict)

// Why the human can't back these numbers. `at` is a position among them.
pub type BadBacking = wrong_count | not_a_contestant(at: Size) | repeated(Number)

// What a finished game has made public.
pub data Outcome {
  field: List<Number>,  // all who began it
  human_favorites: List<Number>,
  winner: Number,
  backer: Player?,
}

pub type Game {
  pub readonly field: List<Number>,  // all who began it
  pub readonly contest: Contest,
  pub readonly human_favorites: List<Number>,
  computer: Computer,
  rng: Rng,
}
  // Nobody changes sides.
  claim every method {
    @human_favorites == old @human_favorites and @computer.favorites == old @computer.favorites
  }

  claim every method { @field == old @field }
  claim every method { @computer.is_gentle == old @computer.is_gentle }

// The right number of different contestants.
spec fn is_fair_backing(choices: [Int], contestants: [Number]) -> Bool {
  choices.size == favorite_count
    and choices.all_distinct(choice => choice)
    and every choice in choices { contestants.any(number => choice == number) }
}

// Starts a game in which the human backs these numbers, and the computer is dealt some others.
pub fn Game.start(
  contest: Contest,
  choices: [Int],
  take rng: Rng,
  hunches: Map<Number, F64> = Map(),
  is_gentle: Bool = false,
) -> Game {
  claim succeeds == is_fair_backing(choices, contest.remaining)
  claim if fails :not_a_contestant(at) { at < choices.size }
  claim if succeeds { result.contest == contest and result.accusation() is none }
  claim if succeeds { result.field == contest.remaining }

  claim if succeeds { result.is_gentle() == is_gentle }

  // The computer starts with its favorites and the hunches, and remembers nothing else.
  claim if succeeds { result.has_only_hunches(hunches) }

  claim if succeeds {
    result.human_favorites.size == favorite_count
      and every number: Number { result.human_favorites.has(number) == choices.has(number) }
  }

  claim if succeeds {
    result.computer.favorites.all_distinct(number => number)
      and every number in result.computer.favorites {
        contest.remaining.has(number) and not choices.has(number)
      }
  }

  claim if succeeds and contest.remaining.size >= 2 * favorite_count {
    result.computer.favorites.size == favorite_count
  }

  backed = chosen_favorites(choices, contest.remaining)
  others = contest.remaining.filter(number => not backed.has(number))
  computer = Computer(rng.sample(others, favorite_count).sorted(), hunches, is_gentle)
  Game { field: contest.remaining, contest, human_favorites: backed.sorted(), computer, rng }
}

fn chosen_favorites(choices: [Int], contestants: [Number]) -> List<Number> {
  claim succeeds == is_fair_backing(choices, contestants)
  claim if succeeds {
    result.size == choices.size and every at, number in result { choices[at] == number }
  }

  if choices.size != favorite_count { fail BadBacking.wrong_count }
  var backed = List<Number>()
  for at, choice in choices {
    invariant backed.size == at and every i in 0..at { choices[i] == backed[i] }

    number =
      contestants.first_where(each => choice == each) else fail BadBacking.not_a_contestant(at)
    if backed.has(number) { fail BadBacking.repeated(number) }
    backed.push(number)
  }

  backed
}

pub spec fn Game.is_gentle(self) -> Bool { @computer.is_gentle }

pub fn Game.backer(self, number: Number) -> Player? {
  claim (result == :human) == @human_favorites.has(number)
  claim (result is none) == not (@human_favorites.has(number) or @computer.favorites.has(number))

  if @human_favorites.has(number) { return :human }
  if @computer.favorites.has(number) { :computer } else { none }
}

// How many of a player's favorites remain. That's public, since each is revealed as it leaves.
pub fn Game.favorites_left(self, player: Player) -> Size {
  // The computer is told the human's count, so it mustn't carry anything more.
  claim result == match player {
    :human => @contest.remaining.count(number => @human_favorites.has(number))
    :computer => @contest.remaining.count(
      number => @computer.favorites.has(number) and not @human_favorites.has(number)
    )
  }

  @contest.remaining.count(number => @backer(number) == player)
}

// Returns the computer's favorites once the game is over, and none until then.
pub fn Game.revealed_favorites(self) -> List<Number>? {
  claim if @contest.remaining.size > 1 { result is none } else { result == @computer.favorites }

  if @contest.winner() is none { none } else { @computer.favorites }
}

// Returns how the game came out once it's over, and none until then.
pub fn Game.outcome(self) -> Outcome? {
  claim (result is none) == (@contest.remaining.size > 1)
  claim if result is some(outcome) {
    @contest.remaining == [outcome.winner]
      and outcome.backer == @backer(outcome.winner)
      and outcome.field == @field
      and outcome.human_favorites == @human_favorites
  }

  winner = try @contest.winner()
  Outcome { field: @field, human_favorites: @human_favorites, winner, backer: @backer(winner) }
}

// The number that the computer says it suspects.
pub fn Game.accusation(self) -> Number? {
  // It says what it suspects even if that's a favorite of its own, or its silence would tell.
  claim if @favorites_left(:human) > 0 { result == @computer.prime_suspect(@contest.remaining) }
  claim if result is some(number) {
    @contest.remaining.has(number) and @favorites_left(:human) > 0
  }

  if @favorites_left(:human) == 0 { none } else { @computer.prime_suspect(@contest.remaining) }
}

// Fails with a Foul, which doesn't use up the turn, if the phrase can't be played.
pub fn Game.human_describes(edit self, phrase: [Card]) -> Turn {
  require @contest.winner() is none

  claim fails == (foul(phrase, old @contest.human_hand) is not none)
  claim if fails { identical(self, old self) }
  claim if succeeds {
    @contest.remaining == survivors(phrase, old @contest.remaining)
  }

  claim if succeeds {
    result is :described(said, verdict) and said == phrase and match verdict {
      :disqualified(number) => fitting(phrase, old @contest.remaining) == [number]
      :failed(fits) => fits == fitting(phrase, old @contest.remaining) and fits.size != 1
    }
  }

  claim if succeeds and result is :described(_, :disqualified(_)) {
    has_redrawn(:human, phrase, old @contest, @contest)
  }

  // A failed description changes nothing, not even the computer's guesses.
  claim if succeeds and result is :described(_, :failed(_)) { identical(self, old self) }

  if foul(phrase, @contest.human_hand) is some(reason) { fail reason }
  before = @contest
  verdict = @contest.describe(:human, phrase, edit @rng)

  // A slip in arithmetic says nothing about favorites.
  if verdict is :disqualified(number) { @computer.watch(before, number) }
  :described(phrase, verdict)
}

pub fn Game.human_passes(edit self) -> Turn {
  require @contest.winner() is none

  claim result is :passed and @contest.remaining == old @contest.remaining
  claim has_redrawn(:human, old @contest.human_hand, old @contest, @contest)

  @computer.watch(@contest, none)
  @contest.pass(:human, edit @rng)
  :passed
}

pub fn Game.computer_plays(edit self) -> Turn {
  require @contest.winner() is none

  claim if result is :passed { is_stuck(old @contest) }
  claim if result is :described(phrase, verdict) {
    foul(phrase, old @contest.computer_hand) is none
      and verdict is :disqualified(number)
      and fitting(phrase, old @contest.remaining) == [number]
  }

  claim @contest.remaining == match result {
    :passed => old @contest.remaining
    :described(phrase, _) => survivors(phrase, old @contest.remaining)
  }

  // So an opening move can't end the game.
  claim @contest.remaining.size >= (old @contest.remaining).size - 1

  claim match result {
    :passed => has_redrawn(:computer, old @contest.computer_hand, old @contest, @contest)
    :described(phrase, _) => has_redrawn(:computer, phrase, old @contest, @contest)
  }

  claim if result is :described(phrase, :disqualified(target)) {
    @computer.is_gentle_enough(Attack { phrase, target }, old @contest)
      and @computer.spares_own_if_possible(Attack { phrase, target }, old @contest)
  }

  attack = @computer.choose(@contest, @favorites_left(:human), edit @rng) else {
    @contest.pass(:computer, edit @rng)
    return :passed
  }

  :described(attack.phrase, @contest.describe(:computer, attack.phrase, edit @rng))
}
