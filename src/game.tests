import ./cards { deck, largest_number }
import ./helpers { cards_of, small_contest, small_game }
import ./search { attacks }

fn new_game(seed: Int) -> Game {
  var rng = random.new(seed)
  contest = Contest.deal(edit rng)
  choices = rng.sample(contest.remaining, favorite_count)
  Game.start(contest, choices, rng)
}

// Plays as a casual person might: sees only phrases up to `sight` cards long, and takes any of
// those that spares their favorites.
fn Game.human_plays_casually(edit self, sight: Size, edit dice: Rng) -> Turn {
  options = attacks(@contest.human_hand, @contest.remaining)
    .filter(attack => attack.phrase.size <= sight and not @human_favorites.has(attack.target))
  attack = dice.choice(options) else return @human_passes()
  @human_describes(attack.phrase)
}

test "the human backs three different contestants" {
  rng = random.new(0)
  expect Game.start(small_contest(), [2, 4], rng) fails :wrong_count
  expect Game.start(small_contest(), [2, 4, 7, 9], rng) fails :wrong_count
  expect Game.start(small_contest(), [2, 4, 5], rng) fails :not_a_contestant(at: 2)
  expect Game.start(small_contest(), [2, 4, 2], rng) fails :repeated(2)
}

test "the computer backs three others, which it keeps secret" (seed: Int) {
  game = small_game(seed)
  expect game.human_favorites == [2, 7, 9]
  expect game.computer.favorites == [4, 20, 33]
  expect game.revealed_favorites() is none
}

test "what the human backs leaves no trace in the random generator" (seed: Int) {
  var rng = random.new(seed)
  contest = Contest.deal(edit rng)
  choices = rng.sample(contest.remaining, 6)
  var game = Game.start(contest, choices[..3], rng), other = Game.start(contest, choices[3..], rng)
  expect game.rng.bytes(32) == other.rng.bytes(32)
}

// Each of `kinds` different things came up within a fifth of its share of the time.
fn is_even_spread<T: Key + Copy>(draws: [T], kinds: Size) -> Bool {
  var counts = Map<T, Int>()
  for draw in draws { counts.increment(draw) }
  counts.size == kinds
    and counts.values().all(count => 5 * (count * kinds - draws.size).abs() <= draws.size)
}

test "the contestants, the cards and the computer's favorites are drawn evenly" {
  var numbers = List<Number>(), places = List<Int>()
  var human_cards = List<Card>(), computer_cards = List<Card>(), new_cards = List<Card>()
  for seed in 0..2000 {
    var game = new_game(seed)
    numbers.extend(game.contest.remaining)
    human_cards.extend(game.contest.human_hand)
    computer_cards.extend(game.contest.computer_hand)
    others = game.contest.remaining.filter(number => game.backer(number) != :human)
    for place, number in others {
      if game.backer(number) == :computer { places.push(place) }
    }

    _ = game.human_passes()
    new_cards.extend(game.contest.human_hand)
  }

  expect is_even_spread(numbers, largest_number)
  expect is_even_spread(places, 9)
  expect [human_cards, computer_cards, new_cards].all(cards => is_even_spread(cards, deck.size))
}

test "a failed description teaches the computer nothing" {
  var game = small_game()
  expect game.human_describes(cards_of("square")) == :described(cards_of("square"), :failed([4, 9]))
  expect game.accusation() is none
}

test "the computer finishes a game in which the human only passes" (seed: Int) {
  var game = new_game(seed)
  for _ in 0..200 {
    if game.contest.winner() is none {
      _ = game.human_passes()
      _ = game.computer_plays()
    }
  }

  expect game.revealed_favorites() == game.computer.favorites
}

test "a game has an outcome only once it's over" (seed: Int) {
  var game = new_game(seed)
  field = game.contest.remaining
  while game.contest.winner() is none {
    expect game.outcome() is none
    _ = game.computer_plays()
  }

  winner = game.contest.remaining[0]
  expect game.outcome()
    == Outcome { field, human_favorites: game.human_favorites, winner, backer: game.backer(winner) }
}

// How a run of games went.
data Record {
  wins: Int = 0,
  losses: Int = 0,
  right_guesses: F64 = 0.0,
  right_by_luck: F64 = 0.0,  // how many a blind guesser would expect
}

fn record_of(sight: Size) -> Record {
  var record = Record {}
  for seed in 0..100 {
    var game = new_game(seed), dice = random.stream(seed, 1)
    while game.contest.winner() is none {
      _ = game.human_plays_casually(sight, edit dice)
      if game.contest.winner() is not none { break }
      if game.accusation() is some(number) {
        if game.human_favorites.has(number) { record.right_guesses += 1.0 }
        record.right_by_luck += F64(game.favorites_left(:human)) / F64(game.contest.remaining.size)
      }

      _ = game.computer_plays()
    }

    backer = game.backer(game.contest.remaining[0])
    if backer == :human { record.wins += 1 }
    if backer == :computer { record.losses += 1 }
  }

  record
}

test "skill pays, most games have a winner, and the computer's guesses beat luck" {
  novice = record_of(1)
  expert = record_of(3)
  expect novice.losses > 2 * novice.wins
  expect expert.wins >= 30 and expert.losses >= 30
  expect expert.right_guesses > 1.25 * expert.right_by_luck
}
