// The referee. A Contest holds just what both players can see, so it has nobody's favorites.
import random { Rng }
import ./cards { Card, Number, deck, largest_number }
import ./description { fitting, foul }

pub const field_size = 12
pub const hand_size = 6

pub type Player = human | computer

// What came of a description.
pub type Verdict = disqualified(Number) | failed(fits: List<Number>)

pub type Contest {
  pub readonly remaining: List<Number>,
  pub readonly human_hand: List<Card>,
  pub readonly computer_hand: List<Card>,
}
  // There's always someone left to win.
  claim @remaining.size >= 1
  claim @remaining.all_distinct(number => number)

pub fn Contest.new(remaining: [Number], human_hand: [Card], computer_hand: [Card]) -> Contest {
  require remaining.size >= 1
  require every i in 0..remaining.size {
    every j in 0..i { remaining[i] != remaining[j] }
  }

  Contest { remaining, human_hand, computer_hand }
}

pub fn Contest.deal(edit rng: Rng) -> Contest {
  numbers = List.filled_by(largest_number, index => Number(index + 1))
  field = rng.sample(numbers, field_size).sorted()
  Contest(field, rng.sample(deck, hand_size), rng.sample(deck, hand_size))
}

pub fn Contest.hand(self, player: Player) -> [Card] {
  match player {
    :human => @human_hand
    :computer => @computer_hand
  }
}

pub fn Contest.winner(self) -> Number? {
  claim (result is not none) == (@remaining.size == 1)
  claim if result is some(number) { @remaining == [number] }

  if @remaining.size == 1 { @remaining[0] } else { none }
}

// Who is left after a description: everyone, except a number that's the only one it fits.
pub spec fn survivors(phrase: [Card], contestants: [Number]) -> [Number] {
  contestants.filter(number => fitting(phrase, contestants) != [number])
}

// Plays a description. Its cards are spent only if it works.
pub fn Contest.describe(edit self, player: Player, phrase: [Card], edit rng: Rng) -> Verdict {
  proved require foul(phrase, @hand(player)) is none
  require @winner() is none

  claim (result is :disqualified(_)) == (fitting(phrase, old @remaining).size == 1)
  claim if result is :disqualified(number) { fitting(phrase, old @remaining) == [number] }
  claim if result is :failed(fits) { fits == fitting(phrase, old @remaining) and self == old self }

  // Just one contestant leaves, and it's the one that was described.
  claim @remaining == survivors(phrase, old @remaining)
  claim if result is :disqualified(_) { @remaining.size == (old @remaining).size - 1 }
  claim if result is :disqualified(number) {
    every other: Number {
      @remaining.has(other) == ((old @remaining).has(other) and other != number)
    }
  }

  fits = fitting(phrase, @remaining)
  [number] = fits else return :failed(fits)
  at = @remaining.find(number) else panic("only a contestant can fit")
  _ = @remaining.remove(at)
  @redraw(player, phrase, edit rng)
  :disqualified(number)
}

// Gives up a turn for a whole new hand.
pub fn Contest.pass(edit self, player: Player, edit rng: Rng) {
  claim @remaining == old @remaining

  @redraw(player, copy @hand(player), edit rng)
}

// Each player draws from a deck of their own, and spent cards go back into it after the draw.
fn Contest.redraw(edit self, player: Player, spent: [Card], edit rng: Rng) {
  edit hand = match player {
    :human => @human_hand
    :computer => @computer_hand
  }

  stock = deck.filter(card => not hand.has(card))
  hand.retain(card => not spent.has(card))
  hand.append(rng.sample(stock, spent.size))
}
