// The referee. A Contest holds just what both players can see, so it has nobody's favorites.
import random { Rng }
import ./cards { Card, Number, deck, largest_number }
import ./description { fitting, foul }

part contest_lemmas

pub const field_size = 12
pub const hand_size = 6

pub type Player = human | computer

// What came of a description.
pub type Verdict = disqualified(Number) | failed(fits: List<Number>)

pub type Contest {
  pub readonly remaining: List<Number>,
  pub readonly human_hand: List<Card>,
  pub readonly computer_hand: List<Card>,
}
  // There's always someone left to win.
  claim @remaining.size >= 1
  claim @remaining.all_distinct(number => number)

pub fn Contest.new(remaining: [Number], human_hand: [Card], computer_hand: [Card]) -> Contest {
  require remaining.size >= 1
  require every i in 0..remaining.size {
    every j in 0..i { remaining[i] != remaining[j] }
  }

  Contest { remaining, human_hand, computer_hand }
}

pub spec fn is_full(hand: [Card]) -> Bool {
  hand.size == hand_size and hand.all_distinct(card => card)
}

// The spent cards have gone, the others are kept, and a hand that was full is full again.
spec fn is_refilled(before: [Card], spent: [Card], after: [Card]) -> Bool {
  opaque
  (every card in before { after.has(card) != spent.has(card) })
    and if is_full(before) { is_full(after) }
}

// The player has drawn new cards for the spent ones, and the other player's hand is as it was.
pub spec fn has_redrawn(player: Player, spent: [Card], before: Contest, after: Contest) -> Bool {
  match player {
    :human => is_refilled(before.human_hand, spent, after.human_hand)
      and after.computer_hand == before.computer_hand
    :computer => is_refilled(before.computer_hand, spent, after.computer_hand)
      and after.human_hand == before.human_hand
  }
}

// Deals from all the numbers but the barred ones.
pub fn Contest.deal(edit rng: Rng, barred: [Number] = []) -> Contest {
  proved require barred.size <= largest_number - field_size

  claim never panics
  claim result.remaining.size == field_size and result.remaining.is_sorted()
  claim every number in result.remaining { not barred.has(number) }
  claim is_full(result.human_hand) and is_full(result.computer_hand)

  numbers = List.filled_by(largest_number, index => Number(index + 1))
  eligible = numbers.filter(number => not barred.has(number))
  proof enough_remain(numbers, barred)
  field = rng.sample(eligible, field_size).sorted()
  Contest(field, rng.sample(deck, hand_size), rng.sample(deck, hand_size))
}

pub fn Contest.hand(self, player: Player) -> [Card] {
  match player {
    :human => @human_hand
    :computer => @computer_hand
  }
}

pub fn Contest.winner(self) -> Number? {
  claim (result is not none) == (@remaining.size == 1)
  claim if result is some(number) { @remaining == [number] }

  if @remaining.size == 1 { @remaining[0] } else { none }
}

// Who is left after a description: everyone, except a number that's the only one it fits.
pub spec fn survivors(phrase: [Card], contestants: [Number]) -> [Number] {
  contestants.filter(number => fitting(phrase, contestants) != [number])
}

// Plays a description. Its cards are spent only if it works.
pub fn Contest.describe(edit self, player: Player, phrase: [Card], edit rng: Rng) -> Verdict {
  proved require foul(phrase, @hand(player)) is none
  require @winner() is none

  claim (result is :disqualified(_)) == (fitting(phrase, old @remaining).size == 1)
  claim if result is :disqualified(number) { fitting(phrase, old @remaining) == [number] }
  claim if result is :failed(fits) { fits == fitting(phrase, old @remaining) and self == old self }

  // Just one contestant leaves, and it's the one that was described.
  claim @remaining == survivors(phrase, old @remaining)
  claim if result is :disqualified(_) { has_redrawn(player, phrase, old self, self) }

  fits = fitting(phrase, @remaining)
  [number] = fits else return :failed(fits)
  at = @remaining.find(number) else panic("only a contestant can fit")
  _ = @remaining.remove(at)
  @redraw(player, phrase, edit rng)
  :disqualified(number)
}

// Gives up a turn for a whole new hand.
pub fn Contest.pass(edit self, player: Player, edit rng: Rng) {
  claim @remaining == old @remaining
  claim has_redrawn(player, (old self).hand(player), old self, self)

  @redraw(player, copy @hand(player), edit rng)
}

// Each player draws from a deck of their own, and spent cards go back into it after the draw.
fn Contest.redraw(edit self, player: Player, spent: [Card], edit rng: Rng) {
  proved require is_part_of(spent, @hand(player))

  match player {
    :human => refill(edit @human_hand, spent, edit rng)
    :computer => refill(edit @computer_hand, spent, edit rng)
  }
}

fn refill(edit hand: List<Card>, spent: [Card], edit rng: Rng) {
  proved require is_part_of(spent, hand)

  claim is_refilled(old hand, spent, hand)

  stock = deck.filter(card => not hand.has(card))
  drawn = rng.sample(stock, spent.size)
  proof draw_refills(hand, spent, stock, drawn)
  hand.retain(card => not spent.has(card))
  hand.append(drawn)
}

// A pass spends the whole hand, and a description spends different cards from it. The first needs
// its own case, since `Contest.new` accepts a hand that has a card twice.
spec fn is_part_of(spent: [Card], hand: [Card]) -> Bool {
  spent == hand or (spent.all_distinct(card => card) and spent.all(card => hand.has(card)))
}
