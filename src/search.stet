// Finds the descriptions that work, by trying every row of cards from a hand.
import ./cards { Card, Number }
import ./description { fitting, foul, length_limit }

// A description, and the number that it singles out.
pub data Attack { phrase: List<Card>, target: Number }

// The phrase is a legal one for this hand, and fits exactly one contestant.
pub spec fn works(phrase: List<Card>, hand: [Card], contestants: [Number]) -> Bool {
  foul(phrase, hand) is none and fitting(phrase, contestants).size == 1
}

// Returns every description that works, shortest first.
pub fn attacks(hand: [Card], contestants: [Number]) -> List<Attack> {
  claim every attack in result {
    foul(attack.phrase, hand) is none and fitting(attack.phrase, contestants) == [attack.target]
  }

  claim every phrase: List<Card> {
    if works(phrase, hand, contestants) { result.any(attack => attack.phrase == phrase) }
  }

  // The computer relies on this order.
  claim is_shortest_first(result)

  var found = List<Attack>()
  for size in 1..length_limit + 1 {
    // Every shorter description has been found. With `..=`, this wouldn't be known after the loop.
    invariant every phrase: List<Card> {
      if phrase.size < size and works(phrase, hand, contestants) {
        found.any(attack => attack.phrase == phrase)
      }
    }

    for phrase in rows(hand, size) {
      invariant is_shortest_first(found) and found.all(attack => attack.phrase.size <= size)

      if foul(phrase, hand) is none and fitting(phrase, contestants) is [target] {
        found.push(Attack { phrase, target })
      }
    }
  }

  found
}

spec fn is_shortest_first(found: [Attack]) -> Bool {
  every later in 0..found.size {
    every earlier in 0..later { found[earlier].phrase.size <= found[later].phrase.size }
  }
}

// Returns every row of this many cards from the hand, whether it's legal or not.
fn rows(hand: [Card], size: Size) -> List<List<Card>> {
  claim every row in result { row.size == size }
  claim every row: List<Card> {
    if row.size == size and row.all(card => hand.has(card)) { result.has(row) }
  }

  if size == 0 { return [[]] }
  shorter = rows(hand, size - 1)
  longer = shorter.flat_map(start => hand.map(card => start + [card]))

  // Each row is a shorter row and one more card.
  prove every row: List<Card> {
    if row.size == size and row.all(card => hand.has(card)) { longer.has(row) }
  } by {
    spec start = row[..row.size - 1]
    prove shorter.has(start)
    prove row == start + [row[row.size - 1]]
  }

  longer
}
