// Finds the descriptions that work, by trying every row of cards from a hand.
import ./cards { Card, Number }
import ./description { fitting, foul, length_limit }

// A description, and the number that it singles out.
pub data Attack { phrase: List<Card>, target: Number }

// The phrase is a legal one for this hand, and fits exactly one contestant.
pub spec fn works(phrase: List<Card>, hand: [Card], contestants: [Number]) -> Bool {
  foul(phrase, hand) is none and fitting(phrase, contestants).size == 1
}

// Returns every description that works, shortest first.
pub fn attacks(hand: [Card], contestants: [Number]) -> List<Attack> {
  claim every attack in result {
    foul(attack.phrase, hand) is none and fitting(attack.phrase, contestants) == [attack.target]
  }

  claim every phrase: List<Card> {
    if works(phrase, hand, contestants) { result.any(attack => attack.phrase == phrase) }
  }

  var found = List<Attack>()
  for phrase in rows(hand, length_limit) {
    if foul(phrase, hand) is none and fitting(phrase, contestants) is [target] {
      found.push(Attack { phrase, target })
    }
  }

  found
}

// Returns every row of up to `limit` cards from the hand, shortest first, whether it's legal or
// not.
fn rows(hand: [Card], limit: Size) -> List<List<Card>> {
  claim every row: List<Card> {
    if row.size <= limit and row.all(card => hand.has(card)) { result.has(row) }
  }

  if limit == 0 { return [[]] }
  shorter = rows(hand, limit - 1)
  longer = shorter.flat_map(start => hand.map(card => start + [card]))

  // Any row but the empty one is a shorter row and one more card.
  prove every row: List<Card> {
    if 1 <= row.size <= limit and row.all(card => hand.has(card)) { longer.has(row) }
  } by {
    spec start = row[..row.size - 1]
    prove shorter.has(start)
    prove row == start + [row[row.size - 1]]
  }

  [[]] + longer
}
