// What a row of cards means. It's read from right to left, as in English: "largest odd prime" takes
// the primes, then the odd ones, and then the largest of those.
import ./cards { Card, Measure, Number, Quality, Value }

// The most cards that a description may have.
pub const length_limit = 3

// Why a row of cards can't be played.
pub type Foul =
  | empty
  | too_long
  | not_held(Card)
  | repeated(Card)
  | nothing_to_negate
  | nothing_to_measure(Measure)

// The phrase is within the length limit, and uses only cards from the hand, once each.
spec fn is_drawn_from(phrase: [Card], hand: [Card]) -> Bool {
  1 <= phrase.size <= length_limit
    and every card in phrase { hand.has(card) and phrase.count(other => other == card) == 1 }
}

// "not" needs a quality after it, and a measure needs one before it.
spec fn is_grammatical(phrase: [Card]) -> Bool {
  every at in 0..phrase.size {
    match phrase[at] {
      :quality(_) => true
      :negation => at + 1 < phrase.size and phrase[at + 1] is :quality(_)
      :measure(_) => at > 0 and phrase[at - 1] is :quality(_)
    }
  }
}

// Returns none if a player with this hand may play the phrase.
pub fn foul(phrase: [Card], hand: [Card]) -> Foul? {
  claim (result is none) == (is_drawn_from(phrase, hand) and is_grammatical(phrase))

  if phrase.is_empty() { return :empty }
  if phrase.size > length_limit { return :too_long }
  for card in phrase {
    if not hand.has(card) { return :not_held(card) }
    if phrase.count(other => other == card) > 1 { return :repeated(card) }
  }

  grammar_foul(phrase)
}

fn grammar_foul(phrase: [Card]) -> Foul? {
  for at, card in phrase {
    match card {
      :quality(_) => {}
      :negation => if phrase.get(at + 1) is not some(:quality(_)) { return :nothing_to_negate }
      :measure(measure) => if phrase.get(at - 1) is not some(:quality(_)) {
        return :nothing_to_measure(measure)
      }
    }
  }

  none
}

// Returns the contestants that the phrase fits, in their own order.
pub fn fitting(phrase: [Card], contestants: [Number]) -> List<Number> {
  claim every number in result { contestants.has(number) }

  var pool = copy contestants, measure: Measure? = none
  for at, card in reverse phrase {
    match card {
      :quality(quality) => {
        is_negated = phrase.get(at - 1) is some(:negation)
        pool = narrow(pool, quality, measure, is_negated)
      }
      :measure(next) => measure = next
      :negation => {}  // The quality after it has taken it into account.
    }
  }

  pool
}

fn narrow(pool: [Number], quality: Quality, measure: Measure?, is_negated: Bool) -> List<Number> {
  group = pool.map(number => value_of(number, measure))
  pool.filter(number => quality.holds(value_of(number, measure), group) != is_negated)
}

fn value_of(number: Number, measure: Measure?) -> Value {
  if measure is some(chosen) { chosen.of(number) } else { number }
}
