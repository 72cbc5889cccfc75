// What a row of cards means. It's read from right to left, as in English: "largest odd prime" takes
// the primes, then the odd ones, and then the largest of those.
import ./cards { Card, Measure, Number, Quality, Value }

// The most cards that a description may have.
pub const length_limit = 3

// Why a row of cards can't be played.
pub type Foul =
  | empty
  | too_long
  | not_held(Card)
  | repeated(Card)
  | nothing_to_negate
  | nothing_to_measure(Measure)

// Returns none if a player with this hand may play the phrase.
pub fn foul(phrase: [Card], hand: [Card]) -> Foul? {
  claim if result is none { 1 <= phrase.size <= length_limit }
  claim if result is none {
    every card in phrase { hand.has(card) }
  }

  claim if result is none {
    every card in phrase { phrase.count(other => other == card) == 1 }
  }

  if phrase.is_empty() { return :empty }
  if phrase.size > length_limit { return :too_long }
  for card in phrase {
    if not hand.has(card) { return :not_held(card) }
    if phrase.count(other => other == card) > 1 { return :repeated(card) }
  }

  grammar_foul(phrase)
}

// "not" needs a quality after it, and a measure needs one before it.
fn grammar_foul(phrase: [Card]) -> Foul? {
  for at, card in phrase {
    match card {
      :quality(_) => {}
      :negation => if phrase.get(at + 1) is not some(:quality(_)) { return :nothing_to_negate }
      :measure(measure) => if phrase.get(at - 1) is not some(:quality(_)) {
        return :nothing_to_measure(measure)
      }
    }
  }

  none
}

// Returns the contestants that the phrase fits, in their own order.
pub fn fitting(phrase: [Card], contestants: [Number]) -> List<Number> {
  claim every number in result { contestants.has(number) }

  var pool = copy contestants, measure: Measure? = none
  for at, card in reverse phrase {
    match card {
      :quality(quality) => {
        is_negated = phrase.get(at - 1) is some(:negation)
        pool = narrow(pool, quality, measure, is_negated)
      }
      :measure(next) => measure = next
      :negation => {}  // The quality after it has taken it into account.
    }
  }

  pool
}

fn narrow(pool: [Number], quality: Quality, measure: Measure?, is_negated: Bool) -> List<Number> {
  group = pool.map(number => value_of(number, measure))
  pool.filter(number => quality.holds(value_of(number, measure), group) != is_negated)
}

fn value_of(number: Number, measure: Measure?) -> Value {
  if measure is some(chosen) { chosen.of(number) } else { number }
}
