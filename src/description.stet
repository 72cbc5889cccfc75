// What a row of cards means. It's read from right to left, as in English: "largest odd prime" takes
// the primes, then the odd ones, and then the largest of those.
import ./cards { Card, Measure, Number, Quality, Value }

// The most cards that a description may have.
pub const length_limit = 3

// Why a row of cards can't be played.
pub type Foul =
  | empty
  | too_long
  | not_held(Card)
  | repeated(Card)
  | nothing_to_negate
  | nothing_to_measure(Measure)

// The phrase is within the length limit, and uses only cards from the hand, once each.
spec fn is_drawn_from(phrase: [Card], hand: [Card]) -> Bool {
  1 <= phrase.size <= length_limit
    and every card in phrase { hand.has(card) and phrase.count(other => other == card) == 1 }
}

// "not" needs a quality after it, and a measure needs one before it.
spec fn is_grammatical(phrase: [Card]) -> Bool {
  every at in 0..phrase.size {
    match phrase[at] {
      :quality(_) => true
      :negation => at + 1 < phrase.size and phrase[at + 1] is :quality(_)
      :measure(_) => at > 0 and phrase[at - 1] is :quality(_)
    }
  }
}

// Returns none if a player with this hand may play the phrase.
pub fn foul(phrase: [Card], hand: [Card]) -> Foul? {
  claim (result is none) == (is_drawn_from(phrase, hand) and is_grammatical(phrase))

  if phrase.is_empty() { return :empty }
  if phrase.size > length_limit { return :too_long }
  for card in phrase {
    if not hand.has(card) { return :not_held(card) }
    if phrase.count(other => other == card) > 1 { return :repeated(card) }
  }

  grammar_foul(phrase)
}

fn grammar_foul(phrase: [Card]) -> Foul? {
  for at, card in phrase {
    match card {
      :quality(_) => {}
      :negation => if phrase.get(at + 1) is not some(:quality(_)) { return :nothing_to_negate }
      :measure(measure) => if phrase.get(at - 1) is not some(:quality(_)) {
        return :nothing_to_measure(measure)
      }
    }
  }

  none
}

// The contestants that a phrase describes: its first card picks among those that the rest describe.
// It shares no helper with `fitting`, so that one slip can't change both.
spec fn described(phrase: [Card], contestants: [Number]) -> [Number] {
  claim result.size <= contestants.size

  first = phrase.first() else return contestants
  pool = described(phrase[1..], contestants)
  match first {
    :quality(quality) => {
      group = pool.map(number => judged(number, phrase))
      pool.filter(number => quality.is_true_of(judged(number, phrase), group))
    }
    :negation if phrase.get(1) is some(:quality(_)) =>
      described(phrase[2..], contestants).filter(number => not pool.has(number))
    :negation | :measure(_) => pool
  }
}

// What a phrase's first card judges: the nearest measure on its right, or else the number itself.
spec fn judged(number: Number, phrase: [Card]) -> Value {
  first = phrase.first() else return number
  if first is :measure(measure) { measure.of(number) } else { judged(number, phrase[1..]) }
}

// Returns the contestants that the phrase fits, in their own order.
pub fn fitting(phrase: [Card], contestants: [Number]) -> List<Number> {
  claim result == described(phrase, contestants)
  claim every number in result { contestants.has(number) }
  claim if contestants.all_distinct(number => number) { result.all_distinct(number => number) }

  var pool = copy contestants, measure: Measure? = none
  for at, card in reverse phrase {
    invariant every number: Number { value_of(number, measure) == judged(number, phrase[at..]) }
    invariant if phrase.get(at - 1) is some(:negation) and phrase.get(at) is some(:quality(_)) {
      pool == described(phrase[at - 1..], contestants)
    } else {
      pool == described(phrase[at..], contestants)
    }

    match card {
      :quality(quality) => {
        is_negated = phrase.get(at - 1) is some(:negation)
        proof narrowing_follows_phrase(phrase, at, contestants, pool, quality, measure)
        pool = narrow(pool, quality, measure, is_negated)
      }
      :measure(next) => measure = next
      :negation => {}  // The quality after it has taken it into account.
    }
  }

  pool
}

fn narrow(pool: [Number], quality: Quality, measure: Measure?, is_negated: Bool) -> List<Number> {
  claim result == pool.filter(
    number => quality.is_true_of(
      value_of(number, measure),
      pool.map(other => value_of(other, measure)),
    ) != is_negated
  )

  group = pool.map(number => value_of(number, measure))
  pool.filter(number => quality.holds(value_of(number, measure), group) != is_negated)
}

fn value_of(number: Number, measure: Measure?) -> Value {
  if measure is some(chosen) { chosen.of(number) } else { number }
}

// No number is lost to "not": each one that's still in question fits either a quality or its
// opposite, and never both. No other proof needs this. It's a check on `described` itself, for a
// slip that it and `fitting` might share.
pub proof fn opposites_divide_the_pool(quality: Quality, rest: [Card], contestants: [Number]) {
  require rest.size <= length_limit

  claim every number in fitting(rest, contestants) {
    fitting([Card.quality(quality)] + rest, contestants).has(number)
      != fitting([Card.negation, :quality(quality)] + rest, contestants).has(number)
  }
}

// Narrowing takes in one more card of the phrase, or two if it's negated.
proof fn narrowing_follows_phrase(
  phrase: [Card],
  at: Size,
  contestants: [Number],
  pool: [Number],
  quality: Quality,
  measure: Measure?,
) {
  require at < phrase.size and phrase[at] == :quality(quality)
  require pool == described(phrase[at + 1..], contestants)
  require every number: Number {
    value_of(number, measure) == judged(number, phrase[at + 1..])
  }

  claim narrow(pool, quality, measure, false) == described(phrase[at..], contestants)
  claim if phrase.get(at - 1) is some(:negation) {
    narrow(pool, quality, measure, true) == described(phrase[at - 1..], contestants)
  }

  rest = phrase[at..]
  prove every number: Number { value_of(number, measure) == judged(number, rest) }
  group = pool.map(number => value_of(number, measure))
  prove group == pool.map(number => judged(number, rest))
  if phrase.get(at - 1) is some(:negation) {
    prove every number in pool {
      described(rest, contestants).has(number)
        == quality.is_true_of(value_of(number, measure), group)
    }
  }
}
