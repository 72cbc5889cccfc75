// The deck, and what each card says about a number.

pub const largest_number = 50

// A contestant.
pub type Number = Int where 1 <= it <= largest_number

// What a quality judges: a contestant, or a measure of one.
pub type Value = Int where 0 <= it <= largest_number

pub table Quality | label: Str   | meaning: Str {
  even            | "even"       | "divisible by 2, as 0 is"
  odd             | "odd"        | "not divisible by 2"
  threefold       | "threefold"  | "divisible by 3, as 0 is"
  prime           | "prime"      | "2 3 5 7 11 13 17 19 23 29 31 37 41 43 47"
  square          | "square"     | "0 1 4 9 16 25 36 49"
  triangular      | "triangular" | "0 1 3 6 10 15 21 28 36 45"
  largest         | "largest"    | "none is larger"
  smallest        | "smallest"   | "none is smaller"
  middle          | "middle"     | "at most half are larger, and at most half are smaller"
  loneliest       | "loneliest"  | "none is farther from its nearest neighbor"
}

pub table Measure | label: Str   | meaning: Str {
  digit_sum       | "digit sum"  | "47 counts as 4 + 7 = 11"
  last_digit      | "last digit" | "47 counts as 7"
}

pub type Card = quality(Quality) | measure(Measure) | negation

// One of each card.
pub const deck: List<Card> = Quality.all.map(quality => Card.quality(quality))
  + Measure.all.map(measure => Card.measure(measure))
  + [Card.negation]

pub fn Card.label(self) -> Text {
  match self {
    :quality(quality) => quality.label
    :measure(measure) => measure.label
    :negation => "not"
  }
}

pub fn Measure.of(self, number: Number) -> Value {
  claim every tens in 0..10 {
    every units in 0..10 {
      if number == 10 * tens + units {
        result == match self {
          :digit_sum => tens + units
          :last_digit => units
        }
      }
    }
  }

  match self {
    :digit_sum => number / 10 + number % 10
    :last_digit => number % 10
  }
}

// What each quality means. It shares no helper with `holds`, so that one slip can't change both.
pub spec fn Quality.is_true_of(self, value: Value, group: [Value]) -> Bool {
  opaque
  match self {
    :even => value % 2 == 0
    :odd => value % 2 != 0
    :threefold => value % 3 == 0
    :prime => value >= 2 and every factor in 2..value { value % factor != 0 }
    :square => value is 0 | 1 | 4 | 9 | 16 | 25 | 36 | 49
    :triangular => value is 0 | 1 | 3 | 6 | 10 | 15 | 21 | 28 | 36 | 45
    :largest => not group.any(other => other > value)
    :smallest => not group.any(other => other < value)
    :middle => 2 * group.count(other => other > value) <= group.size
      and 2 * group.count(other => other < value) <= group.size
    :loneliest => every other in group {
      every distance in 0..=largest_number {
        if has_room(other, distance, group) { has_room(value, distance, group) }
      }
    }
  }
}

// No other member of the group is within this distance of the value.
spec fn has_room(value: Value, distance: Int, group: [Value]) -> Bool {
  group.count(other => other == value) <= 1 and every other in group {
    other == value or other < value - distance or other > value + distance
  }
}

// Says whether the value has this quality. `group` is all the values that are being compared,
// including this one, and may have ties.
pub fn Quality.holds(self, value: Value, group: [Value]) -> Bool {
  claim if group.has(value) { result == @is_true_of(value, group) } by {
    // If another has a wider gap, the value's own gap is a distance that tells them apart.
    prove every other in group {
      if gap(other, group) > gap(value, group) {
        has_room(other, gap(value, group), group) and not has_room(value, gap(value, group), group)
      }
    }
  }

  match self {
    :even => value % 2 == 0
    :odd => value % 2 == 1
    :threefold => value % 3 == 0
    :prime => is_prime(value)
    :square => is_square(value)
    :triangular => is_square(8 * value + 1)
    :largest => group.all(other => other <= value)
    :smallest => group.all(other => other >= value)
    :middle => is_median(value, group)
    :loneliest => group.all(other => gap(other, group) <= gap(value, group))
  }
}

fn is_prime(value: Value) -> Bool {
  claim result == (value >= 2 and every factor in 2..value { value % factor != 0 })

  for divisor in 2..value {
    if value % divisor == 0 { return false }
  }

  value >= 2
}

fn is_square(value: Size) -> Bool { value.isqrt() * value.isqrt() == value }

fn is_median(value: Value, group: [Value]) -> Bool {
  half = group.size / 2
  group.count(other => other > value) <= half and group.count(other => other < value) <= half
}

// The distance to the nearest other member of the group. It's 0 for a tie, or with no others.
fn gap(value: Value, group: [Value]) -> Int {
  claim 0 <= result <= largest_number
  claim if group.any(other => other != value) {
    every distance in 0..=largest_number { has_room(value, distance, group) == (distance < result) }
  }

  if group.count(other => other == value) > 1 { return 0 }
  group.filter(other => other != value).map(other => (other - value).abs()).min() else 0
}
