fn having(quality: Quality, group: [Value]) -> List<Value> {
  group.filter(value => quality.holds(value, group))
}

fn every_value() -> List<Value> { List.filled_by(largest_number + 1, value => Value(value)) }

test "a card that lists its numbers fits just those" {
  quality = each(Quality.prime, Quality.square, Quality.triangular)
  expect having(quality, every_value()).map(value => "{value}").join(" ") == quality.meaning
}

test "divisibility" {
  expect having(:even, [0, 1, 2, 9, 50]) == [0, 2, 50]
  expect having(:odd, [0, 1, 2, 9, 50]) == [1, 9]
  expect having(:threefold, [0, 1, 2, 9, 48, 50]) == [0, 9, 48]
}

test "comparisons keep their ties" {
  expect having(:largest, [9, 2, 9, 4]) == [9, 9]
  expect having(:smallest, [9, 2, 2, 4]) == [2, 2]
  expect having(:middle, [30, 1, 7]) == [7]
  expect having(:middle, [30, 1, 7, 8]) == [7, 8]
  expect having(:middle, [1, 1, 1, 8]) == [1, 1, 1]
  expect having(:loneliest, [1, 3, 20, 40, 45]) == [20]
  expect having(:loneliest, [3, 20]) == [3, 20]
  expect having(:loneliest, [1, 2, 9, 9]) == [1, 2]
}

test "a number on its own wins every comparison" {
  expect having(each(:largest, :smallest, :middle, :loneliest), [7]) == [7]
}

test "measures agree with the written digits" {
  number = Number(each(1..=largest_number))
  digits = "{number}".bytes.map(digit => Int(digit - '0'))
  expect Measure.digit_sum.of(number) == digits.sum()
  expect digits.last() == Measure.last_digit.of(number)
}

expect Set.of(deck.map(card => card.label())).size == 13
