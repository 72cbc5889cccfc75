import ./cards { deck }
import ./helpers { cards_of }

const field: List<Number> = [2, 7, 9, 16, 23, 29, 38, 41, 45]

fn fits(labels: Str) -> List<Number> { fitting(cards_of(labels), field) }

test "cards apply from right to left" {
  expect fits("prime") == [2, 7, 23, 29, 41]
  expect fits("smallest, odd, prime") == [7]
  expect fits("largest, prime") == [41]
  expect fits("prime, largest") == []
}

test "not turns around just the next card" {
  expect fits("not, prime") == [9, 16, 38, 45]
  expect fits("smallest, not, prime") == [9]
  expect fits("not, odd, prime") == [2]
  expect fits("not, largest, square") == [9]
}

test "a measure applies to all the cards on its left, and none on its right" {
  expect fits("largest, digit sum") == [29, 38]
  expect fits("largest, digit sum, prime") == [29]
  expect fits("largest, even, last digit") == [38]
  expect fits("smallest, odd, digit sum") == [23, 41]
  expect fits("not, prime, digit sum") == [9, 45]
}

test "a departure makes a description unique" {
  expect fitting(cards_of("square"), [7, 9, 16]) == [9, 16]
  expect fitting(cards_of("square"), [7, 16]) == [16]
}

test "the order of the contestants doesn't change who fits" (
  phrase: List<Card>,
  numbers: List<Number>,
) {
  expect fitting(phrase, numbers).sorted() == fitting(phrase, numbers.sorted())
}

test "nothing fits once a card has let nobody through" {
  quality = each(Quality.all)
  expect fitting([:quality(quality), :quality(:square)], [7, 2]) == []
  expect fitting([:negation, :quality(quality), :quality(:square)], [7, 2]) == []
}

test "fouls" {
  expect foul([], deck) == :empty
  expect foul(cards_of("largest, not, odd, prime"), deck) == :too_long
  expect foul(cards_of("odd, prime"), cards_of("odd, even")) == :not_held(:quality(:prime))
  expect foul(cards_of("odd, prime, odd"), deck) == :repeated(:quality(:odd))
  expect foul(cards_of(each("not", "odd, not", "not, digit sum")), deck) == :nothing_to_negate
  expect foul(cards_of(each("digit sum", "digit sum, odd", "odd, last digit, digit sum")), deck)
    == :nothing_to_measure(:digit_sum)
  expect foul(cards_of(each("odd", "not, odd, digit sum", "odd, digit sum, prime")), deck) is none
}
