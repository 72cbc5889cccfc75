// By test/referee.py's count, 3, 9, 13, 15, 25, 27, 34, 61, 62, 94, 95 and 115 descriptions single
// these out.
const hardest_first: List<Number> = [22, 24, 32, 12, 27, 48, 30, 37, 45, 10, 36, 49]

// And these: 0, 1, 1, 6, 18, 19, 27, 27, 52, 78, 84 and 125.
const next_field: List<Number> = [14, 34, 44, 20, 5, 38, 26, 41, 50, 33, 2, 9]

fn round_backing(human_favorites: List<Number>) -> Outcome {
  Outcome { field: hardest_first.sorted(), human_favorites, winner: 24, backer: none }
}

fn hard_round() -> Outcome { round_backing([22, 24, 32]) }
fn easy_round() -> Outcome { round_backing([10, 36, 49]) }

// The hunches for the next field, from its hardest number to its easiest.
fn hunches_after(finished: [Outcome]) -> List<F64> {
  found = hunches(finished, next_field.sorted())
  next_field.map(number => found[number])
}

fn is_rising(amounts: [F64]) -> Bool {
  amounts.is_sorted() and 4.0 * amounts[0] < amounts[amounts.size - 1]
}

test "the number that the fewest descriptions single out is the hardest" {
  ranks = hardness(hardest_first.sorted())
  for at, number in hardest_first { expect ranks[number] == F64(11 - 2 * at) / 11.0 }
}

test "numbers that are equally hard are equally suspect" {
  found = hunches([hard_round()], next_field)
  expect found[34] == found[44] and found[26] == found[41]
}

test "it suspects hard numbers after hard favorites, and easy ones after easy ones" {
  expect is_rising(hunches_after([hard_round()]).reversed())
  expect is_rising(hunches_after([easy_round()]))
}

test "every finished round counts, whenever it was played" {
  expect hunches_after([hard_round(), hard_round()])[0] > hunches_after([hard_round()])[0]
  expect is_rising(hunches_after([easy_round(), easy_round(), hard_round()]))
  expect is_rising(hunches_after([hard_round(), easy_round(), easy_round()]))
  expect hunches_after([hard_round(), easy_round()]).all(hunch => (hunch - 1.0).abs() < 1e-9)
}
