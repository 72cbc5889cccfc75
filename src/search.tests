import ./helpers { cards_of }

test "it finds what works, shortest first" {
  expect attacks(cards_of("not, square, even"), [4, 7, 9]) == [
    Attack { phrase: cards_of("even"), target: 4 },
    Attack { phrase: cards_of("not, square"), target: 7 },
    Attack { phrase: cards_of("square, even"), target: 4 },
    Attack { phrase: cards_of("even, square"), target: 4 },
    Attack { phrase: cards_of("not, even, square"), target: 9 },
    Attack { phrase: cards_of("square, not, even"), target: 9 },
  ]
}

test "it finds a description that needs every card of the limit" {
  found = attacks(cards_of("not, prime, digit sum"), [2, 3, 13])
  expect found.has(Attack { phrase: cards_of("not, prime, digit sum"), target: 13 })
}

test "some hands can't tell the numbers apart" {
  expect attacks(cards_of("even, odd, prime, square, threefold, not"), [14, 22]) == []
  expect attacks([], [14, 22]) == []
}
