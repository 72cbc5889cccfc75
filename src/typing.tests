import ./helpers { cards_of }

test "any cards read back from their labels" (first: Card, rest: List<Card>) {
  phrase = [first] + rest
  expect parse(phrase.map(card => card.label()).join(" ")) == :phrase(phrase)
}

test "case, punctuation and filler words don't matter" {
  line = each("The Largest  digit-sum", "[largest] [digit sum]", "\tlargest number, digit sum ")
  expect parse(line) == :phrase(cards_of("largest, digit sum"))
}

test "commands, numbers and blank lines" {
  expect parse(" PASS ") == :command(:pass)
  expect parse("7, 12 -3") == :numbers([7, 12, -3])
  expect parse(each("", " \t")) == :blank
}

test "an unknown word is named" {
  expect parse("largest dull prime") fails UnknownWord { word: "dull" }
  expect parse("largest digit") fails UnknownWord { word: "digit" }
  expect parse("pass prime") fails UnknownWord { word: "pass" }
  expect parse("7 prime") fails UnknownWord { word: "7" }
}

test "no line makes it panic" (line: Text) {
  _ = parse(line) catch _ {}
}
