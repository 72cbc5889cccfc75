import ./helpers { cards_of }

test "any cards read back from their labels" (first: Card, rest: List<Card>) {
  phrase = [first] + rest
  expect parse(phrase.map(card => card.label()).join(" ")) == :phrase(phrase)
}

test "case, punctuation and filler words don't matter" {
  line = each("The Largest  digit-sum", "[largest] [digit sum]", "\tlargest number, digit sum ")
  expect parse(line) == :phrase(cards_of("largest, digit sum"))
}

test "a card's name may be split or run together" {
  expect parse("three fold digitsum") == :phrase(cards_of("threefold, digit sum"))
}

test "punctuation is ignored wherever it falls among the cards" (first: Card, rest: List<Card>) {
  phrase = [first] + rest.first_items(2)
  line = phrase.map(card => card.label()).join(" ")
  for at in 0..=line.size {
    for mark in [",", "-", "[", "]"] {
      expect parse("{line[..at]}{mark}{line[at..]}") == :phrase(phrase)
    }
  }
}

// All that a description ignores.
table Padding | spelling: Str {
  space       | " "
  tab         | "\t"
  comma       | ","
  hyphen      | "-"
  opening     | "["
  closing     | "]"
  the         | "the"
  loud_the    | "THE"
  number      | "number"
  loud_number | "Number"
}

fn ends_in_word(line: Str) -> Bool {
  line.bytes.last() is some(byte) and (byte.is_letter() or byte.is_digit())
}

// Adds the padding and then the word, with a space wherever two words would run together.
fn add_padded(edit line: Text, padding: [Padding], word: Str) {
  for piece in padding.map(each => each.spelling) + [word] {
    if ends_in_word(line) and ends_in_word(piece) { line.add(" ") }
    line.add(piece)
  }
}

test "a line of numbers ignores all that a description does, except a minus sign" (
  first: (List<Padding>, u8),
  rest: List<(List<Padding>, u8)>,
  ending: List<Padding>,
) {
  var line = "", description = "", numbers = List<Numeral>()
  for (padding, number) in [first] + rest {
    add_padded(edit description, padding, "odd")
    add_padded(edit line, padding, "{number}")
    is_negative = line.strip_suffix("-{number}") is some(before) and not ends_in_word(before)
    numbers.push(:int(if is_negative { -Int(number) } else { number }))
  }

  add_padded(edit description, ending, "")
  add_padded(edit line, ending, "")
  expect parse(description) == :phrase(List.filled(numbers.size, Card.quality(:odd)))
  expect parse(line) == :numbers(numbers)
}

test "commands, numbers and blank lines" {
  expect parse(" PASS ") == :command(:pass)
  expect parse("7, 12 -3") == :numbers([:int(7), :int(12), :int(-3)])
  expect parse(each("", " \t")) == :blank
}

test "an unknown or misplaced word is named" {
  expect parse("largest dull prime") fails :unknown("dull")
  expect parse("99999999999999999999999x") fails :unknown("99999999999999999999999x")
  expect parse("largest digit") fails :misplaced("digit")
  expect parse("pass prime") fails :misplaced("pass")
  expect parse("7 prime") fails :misplaced("7")
}

// The ways that English would write a card's name.
fn names_of(card: Card) -> List<Text> {
  if card == :quality(:threefold) { ["threefold", "three fold"] } else { [card.label()] }
}

// Every word that the game shows or takes.
fn vocabulary() -> List<Text> {
  lines: List<Text> = deck.flat_map(card => names_of(card))
    + Command.all.map(command => copy command.name)
    + ["the number 7 22 50"]
  lines.flat_map(line => line.words().map(word => copy word))
}

fn known_words(picks: [u8]) -> List<Text> {
  words = vocabulary()
  picks.map(pick => words[pick % words.size])
}

fn word_called_unknown(words: [Text]) -> Text? {
  _ = parse(words.join(" ")) catch e {
    if e is :unknown(word) { return word }
  }

  none
}

test "a word is called unknown if and only if it is" (before: List<u8>, after: List<u8>) {
  expect word_called_unknown(known_words(before) + known_words(after)) is none

  typo: Text = "{known_words(before).last() else ""}z"
  expect word_called_unknown(known_words(before) + [typo] + known_words(after)) == typo
}

test "a typo anywhere in a card's name is blamed on the word that has it" (
  before: List<u8>,
  after: List<u8>,
) {
  for name in deck.flat_map(card => names_of(card)) {
    for at in 0..=name.size {
      words = "{name[..at]}z{name[at..]}".words().map(word => copy word)
      typo = words.first_where(word => word.has('z'))
      expect word_called_unknown(known_words(before) + words + known_words(after)) == typo
    }
  }
}

test "no line makes it panic" (line: Text) {
  _ = parse(line) catch _ {}
}
