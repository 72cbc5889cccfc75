// Makes sense of the lines that the human types.
import ./cards { Card, deck }
import ./numeral { Numeral }

pub table Command | purpose: Str {
  pass            | "give up your turn for a whole new hand"
  facts           | "show which contestants each card fits"
  cards           | "say what each card means"
  help            | "show the rules"
  quit            | "leave"
}

pub type Entry = blank | command(Command) | numbers(List<Numeral>) | phrase(List<Card>)

// Why a line can't be read. A misplaced word is one that would do in some other line.
pub type BadWord = unknown(Text) | misplaced(Text)

// The brackets let a card be typed as it's shown. A hyphen parts words too, as in "digit-sum" and
// "22-30".
const separators = ascii_set(" \t,[]-")

// These let a description read as English, as in "the largest odd number".
const fillers: List<Text> = ["the", "number"]

// Each card, by its name with the words run together.
const cards_by_letters: Map<Text, Card> = Map.of(deck, card => (name_of(card).join(""), card))

// The words that make up a card's name. They're its label's, unless that runs two of them together.
fn name_of(card: Card) -> List<Text> {
  if card == :quality(:threefold) { return ["three", "fold"] }
  card.label().words().map(word => copy word)
}

pub fn parse(line: Str) -> Entry {
  lowered = line.lower_ascii()
  var words = words_of(lowered)
  if words.is_empty() { return :blank }
  if words is [word] and Command.from_name(word) is some(command) { return :command(command) }

  words.retain(word => not fillers.has(word))
  numbers = words.filter_map(word => Numeral.read(word))
  if not numbers.is_empty() and numbers.size == words.size { return :numbers(numbers) }

  // Among cards, a minus sign is just a hyphen.
  :phrase(parse_cards(words.map(word => word.trim_prefix("-"))))
}

// Splits the line at its separators, but leaves a minus sign on its number.
fn words_of(line: Str) -> List<Str> {
  var words = List<Str>(), start = line.skip(0, separators)
  while start < line.size {
    end = if line[start..].find_in(separators) is some(size) { start + size } else { line.size }
    words.push(if is_minus_sign(line, start - 1) { line[start - 1..end] } else { line[start..end] })
    start = line.skip(end, separators)
  }

  words
}

// A hyphen is a minus sign if it comes straight before a digit, and not straight after a word.
fn is_minus_sign(line: Str, at: Int) -> Bool {
  follows_word = line.get(at - 1) is some(byte) and not separators.has(byte)
  line.get(at) == '-' and line.get(at + 1) is some('0'..='9') and not follows_word
}

fn parse_cards(words: [Str]) -> List<Card> {
  var phrase = List<Card>(), leftovers = List<Str>(), at = 0
  while at < words.size {
    if leading_card(words[at..]) is some((card, word_count)) {
      phrase.push(card)
      at += word_count
    } else {
      leftovers.push(words[at])
      at += 1
    }
  }

  // A typo comes first, since it can strand the good words before it, as in "last digt".
  if leftovers.first_where(word => not is_known(word)) is some(word) { fail BadWord.unknown(word) }
  if leftovers.first() is some(word) { fail BadWord.misplaced(word) }
  phrase
}

// Says whether a word that spells no card would do in some other line.
fn is_known(word: Str) -> Bool {
  Numeral.read(word) is not none
    or Command.from_name(word) is not none
    or deck.any(card => name_of(card).has(word))
}

// Returns the card that the words begin with, and how many of them spell it. It doesn't matter
// where they break, so "three-fold" and "digitsum" both do.
fn leading_card(words: [Str]) -> (Card, Size)? {
  var letters = ""
  for at, word in words {
    letters.add(word)
    if not cards_by_letters.any((name, _) => name.starts_with(letters)) { break }
    if cards_by_letters.get(letters) is some(card) { return (card, at + 1) }
  }

  none
}
