// Makes sense of the lines that the human types.
import ./cards { Card, deck }

pub table Command | purpose: Str {
  pass            | "give up your turn for a whole new hand"
  facts           | "show which contestants each card fits"
  cards           | "say what each card means"
  help            | "show the rules"
  quit            | "leave"
}

pub type Entry = blank | command(Command) | numbers(List<Int>) | phrase(List<Card>)

pub data UnknownWord { word: Text }

// The brackets let a card be typed as it's shown, and the hyphen allows "digit-sum".
const separators = ascii_set(" \t,[]-")

// These let a description read as English, as in "the largest odd number".
const fillers: List<Text> = ["the", "number"]

pub fn parse(line: Str) -> Entry {
  lowered = line.lower_ascii()
  words = lowered.split_in(separators).filter(word => not word.is_empty())
  if words.is_empty() { return :blank }
  if words is [word] and Command.from_name(word) is some(command) { return :command(command) }

  // This splits again, so that a minus sign stays with its number.
  numerals = line.split_in(ascii_set(" \t,")).filter(word => not word.is_empty())
  numbers = numerals.filter_map(word => word.to_int())
  if numbers.size == numerals.size { return :numbers(numbers) }

  :phrase(parse_cards(words.filter(word => not fillers.has(word))))
}

fn parse_cards(words: [Str]) -> List<Card> {
  var phrase = List<Card>(), at = 0
  while at < words.size {
    card = deck.first_where(card => begins_with(words[at..], card))
      else fail UnknownWord { word: words[at] }
    phrase.push(card)
    at += word_count(card)
  }

  phrase
}

fn word_count(card: Card) -> Size { card.label().words().count() }

fn begins_with(words: [Str], card: Card) -> Bool {
  words.first_items(word_count(card)).join(" ") == card.label()
}
