import ./cards { Card, Number, deck }

// Reads cards by their labels, as in "largest, digit sum".
pub fn cards_of(labels: Str) -> List<Card> {
  if labels.is_empty() { return [] }
  labels.split(',').map(label => card_of(label.trim()))
}

fn card_of(label: Str) -> Card {
  deck.first_where(card => card.label() == label) else panic("no such card")
}

// Drops the repeats from generated numbers, since no two contestants are equal.
pub fn distinct(numbers: [Number]) -> List<Number> { Set.of(numbers).keys() }
