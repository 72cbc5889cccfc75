import ./cards { Card, deck }

// Reads cards by their labels, as in "largest, digit sum".
pub fn cards_of(labels: Str) -> List<Card> {
  if labels.is_empty() { return [] }
  labels.split(',').map(label => card_of(label.trim()))
}

fn card_of(label: Str) -> Card {
  deck.first_where(card => card.label() == label) else panic("no such card")
}
