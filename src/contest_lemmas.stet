// The counting that shows that a deal and a draw never run short. It states no rule of its own.
part of contest

// The cards that were kept, with those drawn from the rest of the deck, make a refilled hand.
proof fn draw_refills(hand: [Card], spent: [Card], stock: [Card], drawn: [Card]) {
  require is_part_of(spent, hand)
  require stock == deck.filter(card => not hand.has(card))
  require drawn.size == min(spent.size, stock.size) and drawn.all(card => stock.has(card))
  require if stock.all_distinct(card => card) { drawn.all_distinct(card => card) }

  claim is_refilled(hand, spent, hand.filter(card => not spent.has(card)) + drawn)

  // No card comes twice, since the deck has one of each and none of those drawn was in the hand.
  kept = hand.filter(card => not spent.has(card))
  prove stock.all_distinct(card => card)
  prove every card in drawn { not hand.has(card) and not kept.has(card) }
  prove if is_full(hand) { kept.all_distinct(card => card) }

  // As many are drawn as were spent.
  enough_to_draw(hand, spent)
}

// Spending leaves a full hand short by just that many cards, and the deck can make them up.
proof fn enough_to_draw(hand: [Card], spent: [Card]) {
  require is_part_of(spent, hand)

  claim if is_full(hand) {
    hand.filter(card => not spent.has(card)).size == hand_size - spent.size
      and deck.filter(card => not hand.has(card)).size >= hand_size
  }

  if is_full(hand) {
    played = hand.filter(card => spent.has(card))
    pigeonhole(played, card => card, spent)
    pigeonhole(spent, card => card, played)
    pigeonhole(deck.filter(card => hand.has(card)), card => card, hand)
    in_or_out(deck, hand)
    in_or_out(hand, spent)
  }
}

// Each barred number takes away at most one.
proof fn enough_remain(numbers: [Number], barred: [Number]) {
  require numbers.all_distinct(number => number)

  claim numbers.filter(number => not barred.has(number)).size >= numbers.size - barred.size

  pigeonhole(numbers.filter(number => barred.has(number)), number => number, barred)
}

// Each card of a pile is either chosen or not.
proof fn in_or_out(pile: [Card], chosen: [Card]) {
  claim pile.filter(card => chosen.has(card)).size + pile.filter(card => not chosen.has(card)).size
    == pile.size
}
