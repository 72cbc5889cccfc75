// The human's taste for numbers that are hard or easy to describe, as finished rounds have shown
// it.
import ./cards { Number, deck }
import ./game { Outcome }
import ./search { attacks }

// With the strongest taste, the most suspect contestant is this many times as suspect as the middle
// one. It has to be large, since hard numbers are seldom spared in plain sight.
const strength = 32.0

// The taste starts as if this many middling favorites had been seen, so that one lucky round
// doesn't settle it.
const doubt = 3

// Returns how suspect each contestant is before a round begins, where 1 is neutral.
pub fn hunches(finished: [Outcome], field: [Number]) -> Map<Number, F64> {
  // With nothing to go on, the computer plays as it does in a single game.
  claim if finished.is_empty() { result.is_empty() }

  if finished.is_empty() { return Map() }
  lean = taste(finished)
  Map.of_pairs(hardness(field).map((number, rank) => (number, strength.pow(lean * rank))))
}

// Nothing that the computer backed in the finished rounds makes any difference to its hunches.
pub proof fn hunches_ignore_results(finished: [Outcome], others: [Outcome], field: [Number]) {
  require others.size == finished.size
  require every at, outcome in finished {
    others[at].field == outcome.field and others[at].human_favorites == outcome.human_favorites
  }

  claim identical(hunches(others, field), hunches(finished, field))
}

// Runs from -1, for a player who always backs the easiest, to 1, for the hardest.
fn taste(finished: [Outcome]) -> F64 {
  ranks = finished.flat_map(outcome => ranks_of_favorites(outcome))
  ranks.sum() / (F64(ranks.size) + F64(doubt))
}

fn ranks_of_favorites(outcome: Outcome) -> List<F64> {
  hardness(outcome.field).filter((number, _) => outcome.human_favorites.has(number)).values()
}

// Ranks the contestants by how many descriptions from the whole deck single them out, from -1 for
// the most to 1 for the fewest. Ties share a rank.
fn hardness(field: [Number]) -> Map<Number, F64> {
  found = attacks(deck, field)
  counts = Map.of(field, number => (number, found.count(attack => attack.target == number)))
  Map.of_pairs(counts.map((number, count) => (number, rank(count, counts.values()))))
}

fn rank(count: Int, counts: [Int]) -> F64 {
  easier = counts.count(other => other > count)
  harder = counts.count(other => other < count)
  F64(easier - harder) / F64(max(counts.size - 1, 1))
}
