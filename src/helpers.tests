import random
import ./cards { Card, Number, deck }
import ./contest { Contest, Player }
import ./game { Game, Outcome }
import ./scorecard { Rounds, Scorecard }

// Reads cards by their labels, as in "largest, digit sum".
pub fn cards_of(labels: Str) -> List<Card> {
  if labels.is_empty() { return [] }
  labels.split(',').map(label => card_of(label.trim()))
}

fn card_of(label: Str) -> Card {
  deck.first_where(card => card.label() == label) else panic("no such card")
}

// There are just enough contestants for both sides, so the human's favorites settle the computer's.
pub fn small_contest() -> Contest {
  Contest(
    [2, 4, 7, 9, 20, 33],
    cards_of("square, smallest, largest, loneliest, even"),
    cards_of("smallest"),
  )
}

// The human backs 2, 7 and 9, which leaves 4, 20 and 33 for the computer.
pub fn small_game(seed: Int = 0) -> Game {
  Game.start(small_contest(), [9, 2, 7], random.new(seed))
}

pub const me: Player? = :human
pub const computer: Player? = :computer
pub const nobody: Player? = none

// A match whose rounds have gone to these sides. It mustn't be decided before the last of them.
pub fn played(rounds: Rounds, backers: [Player?]) -> Scorecard {
  var scorecard = Scorecard(rounds)
  for at, backer in backers {
    winner = Number(at + 1)
    if scorecard.is_decided() { panic("the match ended too soon") }
    if scorecard.past_winners().has(winner) { panic("each round has its own winner") }
    scorecard.record(Outcome { field: [winner], human_favorites: [], winner, backer })
  }

  scorecard
}
