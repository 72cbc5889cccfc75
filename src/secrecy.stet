// Proofs that favorites stay secret. Each compares two games that differ only in a secret.
part of game

// Swapping the human's favorites for any others, with as many left, changes nothing that the
// computer says or does on its turn, or remembers afterward.
pub proof fn computer_cannot_peek(game: Game, favorites: List<Number>) {
  require game.contest.winner() is none
  require with_favorites(game, favorites).favorites_left(:human) == game.favorites_left(:human)

  claim with_favorites(game, favorites).accusation() == game.accusation()
  claim next_turn(with_favorites(game, favorites)) == next_turn(game)
  claim identical(
    after_computer(with_favorites(game, favorites)),
    with_favorites(after_computer(game), favorites),
  )
}

// Nor does it change what the computer learns from the human's turn.
pub proof fn computer_learns_only_from_play(
  game: Game,
  favorites: List<Number>,
  phrase: List<Card>?,
) {
  require game.contest.winner() is none

  claim identical(
    after_human(with_favorites(game, favorites), phrase),
    with_favorites(after_human(game, phrase), favorites),
  )
}

// The game after the human tries the phrase, or passes if there's none.
fn after_human(take game: Game, phrase: List<Card>?) -> Game {
  require game.contest.winner() is none

  if phrase is some(cards) {
    _ = game.human_describes(cards) catch _ {}
  } else {
    _ = game.human_passes()
  }

  game
}

fn after_computer(take game: Game) -> Game {
  require game.contest.winner() is none

  _ = game.computer_plays()
  game
}

fn with_favorites(game: Game, favorites: List<Number>) -> Game {
  Game { ..game, human_favorites: favorites }
}

fn next_turn(take game: Game) -> Turn {
  require game.contest.winner() is none

  game.computer_plays()
}
