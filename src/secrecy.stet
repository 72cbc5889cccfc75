// Proofs that favorites stay secret. Each compares two games that differ only in a secret.
part of game

// Two games that deal the computer the same favorites start out alike, whatever the human backs,
// apart from the human's own list and the state of the random generator.
pub proof fn computer_starts_blind(
  contest: Contest,
  hunches: Map<Number, F64>,
  is_gentle: Bool,
  choices: [Int],
  rng: Rng,
  other_choices: [Int],
  other_rng: Rng,
) {
  claim if Game.start(contest, choices, rng, hunches, is_gentle) returns game
      and Game.start(contest, other_choices, other_rng, hunches, is_gentle) returns other
      and other.computer.favorites == game.computer.favorites {
    identical(game, Game { ..other, human_favorites: game.human_favorites, rng: game.rng })
  }
}

// Swapping the human's favorites for any others, with as many left, changes nothing that the
// computer says or does on its turn, or remembers afterward.
pub proof fn computer_cannot_peek(game: Game, favorites: List<Number>) {
  require game.contest.winner() is none
  require with_human_favorites(game, favorites).favorites_left(:human)
    == game.favorites_left(:human)

  claim with_human_favorites(game, favorites).accusation() == game.accusation()
  claim after_computer(with_human_favorites(game, favorites)).turn == after_computer(game).turn
  claim identical(
    after_computer(with_human_favorites(game, favorites)).game,
    with_human_favorites(after_computer(game).game, favorites),
  )
}

// Nor does it change what the computer learns from the human's turn.
pub proof fn computer_learns_only_from_play(
  game: Game,
  favorites: List<Number>,
  phrase: List<Card>?,
) {
  require game.contest.winner() is none

  claim identical(
    after_human(with_human_favorites(game, favorites), phrase),
    with_human_favorites(after_human(game, phrase), favorites),
  )
}

// The computer is just what it would be if it had been given these hunches and no favorites, and
// was told its favorites only afterward. So they've made no difference to what it suspects.
pub spec fn Game.has_only_hunches(self, hunches: Map<Number, F64>) -> Bool {
  identical(
    @computer,
    Computer([], hunches, @computer.is_gentle).with_favorites(@computer.favorites),
  )
}

// The computer's spoken guess can't give away its own favorites: they make no difference to what it
// learns from the human's turn, or to whom it names. It learns nothing from its own turn.
pub proof fn guess_ignores_own_favorites(game: Game, favorites: List<Number>, phrase: List<Card>?) {
  require game.contest.winner() is none

  claim with_computer_favorites(game, favorites).accusation() == game.accusation()
  claim identical(
    after_human(with_computer_favorites(game, favorites), phrase),
    with_computer_favorites(after_human(game, phrase), favorites),
  )

  claim identical(after_computer(game).game.computer, game.computer)
}

// The game after the human tries the phrase, or passes if there's none.
fn after_human(take game: Game, phrase: List<Card>?) -> Game {
  require game.contest.winner() is none

  if phrase is some(cards) {
    _ = game.human_describes(cards) catch _ {}
  } else {
    _ = game.human_passes()
  }

  game
}

// What the computer did with its turn, and the game that it left.
data Played { turn: Turn, game: Game }

fn after_computer(take game: Game) -> Played {
  require game.contest.winner() is none

  turn = game.computer_plays()
  Played { turn, game }
}

fn with_human_favorites(game: Game, favorites: List<Number>) -> Game {
  Game { ..game, human_favorites: favorites }
}

spec fn with_computer_favorites(game: Game, favorites: List<Number>) -> Game {
  Game { ..game, computer: game.computer.with_favorites(favorites) }
}
