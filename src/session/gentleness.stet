// What a session claims about gentleness. src/computer.stet says what it means for a move.
part of session

// The computer is gentle in every round, or in none.
spec fn is_as_gentle_as_asked(game: Game, setup: Setup) -> Bool {
  game.is_gentle() == setup.is_gentle
}
