// What `Session.respond` claims about moves and turns. `start` is the session as the line found it.
part of session

// The line is read once, as it was typed. The other claims depend on what it's read as.
spec fn is_read_as_typed(line: Str) -> Bool {
  typing.parse(line: line) called and typing.parse.calls.size == 1
}

// A backing, a description or a pass reaches the game whenever it's the time for one.
spec fn moves_reach_the_game(start: Session) -> Bool {
  (Game.start called) == (start.stage is :backing(_, _) and typing.parse returned :numbers(_))
    and (Game.human_describes called)
      == (start.stage is :playing(_) and typing.parse returned :phrase(_))
    and (Game.human_passes called)
      == (start.stage is :playing(_) and typing.parse returned :command(:pass))
}

spec fn each_plays_once_at_most() -> Bool {
  Game.human_describes.calls.size + Game.human_passes.calls.size <= 1
    and Game.computer_plays.calls.size <= 1
}

// The computer misses a turn only if the human has ended the game, and it moves straight after the
// backing in just the even rounds.
spec fn computer_gets_its_turn(start: Session) -> Bool {
  is_even_round = start.scorecard.finished.size % 2 == 1
  (has_human_moved() or (Game.start returned _ and is_even_round))
    == (Game.computer_plays called or narration.ceremony called)
}

spec fn has_human_moved() -> Bool {
  Game.human_describes returned _ or Game.human_passes returned _
}
