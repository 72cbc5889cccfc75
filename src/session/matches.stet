// What `Session.respond` claims about endings and the score. `start` is the session as the line
// found it, and `end` as the line left it.
part of session

// The sitting ends just on `quit`, or when the match is decided.
spec fn ends_when_quit_or_decided(end: Session) -> Bool {
  end.is_over() == (Session.leave called or end.scorecard.is_decided())
    and (Session.leave called) == (typing.parse returned :command(:quit))
}

// Unless the human leaves, a round ends just with a ceremony.
spec fn round_ends_with_ceremony(start: Session, end: Session) -> Bool {
  was_playing = start.stage is :playing(_)
  (was_playing and end.stage is not :playing(_))
    == (narration.ceremony called or (was_playing and Session.leave called))
}

// Only a ceremony adds to the score, and it adds the outcome of the game that was being played.
spec fn scores_finished_round(start: Session, end: Session) -> Bool {
  if narration.ceremony called {
    end.scorecard.finished.last() is some(outcome)
      and end.scorecard.finished == start.scorecard.finished + [outcome]
      and start.stage is :playing(game)
      and outcome.backer == game.backer(outcome.winner)
      and outcome.human_favorites == game.human_favorites
      and outcome.field == game.field
  } else {
    end.scorecard.finished == start.scorecard.finished
  }
}
