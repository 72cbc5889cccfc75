// What `Session.respond` claims about what the computer knows. `start` is the session as
// the line found it, and `end` as the line left it. src/secrecy.stet has the proofs about a game.
part of session

// All that the computer brings to a round comes from the finished ones and the new table.
spec fn brings_only_hunches(start: Session, contest: Contest, hunches: Map<Number, F64>) -> Bool {
  start.stage is :backing(dealt, _)
    and contest == dealt
    and identical(hunches, taste.hunches(start.scorecard.finished, contest.remaining))
}

// That's still all that it suspects when the human first moves, whichever numbers it backs.
spec fn suspects_only_hunches(start: Session, end: Session) -> Bool {
  if start.stage is :backing(dealt, _) and end.stage is :playing(game) {
    game.has_only_hunches(taste.hunches(start.scorecard.finished, dealt.remaining))
  }
}
