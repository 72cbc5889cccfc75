// What `Session.respond` claims about a line that's refused, or only looks something up.
part of session

// A line that isn't a backing, a move or `quit` leaves the session as it found it.
spec fn other_lines_change_nothing(start: Session, end: Session) -> Bool {
  Game.start returned _
    or Game.computer_plays called
    or narration.ceremony called
    or end.is_over()
    or identical(end, start)
}
