// The helpers for a session's tests, which are in src/session/ by topic.
import ./narration { spaced, wording }
import ./scorecard { Rounds }
import ./search { attacks }

// Every test begins with one of these, and reaches the position that it needs by `after`.
fn sitting(seed: u32, rounds: Rounds = 1, is_gentle: Bool = false) -> Session {
  Session(Setup { seed, rounds, is_gentle })
}

// The session as it is once this line has been typed.
fn Session.after(self, line: Str, times: Size = 1) -> Session {
  var session = copy self
  for _ in 0..times { _ = session.respond(line) }
  session
}

// Seed 1 deals 10 12 22 24 27 30 32 36 37 45 48 49, and gives the human threefold, square, middle,
// loneliest, last digit and not.
fn first_turn() -> Session { sitting(1).after("22 30 45") }

fn Session.is_playing(self) -> Bool { @stage is :playing(_) }

fn Session.game(self) -> Game {
  :playing(game) = @stage else panic("no game is being played")
  game
}

fn Session.computer_favorites(self) -> List<Number> {
  @contest().remaining.filter(number => @game().backer(number) == :computer)
}

// The line that backs the first three contestants.
fn Session.first_three(self) -> Text { spaced(@contest().remaining[..3]) }

// A line that backs any three contestants.
fn Session.any_three(self, edit dice: Rng) -> Text { spaced(dice.sample(@contest().remaining, 3)) }

// A pass, a single card that may well fail, or a description that works.
fn Session.any_move(self, edit dice: Rng) -> Text {
  contest = @contest()
  if dice.chance(0.2) { return "pass" }
  if dice.chance(0.2) { return contest.human_hand[0].label() }
  attack = dice.choice(attacks(contest.human_hand, contest.remaining)) else return "pass"
  wording(attack.phrase)
}

// Backs the first three contestants and plays any moves. Returns all that's printed.
fn Session.play_round(edit self, edit dice: Rng) -> List<Text> {
  var lines = @respond(@first_three())
  while @is_playing() { lines.append(@respond(@any_move(edit dice))) }
  lines
}

// Expects the line to get this reason, and to leave the game as it was.
fn expect_refusal(take session: Session, line: Str, reason: Str) {
  before = session
  expect session.respond(line) == [reason, before.prompt()]
  expect session.situation() == before.situation()
}

// A reply has a paragraph on the human's move or backing, and then one on the computer's turn.
fn human_report(reply: [Text]) -> List<Text> { paragraphs(reply)[0] }
fn computer_report(reply: [Text]) -> List<Text> { paragraphs(reply)[1] }

fn paragraphs(lines: [Text]) -> List<List<Text>> {
  lines.split_where(line => line.is_empty()).map(paragraph => copy paragraph)
}
