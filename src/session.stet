// One sitting at the terminal: it takes each line that's typed, and returns the lines to print.
import random { Rng }
import ./cards { Number }
import ./contest { Contest, field_size, is_full }
import ./game { Game, Outcome }
import ./guide
import ./narration
import ./scorecard { Rounds, Scorecard }
import ./taste
import ./typing { Entry }

type Stage = backing(Contest, Rng) | playing(Game) | over

pub type Session { seed: u32, is_gentle: Bool, scorecard: Scorecard, stage: Stage }
  // Whenever it waits for a line, there's still a contest to play, and both hands are full.
  claim match @stage {
    :backing(contest, _) => contest.remaining.size == field_size and has_full_hands(contest)
    :playing(game) => game.contest.remaining.size >= 2 and has_full_hands(game.contest)
    :over => true
  }

  // No round is played once the match is decided, and no past winner is a contestant.
  claim match @stage {
    :backing(contest, _) => is_next_round(contest, @scorecard)
    :playing(game) => is_next_round(game.contest, @scorecard)
    :over => true
  }

  // The computer is gentle in every round, or in none.
  claim if @stage is :playing(game) { game.is_gentle() == @is_gentle }
  claim every method { @is_gentle == old @is_gentle }

spec fn is_next_round(contest: Contest, scorecard: Scorecard) -> Bool {
  not scorecard.is_decided()
    and every outcome in scorecard.finished { not contest.remaining.has(outcome.winner) }
}

spec fn has_full_hands(contest: Contest) -> Bool {
  is_full(contest.human_hand) and is_full(contest.computer_hand)
}

pub fn Session.new(seed: u32, rounds: Rounds = 1, is_gentle: Bool = false) -> Session {
  claim result.scorecard.rounds == rounds and result.scorecard.finished.is_empty()
  claim result.stage is :backing(_, _) and result.is_gentle == is_gentle

  scorecard = Scorecard(rounds)
  Session { seed, is_gentle, scorecard, stage: next_round(seed, scorecard) }
}

// Each round has a generator of its own, and the first has the one that a single game does.
fn next_round(seed: u32, scorecard: Scorecard) -> Stage {
  claim result is :backing(contest, _)
    and contest.remaining.size == field_size
    and has_full_hands(contest)
    and every outcome in scorecard.finished { not contest.remaining.has(outcome.winner) }

  round = scorecard.round()
  var rng = if round == 1 { random.new(seed) } else { random.stream(seed, round) }
  contest = Contest.deal(edit rng, scorecard.past_winners())
  :backing(contest, rng)
}

pub fn Session.is_over(self) -> Bool { @stage is :over }

pub fn Session.opening(self) -> List<Text> {
  guide.introduction(@scorecard, @is_gentle) + [guide.command_summary()] + @situation()
}

pub fn Session.respond(edit self, line: Str) -> List<Text> {
  require not @is_over()

  // The other claims say nothing of a call that panics. Only the search for descriptions recurses,
  // once for each card of the length limit.
  claim never panics except ["deep recursion"]

  // Every line is read as it was typed. The claims below depend on what it's read as.
  claim typing.parse(line: line) called and typing.parse.calls.size == 1

  // It ends just on `quit`, or when the match is decided.
  claim @is_over() == (Session.leave called or @scorecard.is_decided())
  claim (Session.leave called) == (typing.parse returned :command(:quit))

  // A round ends with a ceremony for the one number that's left, and only that adds to the score.
  claim before narration.ceremony(winner, game, _) { game.contest.remaining == [winner] }
  claim @scorecard.rounds == old @scorecard.rounds
  claim if narration.ceremony called {
    @scorecard.finished.last() is some(outcome)
      and @scorecard.finished == old @scorecard.finished + [outcome]
      and old @stage is :playing(game)
      and outcome.backer == game.backer(outcome.winner)
      and outcome.human_favorites == game.human_favorites
      and outcome.field == game.field
  } else {
    @scorecard.finished == old @scorecard.finished
  }

  claim before Scorecard.record(_, outcome) { last Game.outcome returned some(outcome) }
  claim (old @stage is :playing(_) and @stage is not :playing(_))
    == (narration.ceremony called or (old @stage is :playing(_) and Session.leave called))

  // A backing, a description or a pass reaches the game whenever it's the time for one.
  claim (Game.start called) == (old @stage is :backing(_, _) and typing.parse returned :numbers(_))
  claim (Game.human_describes called)
    == (old @stage is :playing(_) and typing.parse returned :phrase(_))
  claim (Game.human_passes called)
    == (old @stage is :playing(_) and typing.parse returned :command(:pass))

  // The players take turns. The computer misses one only if the human has ended the game, and it
  // moves straight after the backing in just the even rounds.
  claim Game.human_describes.calls.size + Game.human_passes.calls.size <= 1
  claim Game.computer_plays.calls.size <= 1
  claim before Game.computer_plays(_) {
    Game.human_describes returned _ or Game.human_passes returned _ or Game.start returned _
  }

  spec is_even_round = (old @scorecard).finished.size % 2 == 1
  claim (Game.human_describes returned _
      or Game.human_passes returned _
      or (Game.start returned _ and is_even_round))
    == (Game.computer_plays called or narration.ceremony called)

  // All that the computer brings to a round comes from the finished ones and the new table.
  claim before Game.start(contest, _, _, hunches, _) {
    old @stage is :backing(dealt, _)
      and contest == dealt
      and identical(hunches, taste.hunches(old @scorecard.finished, contest.remaining))
  }

  // That's still all that it suspects when the human first moves, whichever numbers it backs.
  claim if old @stage is :backing(dealt, _) and @stage is :playing(game) {
    game.has_only_hunches(taste.hunches(old @scorecard.finished, dealt.remaining))
  }

  // Each of the computer's moves is as gentle as was asked for, even a round's opening one.
  claim before Game.computer_plays(game) { game.is_gentle() == old @is_gentle }

  // The guess that's said aloud is the computer's own.
  claim before narration.accusation(number) { last Game.accusation returned some(number) }

  // A line that isn't a backing, a move or `quit` changes nothing.
  claim Game.start returned _
    or Game.computer_plays called
    or narration.ceremony called
    or @is_over()
    or identical(self, old self)

  entry = typing.parse(line) catch e { return @refuse(narration.bad_word(e)) }

  match entry {
    :blank => @situation()
    :command(:facts) => guide.facts(@view().0.remaining) + @situation()
    :command(:cards) => guide.glossary() + @situation()
    :command(:help) => guide.help(@scorecard, @is_gentle) + @situation()
    :command(:quit) => @leave()
    :command(:pass) | :numbers(_) | :phrase(_) => if @stage is :playing(_) {
      @play(entry)
    } else {
      @back(entry)
    }
  }
}

pub fn Session.leave(edit self) -> List<Text> {
  // The unfinished round counts for nobody.
  claim @is_over() and identical(@scorecard, old @scorecard)

  @stage = :over
  ["You slip out. Nobody notices."] + narration.closing(@scorecard, @seed, @is_gentle)
}

fn Session.back(edit self, entry: Entry) -> List<Text> {
  proved require @stage is :backing(_, _)

  claim never panics except ["deep recursion"]

  :backing(contest, rng) = @stage else panic("favorites are chosen only at the start")
  :numbers(typed) = entry else return @refuse("The contest hasn't begun yet.")
  choices = typed.map(numeral => numeral.nearest_int())
  hunches = taste.hunches(@scorecard.finished, contest.remaining)
  var game = Game.start(contest, choices, rng, hunches, @is_gentle) catch e {
    return @refuse(narration.bad_backing(e, typed))
  }

  var lines: List<Text> = ["Yours are starred. The computer secretly backs as many of the others."]
  if @scorecard.first_mover() is :computer { lines.append(computer_turn(edit game, @seed)) }
  @stage = :playing(game)
  lines + @situation()
}

// Plays the human's turn, and then the computer's.
fn Session.play(edit self, entry: Entry) -> List<Text> {
  proved require @stage is :playing(_)

  claim never panics except ["deep recursion"]

  :playing(current) = @stage else panic("turns come only after the backing")
  var game = copy current
  turn = match entry {
    :phrase(phrase) => game.human_describes(phrase) catch e { return @refuse(narration.foul(e)) }
    :command(:pass) => game.human_passes()
    else => return @refuse("Describe a number with your cards. You can't just name it.")
  }

  var lines = narration.turn(:human, turn, current.contest.remaining, game, @seed)
  if game.contest.winner() is none { lines.append(computer_turn(edit game, @seed)) }
  if game.outcome() is some(outcome) {
    lines.append([""] + narration.ceremony(outcome.winner, game, @scorecard))
    return lines + @finish_round(outcome)
  }

  @stage = :playing(game)
  lines + @situation()
}

// Scores the round, and then deals the next or ends the match.
fn Session.finish_round(edit self, outcome: Outcome) -> List<Text> {
  proved require not @scorecard.is_decided() and not @scorecard.past_winners().has(outcome.winner)

  @scorecard.record(outcome)
  @stage = if @scorecard.is_decided() { :over } else { next_round(@seed, @scorecard) }
  if @is_over() { narration.closing(@scorecard, @seed, @is_gentle) } else { @situation() }
}

fn computer_turn(edit game: Game, seed: u32) -> List<Text> {
  proved require game.contest.winner() is none

  var lines: List<Text> = [""]
  if game.accusation() is some(number) { lines.push(narration.accusation(number)) }
  before = game.contest.remaining
  turn = game.computer_plays()
  lines + narration.turn(:computer, turn, before, game, seed)
}

// Turns a line down, and asks again.
fn Session.refuse(self, reason: Str) -> List<Text> { [reason, @prompt()] }

fn Session.situation(self) -> List<Text> {
  (contest, favorites) = @view()
  [""] + narration.heading(@scorecard) + narration.board(contest, favorites) + [@prompt()]
}

// What the human can see: the contest, and their own favorites.
fn Session.view(self) -> (Contest, List<Number>) {
  match @stage {
    :backing(contest, _) => (contest, [])
    :playing(game) => (game.contest, game.human_favorites)
    :over => panic("nothing is shown after the end")
  }
}

fn Session.prompt(self) -> Text {
  if @stage is :playing(game) { narration.turn_prompt(game) } else { narration.backing_prompt() }
}
