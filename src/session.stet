// One sitting at the terminal: it takes each line that's typed, and returns the lines to print.
import random { Rng }
import ./cards { Card, Number }
import ./contest { Contest, field_size, is_full }
import ./game { Game, Outcome }
import ./guide
import ./narration
import ./numeral { Numeral }
import ./scorecard { Scorecard }
import ./setup { Setup }
import ./taste
import ./typing

type Stage = backing(Contest, Rng) | playing(Game) | over

pub type Session { setup: Setup, scorecard: Scorecard, stage: Stage }
  // Whenever it waits for a line, there's still a contest to play.
  claim match @stage {
    :backing(contest, _) => contest.remaining.size == field_size and is_sound(contest, @scorecard)
    :playing(game) => game.contest.remaining.size >= 2 and is_sound_game(game, @scorecard, @setup)
    :over => true
  }

  // What was chosen holds for the whole sitting.
  claim @scorecard.rounds == @setup.rounds
  claim every method { @setup == old @setup }

// Both hands are full, the match isn't decided yet, and no past winner is a contestant.
spec fn is_sound(contest: Contest, scorecard: Scorecard) -> Bool {
  is_full(contest.human_hand)
    and is_full(contest.computer_hand)
    and not scorecard.is_decided()
    and every outcome in scorecard.finished { not contest.remaining.has(outcome.winner) }
}

// Besides that, the computer is gentle in every round, or in none.
spec fn is_sound_game(game: Game, scorecard: Scorecard, setup: Setup) -> Bool {
  is_sound(game.contest, scorecard) and game.is_gentle() == setup.is_gentle
}

pub fn Session.new(setup: Setup) -> Session {
  claim result.setup == setup and result.scorecard.finished.is_empty()
  claim result.stage is :backing(_, _)

  scorecard = Scorecard(setup.rounds)
  Session { setup, scorecard, stage: next_round(setup.seed, scorecard) }
}

// Each round has a generator of its own, and the first has the one that a single game does.
fn next_round(seed: u32, scorecard: Scorecard) -> Stage {
  proved require not scorecard.is_decided()

  claim result is :backing(contest, _)
    and contest.remaining.size == field_size
    and is_sound(contest, scorecard)

  round = scorecard.round()
  var rng = if round == 1 { random.new(seed) } else { random.stream(seed, round) }
  contest = Contest.deal(edit rng, scorecard.past_winners())
  :backing(contest, rng)
}

pub fn Session.is_over(self) -> Bool { @stage is :over }

pub fn Session.opening(self) -> List<Text> {
  guide.introduction(@setup) + [guide.command_summary()] + @situation()
}

pub fn Session.respond(edit self, line: Str) -> List<Text> {
  require not @is_over()

  // The other claims say nothing of a call that panics. Only the search for descriptions recurses,
  // once for each card of the length limit.
  claim never panics except ["deep recursion"]

  // Every line is read as it was typed. The claims below depend on what it's read as.
  claim typing.parse(line: line) called and typing.parse.calls.size == 1

  // It ends just on `quit`, or when the match is decided.
  claim @is_over() == (Session.leave called or @scorecard.is_decided())
  claim (Session.leave called) == (typing.parse returned :command(:quit))

  // A round ends with a ceremony for the one number that's left, and only that adds to the score.
  claim before narration.ceremony(winner, game, _) { game.contest.remaining == [winner] }
  claim @scorecard.rounds == old @scorecard.rounds
  claim if narration.ceremony called {
    @scorecard.finished.last() is some(outcome)
      and @scorecard.finished == old @scorecard.finished + [outcome]
      and old @stage is :playing(game)
      and outcome.backer == game.backer(outcome.winner)
      and outcome.human_favorites == game.human_favorites
      and outcome.field == game.field
  } else {
    @scorecard.finished == old @scorecard.finished
  }

  claim before Scorecard.record(_, outcome) { last Game.outcome returned some(outcome) }
  claim (old @stage is :playing(_) and @stage is not :playing(_))
    == (narration.ceremony called or (old @stage is :playing(_) and Session.leave called))

  // A backing, a description or a pass reaches the game whenever it's the time for one.
  claim (Game.start called) == (old @stage is :backing(_, _) and typing.parse returned :numbers(_))
  claim (Game.human_describes called)
    == (old @stage is :playing(_) and typing.parse returned :phrase(_))
  claim (Game.human_passes called)
    == (old @stage is :playing(_) and typing.parse returned :command(:pass))

  // The players take turns. The computer misses one only if the human has ended the game, and it
  // moves straight after the backing in just the even rounds.
  claim Game.human_describes.calls.size + Game.human_passes.calls.size <= 1
  claim Game.computer_plays.calls.size <= 1
  claim before Game.computer_plays(_) {
    Game.human_describes returned _ or Game.human_passes returned _ or Game.start returned _
  }

  spec is_even_round = (old @scorecard).finished.size % 2 == 1
  claim (Game.human_describes returned _
      or Game.human_passes returned _
      or (Game.start returned _ and is_even_round))
    == (Game.computer_plays called or narration.ceremony called)

  // All that the computer brings to a round comes from the finished ones and the new table.
  claim before Game.start(contest, _, _, hunches, _) {
    old @stage is :backing(dealt, _)
      and contest == dealt
      and identical(hunches, taste.hunches(old @scorecard.finished, contest.remaining))
  }

  // That's still all that it suspects when the human first moves, whichever numbers it backs.
  claim if old @stage is :backing(dealt, _) and @stage is :playing(game) {
    game.has_only_hunches(taste.hunches(old @scorecard.finished, dealt.remaining))
  }

  // Each of the computer's moves is as gentle as was asked for, even a round's opening one.
  claim before Game.computer_plays(game) { game.is_gentle() == old @setup.is_gentle }

  // The guess that's said aloud is the computer's own.
  claim before narration.accusation(number) { last Game.accusation returned some(number) }

  // A line that isn't a backing, a move or `quit` changes nothing.
  claim Game.start returned _
    or Game.computer_plays called
    or narration.ceremony called
    or @is_over()
    or identical(self, old self)

  entry = typing.parse(line) catch e { return @refuse(narration.bad_word(e)) }

  match entry {
    :blank => @situation()
    :command(:facts) => guide.facts(@contest().remaining) + @situation()
    :command(:cards) => guide.glossary() + @situation()
    :command(:help) => guide.help(@setup) + @situation()
    :command(:quit) => @leave()
    :numbers(typed) => match @stage {
      :backing(contest, rng) => @back(contest, rng, typed)
      else => @refuse("Describe a number with your cards. You can't just name it.")
    }
    :phrase(phrase) => if @stage is :playing(game) {
      @describe(game, phrase)
    } else {
      @refuse_early_move()
    }
    :command(:pass) => if @stage is :playing(game) { @pass(game) } else { @refuse_early_move() }
  }
}

pub fn Session.leave(edit self) -> List<Text> {
  // The unfinished round counts for nobody.
  claim @is_over() and identical(@scorecard, old @scorecard)

  @stage = :over
  ["You slip out. Nobody notices."] + narration.closing(@scorecard, @setup)
}

// Starts the round's game, in which the computer may move first.
fn Session.back(edit self, contest: Contest, rng: Rng, typed: [Numeral]) -> List<Text> {
  proved require contest.remaining.size == field_size and is_sound(contest, @scorecard)

  claim never panics except ["deep recursion"]

  choices = typed.map(numeral => numeral.nearest_int())
  hunches = taste.hunches(@scorecard.finished, contest.remaining)
  var game = Game.start(contest, choices, rng, hunches, @setup.is_gentle) catch e {
    return @refuse(narration.bad_backing(e, typed))
  }

  var lines: List<Text> = ["Yours are starred. The computer secretly backs as many of the others."]
  if @scorecard.first_mover() is :computer { lines.append(computer_turn(edit game, @setup.seed)) }
  @stage = :playing(game)
  lines + @situation()
}

fn Session.describe(edit self, take game: Game, phrase: [Card]) -> List<Text> {
  proved require game.contest.winner() is none and is_sound_game(game, @scorecard, @setup)

  claim never panics except ["deep recursion"]

  before = game.contest.remaining
  turn = game.human_describes(phrase) catch e { return @refuse(narration.foul(e)) }
  narration.turn(:human, turn, before, game, @setup.seed) + @carry_on(game)
}

fn Session.pass(edit self, take game: Game) -> List<Text> {
  proved require game.contest.winner() is none and is_sound_game(game, @scorecard, @setup)

  claim never panics except ["deep recursion"]

  turn = game.human_passes()
  narration.turn(:human, turn, game.contest.remaining, game, @setup.seed) + @carry_on(game)
}

// What follows the human's turn: the computer's, unless the game is over, and then the table again
// or the end of the round.
fn Session.carry_on(edit self, take game: Game) -> List<Text> {
  proved require is_sound_game(game, @scorecard, @setup)

  claim never panics except ["deep recursion"]

  var lines = List<Text>()
  if game.contest.winner() is none { lines.append(computer_turn(edit game, @setup.seed)) }
  if game.outcome() is some(outcome) { return lines + @finish_round(game, outcome) }
  @stage = :playing(game)
  lines + @situation()
}

// Holds the ceremony and scores the round, and then deals the next or ends the match.
fn Session.finish_round(edit self, game: Game, outcome: Outcome) -> List<Text> {
  proved require game.contest.remaining == [outcome.winner] and is_sound(game.contest, @scorecard)

  ceremony = [""] + narration.ceremony(outcome.winner, game, @scorecard)
  @scorecard.record(outcome)
  @stage = if @scorecard.is_decided() { :over } else { next_round(@setup.seed, @scorecard) }
  ceremony + if @is_over() { narration.closing(@scorecard, @setup) } else { @situation() }
}

fn computer_turn(edit game: Game, seed: u32) -> List<Text> {
  proved require game.contest.winner() is none

  var lines: List<Text> = [""]
  if game.accusation() is some(number) { lines.push(narration.accusation(number)) }
  before = game.contest.remaining
  turn = game.computer_plays()
  lines + narration.turn(:computer, turn, before, game, seed)
}

// Turns a line down, and asks again.
fn Session.refuse(self, reason: Str) -> List<Text> { [reason, @prompt()] }

fn Session.refuse_early_move(self) -> List<Text> { @refuse("The contest hasn't begun yet.") }

fn Session.situation(self) -> List<Text> {
  board = narration.board(@contest(), @human_favorites())
  [""] + narration.heading(@scorecard) + board + [@prompt()]
}

fn Session.contest(self) -> read Contest {
  match @stage {
    :backing(contest, _) => contest
    :playing(game) => game.contest
    :over => panic("nothing is shown after the end")
  }
}

fn Session.human_favorites(self) -> [Number] {
  if @stage is :playing(game) { game.human_favorites } else { [] }
}

fn Session.prompt(self) -> Text {
  if @stage is :playing(game) { narration.turn_prompt(game) } else { narration.backing_prompt() }
}
