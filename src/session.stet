// One sitting at the terminal: it takes each line that's typed, and returns the lines to print.
import random { Rng }
import ./cards { Card, Number }
import ./contest { Contest, field_size, is_full }
import ./game { Game, Outcome }
import ./guide
import ./narration
import ./numeral { Numeral }
import ./scorecard { Scorecard }
import ./setup { Setup }
import ./taste
import ./typing

// These spell out the claims of `Session.respond` by topic, and each has that topic's tests.
part session/turns, session/refusals, session/matches, session/secrecy, session/gentleness

type Stage = backing(Contest, Rng) | playing(Game) | over

pub type Session { setup: Setup, scorecard: Scorecard, stage: Stage }
  // Whenever it waits for a line, there's still a contest to play.
  claim match @stage {
    :backing(contest, _) => contest.remaining.size == field_size and is_sound(contest, @scorecard)
    :playing(game) => game.contest.remaining.size >= 2 and is_sound_game(game, @scorecard, @setup)
    :over => true
  }

  // What was chosen holds for the whole sitting.
  claim @scorecard.rounds == @setup.rounds
  claim every method { @setup == old @setup }

// Both hands are full, the match isn't decided yet, and no past winner is a contestant.
spec fn is_sound(contest: Contest, scorecard: Scorecard) -> Bool {
  is_full(contest.human_hand)
    and is_full(contest.computer_hand)
    and not scorecard.is_decided()
    and every outcome in scorecard.finished { not contest.remaining.has(outcome.winner) }
}

spec fn is_sound_game(game: Game, scorecard: Scorecard, setup: Setup) -> Bool {
  is_sound(game.contest, scorecard) and is_as_gentle_as_asked(game, setup)
}

pub fn Session.new(setup: Setup) -> Session {
  claim result.setup == setup and result.scorecard.finished.is_empty()
  claim result.stage is :backing(_, _)

  scorecard = Scorecard(setup.rounds)
  Session { setup, scorecard, stage: next_round(setup.seed, scorecard) }
}

// Each round has a generator of its own, and the first has the one that a single game does.
fn next_round(seed: u32, scorecard: Scorecard) -> Stage {
  proved require not scorecard.is_decided()

  claim result is :backing(contest, _)
    and contest.remaining.size == field_size
    and is_sound(contest, scorecard)

  round = scorecard.round()
  var rng = if round == 1 { random.new(seed) } else { random.stream(seed, round) }
  contest = Contest.deal(edit rng, scorecard.past_winners())
  :backing(contest, rng)
}

pub fn Session.is_over(self) -> Bool { @stage is :over }

pub fn Session.opening(self) -> List<Text> {
  guide.introduction(@setup) + [guide.command_summary()] + @situation()
}

pub fn Session.respond(edit self, line: Str) -> List<Text> {
  require not @is_over()

  // The other claims say nothing of a call that panics. Only the search for descriptions recurses,
  // once for each card of the length limit.
  claim never panics except ["deep recursion"]

  // Moves and turns.
  claim is_read_as_typed(line)
  claim moves_reach_the_game(old self)
  claim each_plays_once_at_most()
  claim computer_gets_its_turn(old self)
  claim before Game.computer_plays(_) { has_human_moved() or Game.start returned _ }
  claim before Game.computer_plays(game) { is_as_gentle_as_asked(game, old @setup) }
  claim other_lines_change_nothing(old self, self)

  // Endings and the score.
  claim ends_when_quit_or_decided(self)
  claim round_ends_with_ceremony(old self, self)
  claim scores_finished_round(old self, self)
  claim before narration.ceremony(winner, game, _) { game.contest.remaining == [winner] }
  claim before Scorecard.record(_, outcome) { last Game.outcome returned some(outcome) }

  // What the computer knows, and the guess that it says aloud.
  claim before Game.start(contest, _, _, hunches) {
    brings_only_hunches(old self, contest, hunches)
  }

  claim suspects_only_hunches(old self, self)
  claim before narration.accusation(number) { last Game.accusation returned some(number) }

  entry = typing.parse(line) catch e { return @refuse(narration.bad_word(e)) }

  match entry {
    :blank => @situation()
    :command(:facts) => guide.facts(@contest().remaining) + @situation()
    :command(:cards) => guide.glossary() + @situation()
    :command(:help) => guide.help(@setup) + @situation()
    :command(:quit) => @leave()
    :numbers(typed) => match @stage {
      :backing(contest, rng) => {
        game = @back(contest, rng, typed) catch e {
          return @refuse(narration.bad_backing(e, typed))
        }

        @begin(game)
      }
      else => @refuse("Describe a number with your cards. You can't just name it.")
    }
    :phrase(phrase) => if @stage is :playing(game) {
      @describe(game, phrase)
    } else {
      @refuse_early_move()
    }
    :command(:pass) => if @stage is :playing(game) { @pass(game) } else { @refuse_early_move() }
  }
}

pub fn Session.leave(edit self) -> List<Text> {
  // The unfinished round counts for nobody.
  claim @is_over() and identical(@scorecard, old @scorecard)

  @stage = :over
  ["You slip out. Nobody notices."] + narration.closing(@scorecard, @setup)
}

// Returns the round's game, or fails with a BadBacking.
fn Session.back(self, contest: Contest, rng: Rng, typed: [Numeral]) -> Game {
  claim never panics except ["deep recursion"]
  claim if succeeds {
    result.contest == contest and is_as_gentle_as_asked(result, @setup)
  }

  claim if fails :not_a_contestant(at) { at < typed.size }

  choices = typed.map(numeral => numeral.nearest_int())
  hunches = taste.hunches(@scorecard.finished, contest.remaining)
  Game.start(contest, choices, rng, hunches, @setup.is_gentle)
}

// Opens the game, in which the computer may move first.
fn Session.begin(edit self, take game: Game) -> List<Text> {
  proved require game.contest.remaining.size == field_size
  proved require is_sound_game(game, @scorecard, @setup)

  claim never panics except ["deep recursion"]

  var lines: List<Text> = ["Yours are starred. The computer secretly backs as many of the others."]
  if @scorecard.first_mover() is :computer { lines.append(computer_turn(edit game, @setup.seed)) }
  @stage = :playing(game)
  lines + @situation()
}

// This and `pass` play the human's turn on a copy of the stage's game, which `carry_on` puts back.
fn Session.describe(edit self, take game: Game, phrase: [Card]) -> List<Text> {
  proved require game.contest.winner() is none and is_sound_game(game, @scorecard, @setup)

  claim never panics except ["deep recursion"]

  before = game.contest.remaining
  turn = game.human_describes(phrase) catch e { return @refuse(narration.foul(e)) }
  narration.turn(:human, turn, before, game, @setup.seed) + @carry_on(game)
}

fn Session.pass(edit self, take game: Game) -> List<Text> {
  proved require game.contest.winner() is none and is_sound_game(game, @scorecard, @setup)

  claim never panics except ["deep recursion"]

  turn = game.human_passes()
  narration.turn(:human, turn, game.contest.remaining, game, @setup.seed) + @carry_on(game)
}

// What follows the human's turn: the computer's, unless the game is over, and then the table again
// or the end of the round.
fn Session.carry_on(edit self, take game: Game) -> List<Text> {
  proved require is_sound_game(game, @scorecard, @setup)

  claim never panics except ["deep recursion"]

  var lines = List<Text>()
  if game.contest.winner() is none { lines.append(computer_turn(edit game, @setup.seed)) }
  if game.outcome() is some(outcome) { return lines + @finish_round(game, outcome) }
  @stage = :playing(game)
  lines + @situation()
}

// Holds the ceremony and scores the round, and then deals the next or ends the match.
fn Session.finish_round(edit self, game: Game, outcome: Outcome) -> List<Text> {
  proved require game.contest.remaining == [outcome.winner] and is_sound(game.contest, @scorecard)

  ceremony = [""] + narration.ceremony(outcome.winner, game, @scorecard)
  @scorecard.record(outcome)
  @stage = if @scorecard.is_decided() { :over } else { next_round(@setup.seed, @scorecard) }
  ceremony + if @is_over() { narration.closing(@scorecard, @setup) } else { @situation() }
}

fn computer_turn(edit game: Game, seed: u32) -> List<Text> {
  proved require game.contest.winner() is none

  var lines: List<Text> = [""]
  if game.accusation() is some(number) { lines.push(narration.accusation(number)) }
  before = game.contest.remaining
  turn = game.computer_plays()
  lines + narration.turn(:computer, turn, before, game, seed)
}

// Turns a line down, and asks again.
fn Session.refuse(self, reason: Str) -> List<Text> { [reason, @prompt()] }

fn Session.refuse_early_move(self) -> List<Text> { @refuse("The contest hasn't begun yet.") }

fn Session.situation(self) -> List<Text> {
  board = narration.board(@contest(), @human_favorites())
  [""] + narration.heading(@scorecard) + board + [@prompt()]
}

fn Session.contest(self) -> read Contest {
  match @stage {
    :backing(contest, _) => contest
    :playing(game) => game.contest
    :over => panic("nothing is shown after the end")
  }
}

fn Session.human_favorites(self) -> [Number] {
  if @stage is :playing(game) { game.human_favorites } else { [] }
}

fn Session.prompt(self) -> Text {
  if @stage is :playing(game) { narration.turn_prompt(game) } else { narration.backing_prompt() }
}
