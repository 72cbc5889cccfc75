// Puts the game into words. Each function returns whole lines.
import printf
import ./cards { Card, Number, deck }
import ./contest { Contest, Player, Verdict }
import ./description { Foul, fitting, length_limit }
import ./game { BadBacking, Game, Turn, favorite_count }
import ./numeral { Numeral }
import ./scorecard { Scorecard }
import ./setup { Setup }
import ./typing { BadWord }

const remarks: List<Text> = [
  "The judges gasp.",
  "One judge has to be woken, which is a very bad sign.",
  "It had always seemed so quiet.",
  "Its family insists that it never showed any promise.",
  "It leaves with a coat over its digits.",
  "Someone in the audience is heard to say \"huh\".",
  "Its appeal is rejected as fascinating.",
  "It hands back its beige sash.",
  "A mathematician is already waiting outside.",
  "The others edge away from it.",
  "Years of careful mediocrity, wasted.",
  "It is offered a book deal.",
]

// The judges work through their remarks, one for each departure, so that none comes twice in a
// game. The seed says where they start, so that games differ without using up a random draw.
fn remark(seed: u32, contestant_count: Size) -> Text {
  remarks[(seed + contestant_count) % remarks.size]
}

pub fn spaced(numbers: [Number]) -> Text { numbers.map(number => "{number}").join(" ") }

pub fn wording(phrase: [Card]) -> Text { phrase.map(card => card.label()).join(" ") }

fn hand_text(hand: [Card]) -> Text {
  deck.filter(card => hand.has(card)).map(card => card.label()).join(", ")
}

fn score(scorecard: Scorecard) -> Text {
  "You have won {scorecard.wins(:human)}, and the computer {scorecard.wins(:computer)}."
}

// What goes above the table.
pub fn heading(scorecard: Scorecard) -> List<Text> {
  if scorecard.is_single_game() { return [] }
  ["Round {scorecard.round()} of {scorecard.rounds}. {score(scorecard)}"]
}

// What's on the table, with a star on each of the given favorites.
pub fn board(contest: Contest, favorites: [Number]) -> List<Text> {
  field =
    contest.remaining.map(number => if favorites.has(number) { "{number}*" } else { "{number}" })
  [
    "Contestants: {field.join("  ")}",
    "Your cards:  {hand_text(contest.human_hand)}",
    "Computer's:  {hand_text(contest.computer_hand)}",
  ]
}

pub fn backing_prompt() -> Text {
  "Secretly back {favorite_count} contestants that look dull. Type them on one line."
}

pub fn turn_prompt(game: Game) -> Text {
  claim if game.favorites_left(:computer) <= favorite_count {
    result.starts_with("The computer has {game.favorites_left(:computer)} favorite")
  }

  count_in_words = game.favorites_left(:computer).with_noun("favorite", "favorites")
  "The computer has {count_in_words} left. Play 1 to {length_limit} cards, or pass."
}

pub fn bad_word(reason: BadWord) -> Text {
  match reason {
    :unknown(word) => "I don't know the word \"{printf.replace_control_chars(word)}\"."
    :misplaced(word) => "I can't make sense of \"{word}\" there."
  }
}

pub fn bad_backing(reason: BadBacking, typed: [Numeral]) -> Text {
  match reason {
    :wrong_count => "You need exactly {favorite_count} numbers."
    :not_a_contestant(at) => "{typed[at]} isn't a contestant."
    :repeated(number) => "You can back {number} only once."
  }
}

pub fn foul(reason: Foul) -> Text {
  match reason {
    :empty => "A description needs at least one card."
    :too_long => "A description has at most {length_limit} cards."
    :not_held(card) => "You don't hold \"{card.label()}\"."
    :repeated(card) => "You hold only one \"{card.label()}\"."
    :nothing_to_negate => "\"not\" needs a quality after it, as in \"not prime\"."
    :nothing_to_measure(measure) =>
      "\"{measure.label}\" needs a quality before it, as in \"odd {measure.label}\"."
  }
}

pub fn accusation(number: Number) -> Text {
  "The computer narrows its eyes. \"I think you're fond of {number}.\""
}

// Reports a turn that was taken among the contestants `before`, and left the game as it is now.
// The seed only picks the judges' remark.
pub fn turn(player: Player, taken: Turn, before: [Number], game: Game, seed: u32) -> List<Text> {
  :described(phrase, verdict) = taken else return [pass(player)]
  speaker = if player is :human { "You say" } else { "The computer says" }
  var lines: List<Text> = ["{speaker}: \"{wording(phrase)}\"."]
  lines.append(working(phrase, before))
  match verdict {
    :failed(fits) => lines.push(failure(fits))
    :disqualified(number) => {
      lines.push("{number} is unique, and is disqualified. {backer_news(game.backer(number))}")
      lines.push(remark(seed, before.size))
    }
  }

  lines
}

fn pass(player: Player) -> Text {
  match player {
    :human => "You pass, and draw a new hand."
    :computer => "The computer has no description that works. It passes, and draws a new hand."
  }
}

// Shows how each card narrows the field, unless there's just one step.
fn working(phrase: [Card], contestants: [Number]) -> List<Text> {
  var lines = List<Text>()
  for at, card in reverse phrase {
    if card is :measure(_) or phrase.get(at - 1) is some(:negation) { continue }
    fits = fitting(phrase[at..], contestants)
    lines.push("  {wording(phrase[at..])}: {if fits.is_empty() { "none" } else { spaced(fits) }}")
  }

  if lines.size > 1 { lines } else { [] }
}

fn failure(fits: [Number]) -> Text {
  if fits.is_empty() { return "That fits no contestant, so nobody leaves." }
  "That fits {fits.size} contestants, so nobody leaves: {spaced(fits)}."
}

fn backer_news(backer: Player?) -> Text {
  match backer {
    some(:human) => "Ouch! It was one of yours."
    some(:computer) => "It was one of the computer's!"
    none => "Nobody had backed it."
  }
}

pub fn ceremony(winner: Number, game: Game, scorecard: Scorecard) -> List<Text> {
  who_won = match game.backer(winner) {
    some(:human) => "You backed {winner}. You win!"
    some(:computer) => "The computer backed {winner}. The computer wins."
    none => "Nobody backed {winner}, so it's a draw. How fittingly dull."
  }

  prize = if scorecard.is_single_game() { "" } else { " round {scorecard.round()}" }
  computer_favorites =
    game.revealed_favorites() else panic("the ceremony comes after the last turn")
  [
    "Only {winner} remains. {winner} wins the Dullest Number Prize!",
    "That makes it the only number ever to win{prize}, which is remarkable.",
    "{winner} is disqualified.",
    "",
    "You had {spaced(game.human_favorites)}, and the computer had {spaced(computer_favorites)}.",
    who_won,
  ]
}

// The last lines, whether the play was finished or abandoned.
pub fn closing(scorecard: Scorecard, setup: Setup) -> List<Text> {
  gentle = if setup.is_gentle { " --gentle" } else { "" }
  if scorecard.is_single_game() {
    return ["To play this deal again, use --seed {setup.seed}{gentle}."]
  }

  [
    match_result(scorecard),
    "To play this match again, use --seed {setup.seed} --rounds {scorecard.rounds}{gentle}.",
  ]
}

fn match_result(scorecard: Scorecard) -> Text {
  if not scorecard.is_decided() { return "The match is abandoned. {score(scorecard)}" }
  (human, computer) = (scorecard.wins(:human), scorecard.wins(:computer))
  match scorecard.leader() {
    some(:human) => "You win the match, {human} to {computer}."
    some(:computer) => "The computer wins the match, {computer} to {human}."
    none => "The match is drawn, {human} to {computer}."
  }
}
