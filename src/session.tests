import ./cards { deck }
import ./narration { spaced, wording }
import ./scorecard { Rounds }
import ./search { attacks }

// Every test begins with one of these, and reaches the position that it needs by `after`.
fn sitting(seed: u32, rounds: Rounds = 1, is_gentle: Bool = false) -> Session {
  Session(Setup { seed, rounds, is_gentle })
}

// The session as it is once this line has been typed.
fn Session.after(self, line: Str, times: Size = 1) -> Session {
  var session = copy self
  for _ in 0..times { _ = session.respond(line) }
  session
}

// Seed 1 deals 10 12 22 24 27 30 32 36 37 45 48 49, and gives the human threefold, square, middle,
// loneliest, last digit and not.
fn first_turn() -> Session { sitting(1).after("22 30 45") }

fn Session.is_playing(self) -> Bool { @stage is :playing(_) }

fn Session.game(self) -> Game {
  :playing(game) = @stage else panic("no game is being played")
  game
}

fn Session.computer_favorites(self) -> List<Number> {
  @contest().remaining.filter(number => @game().backer(number) == :computer)
}

// The line that backs the first three contestants.
fn Session.first_three(self) -> Text { spaced(@contest().remaining[..3]) }

// A line that backs any three contestants.
fn Session.any_three(self, edit dice: Rng) -> Text { spaced(dice.sample(@contest().remaining, 3)) }

// A pass, a single card that may well fail, or a description that works.
fn Session.any_move(self, edit dice: Rng) -> Text {
  contest = @contest()
  if dice.chance(0.2) { return "pass" }
  if dice.chance(0.2) { return contest.human_hand[0].label() }
  attack = dice.choice(attacks(contest.human_hand, contest.remaining)) else return "pass"
  wording(attack.phrase)
}

// Backs the first three contestants and plays any moves. Returns all that's printed.
fn Session.play_round(edit self, edit dice: Rng) -> List<Text> {
  var lines = @respond(@first_three())
  while @is_playing() { lines.append(@respond(@any_move(edit dice))) }
  lines
}

// Expects the line to get this reason, and to leave the game as it was.
fn expect_refusal(take session: Session, line: Str, reason: Str) {
  before = session
  expect session.respond(line) == [reason, before.prompt()]
  expect session.situation() == before.situation()
}

// A reply has a paragraph on the human's move or backing, and then one on the computer's turn.
fn human_report(reply: [Text]) -> List<Text> { paragraphs(reply)[0] }
fn computer_report(reply: [Text]) -> List<Text> { paragraphs(reply)[1] }

fn paragraphs(lines: [Text]) -> List<List<Text>> {
  lines.split_where(line => line.is_empty()).map(paragraph => copy paragraph)
}

test "a failed description lists what it fits, and costs the turn" {
  var session = first_turn()
  reply = session.respond("square")
  expect human_report(reply)
    == ["You say: \"square\".", "That fits 2 contestants, so nobody leaves: 36 49."]
  expect computer_report(reply).first() == "The computer says: \"prime\"."
}

test "a description may fit nothing" {
  var session = first_turn()
  expect human_report(session.respond("square middle")) == [
    "You say: \"square middle\".",
    "  middle: 30 32",
    "  square middle: none",
    "That fits no contestant, so nobody leaves.",
  ]
}

test "a hyphen inside a card's name is ignored" {
  var session = first_turn()
  expect human_report(session.respond("not three-fold square")) == [
    "You say: \"not threefold square\".",
    "  square: 36 49",
    "  not threefold square: 49",
    "49 is unique, and is disqualified. Nobody had backed it.",
    "One judge has to be woken, which is a very bad sign.",
  ]
}

test "a bad backing is asked for again" {
  expect_refusal(sitting(1), "22 30", "You need exactly 3 numbers.")
  expect_refusal(sitting(1), "22 30 -45", "-45 isn't a contestant.")
  expect_refusal(sitting(1), "22 30 22", "You can back 22 only once.")
  expect_refusal(sitting(1), each("pass", "square"), "The contest hasn't begun yet.")
}

test "a backing is refused for its count first, and then for its first bad number" {
  expect_refusal(sitting(1), "22 22", "You need exactly 3 numbers.")
  expect_refusal(sitting(1), "22 22 99", "You can back 22 only once.")
  expect_refusal(sitting(1), "99 22 22", "99 isn't a contestant.")
}

test "a backing's punctuation, filler words, plus signs and leading zeros are ignored" {
  var session = sitting(1), plain = sitting(1)
  line = each(
    "[22] [30] [45]",
    "[22, 30, 45]",
    "22-30-45",
    "22 - 30 - 45",
    "The number 22, 30, 45",
    "+22 030 45",
  )
  expect session.respond(line) == plain.respond("22 30 45")
  expect session.respond("pass") == plain.respond("pass")
}

test "a line of numbers is refused for its numbers, and not for its punctuation" {
  expect_refusal(sitting(1), "[22] [30]", "You need exactly 3 numbers.")
  expect_refusal(
    sitting(1),
    each("22 -30 45", "[22]-30-45", "22--30 45"),
    "-30 isn't a contestant.",
  )
  expect_refusal(
    first_turn(),
    each("[22]", "the number 22"),
    "Describe a number with your cards. You can't just name it.",
  )
}

test "a long number is refused as a number" {
  long = "99999999999999999999999"
  expect_refusal(sitting(1), "22 30 {long}", "{long} isn't a contestant.")
  expect_refusal(sitting(1), "22 {long}", "You need exactly 3 numbers.")
  expect_refusal(sitting(1), "22 22 {long}", "You can back 22 only once.")
  expect_refusal(sitting(1), "22 {long}8 {long}7", "{long}8 isn't a contestant.")
  expect_refusal(first_turn(), long, "Describe a number with your cards. You can't just name it.")
}

type Digit = Int where 0 <= it <= 9

test "a number of any length gets the reply that 777 does" (
  digits: List<Digit>,
  others: List<u8>,
  place: u8,
) {
  // Some of these are contestants, so the line may be a good backing but for the one number.
  vocabulary: List<Text> = ["22", "30", "22", "99", "square", "oops"]
  words = others.first_items(3).map(pick => vocabulary[pick % vocabulary.size])
  at = place % (words.size + 1)
  (before, after) = (words[..at].join(" "), words[at..].join(" "))
  tail = digits.map(digit => "{digit}").join("")
  for start in [sitting(1), first_turn()] {
    for prefix in ["", "-", "+", "00", "-00"] {
      for head in ["777", "9223372036854775807", "9223372036854775808", "1{"0".repeat(99)}"] {
        var session = copy start, model = copy start
        expect session.respond("{before} {prefix}{head}{tail} {after}")
          == model.respond("{before} {prefix}777 {after}")
            .map(line => line.replace("777", "{head}{tail}"))
      }
    }
  }
}

test "a line that mixes numbers with cards is refused" {
  expect_refusal(
    each(sitting(1), first_turn()),
    each("[22] [30] [square]", "square -22", "the number 22-square"),
    "I can't make sense of \"22\" there.",
  )
}

test "the first word that isn't part of a card is blamed, even if it's a good number" {
  expect_refusal(
    sitting(1),
    each("22 30 three", "22 30 sum"),
    "I can't make sense of \"22\" there.",
  )
}

test "a line that can't be played doesn't cost the turn" {
  expect_refusal(first_turn(), "prime", "You don't hold \"prime\".")
  expect_refusal(first_turn(), "square square", "You hold only one \"square\".")
  expect_refusal(first_turn(), "not square middle threefold", "A description has at most 3 cards.")
  expect_refusal(first_turn(), "the number", "A description needs at least one card.")
  expect_refusal(
    first_turn(),
    "square not",
    "\"not\" needs a quality after it, as in \"not prime\".",
  )
  expect_refusal(
    first_turn(),
    "last digit",
    "\"last digit\" needs a quality before it, as in \"odd last digit\".",
  )
  expect_refusal(first_turn(), "square last", "I can't make sense of \"last\" there.")
  expect_refusal(first_turn(), "37", "Describe a number with your cards. You can't just name it.")
  expect_refusal(first_turn(), "x\u{1b}y", "I don't know the word \"x\u{fffd}y\".")
}

test "a description is refused for its length, then its first bad card, and last its grammar" {
  expect_refusal(first_turn(), "prime odd even largest", "A description has at most 3 cards.")
  expect_refusal(first_turn(), "square square prime", "You hold only one \"square\".")
  expect_refusal(
    first_turn(),
    each("prime square square", "last digit prime"),
    "You don't hold \"prime\".",
  )
}

test "a command may have punctuation, but no filler word" {
  expect_refusal(first_turn(), "the pass", "I can't make sense of \"pass\" there.")
  var session = first_turn()
  expect human_report(session.respond("[PASS],")) == ["You pass, and draw a new hand."]
}

test "a typo is blamed on the word that has it" {
  expect_refusal(sitting(1), "22 30 4o", "I don't know the word \"4o\".")
  expect_refusal(sitting(1), "22, 30 and 45", "I don't know the word \"and\".")
  expect_refusal(first_turn(), "square last digt", "I don't know the word \"digt\".")
  expect_refusal(first_turn(), "help me", "I don't know the word \"me\".")
}

test "a typo in half of `three-fold` is blamed on that half" {
  expect_refusal(first_turn(), "three-flod", "I don't know the word \"flod\".")
  expect_refusal(first_turn(), "thre-fold", "I don't know the word \"thre\".")
  expect_refusal(first_turn(), "fold", "I can't make sense of \"fold\" there.")
}

test "a name may be split anywhere, but a typo after another split is blamed on the first piece" {
  expect_refusal(first_turn(), "tri-angular", "You don't hold \"triangular\".")
  expect_refusal(first_turn(), "tri-angulr", "I don't know the word \"tri\".")
}

test "a line of nothing but punctuation shows the table again, as a blank one does" {
  var session = first_turn()
  expect session.respond(each("-", "")) == first_turn().situation()
}

test "the facts are about just the contestants that remain" {
  var session = first_turn().after("not threefold square")
  expect paragraphs(session.respond("facts")).first() == [
    "              10  22  24  27  30  32  36  37  45  48",
    "  even        10  22  24   .  30  32  36   .   .  48",
    "  odd          .   .   .  27   .   .   .  37  45   .",
    "  threefold    .   .  24  27  30   .  36   .  45  48",
    "  prime        .   .   .   .   .   .   .  37   .   .",
    "  square       .   .   .   .   .   .  36   .   .   .",
    "  triangular  10   .   .   .   .   .  36   .  45   .",
    "  largest      .   .   .   .   .   .   .   .   .  48",
    "  smallest    10   .   .   .   .   .   .   .   .   .",
    "  middle       .   .   .   .  30  32   .   .   .   .",
    "  loneliest   10   .   .   .   .   .   .   .   .   .",
    "  digit sum    1   4   6   9   3   5   9  10   9  12",
  ]
}

test "each departure in a game gets a different remark" {
  var session = first_turn(), remarks = List<Text>()
  for _ in 0..12 {
    reply = session.respond("pass")
    for at, line in reply {
      if line.contains("is unique") { remarks.push(reply[at + 1]) }
    }
  }

  expect remarks.size == 11 and Set.of(remarks).size == 11
  expect remarks.first_items(2)
    == ["One judge has to be woken, which is a very bad sign.", "The judges gasp."]
  expect remarks.last() == "Its family insists that it never showed any promise."
}

test "looking something up is free, before and during the contest" {
  var session = each(sitting(1), first_turn())
  situation = session.situation()
  (line, expected) = each(
    ("", "Contestants:"),
    ("help", "give up your turn"),
    ("cards", "47 counts as 7"),
    ("facts", "triangular"),
  )
  reply = session.respond(line)
  expect reply.any(each_line => each_line.contains(expected))
  expect reply.last_items(situation.size) == situation
}

test "every line fits in 80 columns" (seed: u32, is_gentle: Bool) {
  // The largest seed and the most rounds make the longest last line.
  var session = each(sitting(seed), sitting(u32.max_value(), rounds: 9, is_gentle: is_gentle))
  var lines = session.opening(), dice = random.stream(seed, 0)
  for line in ["help", "cards", "facts"] { lines.append(session.respond(line)) }
  while not session.is_over() { lines.append(session.play_round(edit dice)) }
  expect lines.filter(line => line.size > 80) == []
}

// Two backings for one deal, in which one of the human's favorites differs, and none of the
// computer's does.
fn twins(start: Session, edit dice: Rng) -> (List<Number>, List<Number>) {
  field = start.contest().remaining
  common = dice.sample(field, 2)
  loop {
    pair = dice.sample(field.filter(number => not common.has(number)), 2)
    (one, other) = (common + [pair[0]], common + [pair[1]])
    if start.after(spaced(one)).computer_favorites()
        == start.after(spaced(other)).computer_favorites() {
      return (one, other)
    }
  }
}

fn without_stars(lines: [Text]) -> List<Text> { lines.map(line => line.replace("*", "")) }

// Plays a round with twin backings, and compares all that's printed until either secret leaves.
fn expect_secrecy(start: Session, edit dice: Rng) {
  (favorites, other_favorites) = twins(start, edit dice)
  secrets = [favorites[2], other_favorites[2]]
  var one = copy start, other = copy start
  var reply = one.respond(spaced(favorites)), other_reply = other.respond(spaced(other_favorites))
  loop {
    revealed_at =
      reply.find_where(text => secrets.any(number => text.starts_with("{number} is unique")))
    if revealed_at is some(at) {
      expect without_stars(reply[..at]) == without_stars(other_reply[..at])
      return
    }

    expect without_stars(reply) == without_stars(other_reply)
    line = one.any_move(edit dice)
    reply = one.respond(line)
    other_reply = other.respond(line)
  }
}

test "until a favorite leaves, backing it changes nothing that's printed but its star" (seed: u32) {
  var dice = random.stream(seed, 1)
  expect_secrecy(sitting(seed, is_gentle: each(false, true)), edit dice)
}

// A match of 3 with seed 1, whose first round the computer has just won with 24.
fn second_round() -> Session {
  sitting(1, rounds: 3).after("22 30 45").after("pass", times: 12)
}

test "the next round has a new table, without the last winner, and waits for a backing" {
  session = second_round()
  [_, heading, contestants, ..] = session.situation() else panic("there is no table")
  expect heading == "Round 2 of 3. You have won 0, and the computer 1."
  expect contestants.words().count() == 1 + 12
  expect not contestants.contains("*") and not contestants.contains("24")
  expect_refusal(session, "pass", "The contest hasn't begun yet.")
}

fn computer_turns(lines: [Text]) -> Size {
  lines.count(line => line.starts_with("The computer says") or line.contains("It passes"))
}

test "in round 2, the computer takes one turn straight after the backing" {
  var session = second_round()
  expect computer_turns(session.respond("1 2")) == 0
  reply = session.respond(session.first_three())
  expect computer_turns(reply) == 1
  expect reply.last() == narration.turn_prompt(session.game())
}

test "the computer moves first in just the even rounds" (seed: u32) {
  var session = sitting(seed, rounds: 7)
  for round in 1..=4 {
    expect computer_turns(session.respond(session.first_three()))
      == if round is 2 | 4 { 1 } else { 0 }
    while session.is_playing() { _ = session.respond("pass") }
  }
}

test "round 1 is the single game, move for move" (seed: u32) {
  var single = sitting(seed), session = sitting(seed, rounds: 9), dice = random.stream(seed, 0)
  var line = single.any_three(edit dice)
  loop {
    expected = single.respond(line)
    reply = session.respond(line).filter(text => not text.starts_with("Round 1 of 9. "))
    if single.is_over() {
      ending = expected[..expected.size - 1]
      expect reply[..ending.size].map(text => text.replace("win round 1,", "win,")) == ending
      return
    }

    expect reply == expected
    line = single.any_move(edit dice)
  }
}

test "what's backed in a later round is as secret as in the first" {
  for seed in 0..20 {
    var session = sitting(u32(seed), rounds: 5), dice = random.stream(seed, 0)
    for _ in 0..2 {
      _ = session.play_round(edit dice)
      expect_secrecy(session, edit dice)
    }
  }
}

test "in round 2, the computer's guess may name a favorite of its own" {
  var session = sitting(2, rounds: 2).after("6 10 11").after("pass", times: 11).after("1 3 4")
  expect session.computer_favorites().has(45)
  expect computer_report(session.respond("pass")).first()
    == "The computer narrows its eyes. \"I think you're fond of 45.\""
}

fn guess_in(reply: [Text]) -> Text? { reply.first_where(line => line.contains("you're fond of")) }

// Plays a round after two random backings, and expects the same guesses for as long as the human
// has the same choices. Returns how many it compared, which is none if the computer backs the same.
fn expect_same_guesses(start: Session, edit dice: Rng) -> Size {
  var one = start.after(start.any_three(edit dice))
  var other = start.after(start.any_three(edit dice))
  if one.computer_favorites() == other.computer_favorites() { return 0 }

  var compared: Size = 0
  while one.is_playing()
      and other.is_playing()
      and one.contest().remaining == other.contest().remaining
      and one.contest().human_hand == other.contest().human_hand {
    line = one.any_move(edit dice)
    guesses = (guess_in(one.respond(line)), guess_in(other.respond(line)))
    if guesses is (some(guess), some(other_guess)) {
      expect guess == other_guess
      compared += 1
    }
  }

  compared
}

test "in any round, the computer's guesses are the same whichever numbers it backs" {
  is_gentle = each(false, true)
  var compared = [0, 0, 0]
  for seed in 0..30 {
    var session = sitting(u32(seed), rounds: 5, is_gentle), dice = random.stream(seed, 0)
    for edit count in compared {
      for _ in 0..3 { count += expect_same_guesses(session, edit dice) }
      _ = session.play_round(edit dice)
    }
  }

  expect compared.all(count => count >= 30)
}

test "what was spared in one round makes no difference to the next" {
  // These first rounds have the same favorites, and are played in many ways.
  var sequels = Map<Number, List<Text>>()
  for way in 0..30 {
    var session = sitting(1, rounds: 3), dice = random.new(way), later_dice = random.new(0)
    _ = session.play_round(edit dice)
    winner = session.scorecard.past_winners()[0]
    sequel = session.play_round(edit later_dice)
    expect sequels.get_or_insert(winner, sequel) == sequel
  }
}

test "in a match, the opening and help explain its rules" {
  var session = sitting(1, rounds: 4)
  text = each(session.opening(), session.respond("help")).join(" ")
  for words in ["remarkable to stay", "at most 4 rounds", "odd rounds", "drawn round", "taste"] {
    expect text.contains(words)
  }
}

test "against a gentle computer, the human may still play three cards, and is still watched" {
  var session = sitting(1, is_gentle: true).after("22 30 45")
  reply = session.respond("not threefold square")
  expect human_report(reply) == [
    "You say: \"not threefold square\".",
    "  square: 36 49",
    "  not threefold square: 49",
    "49 is unique, and is disqualified. Nobody had backed it.",
    "One judge has to be woken, which is a very bad sign.",
  ]
  expect computer_report(reply) == [
    "The computer narrows its eyes. \"I think you're fond of 12.\"",
    "The computer says: \"smallest\".",
    "10 is unique, and is disqualified. Nobody had backed it.",
    "The judges gasp.",
  ]
}

test "a gentle computer spares its favorite when another single card works" {
  var session = sitting(6, is_gentle: true).after("2 6 8")
  expect session.computer_favorites() == [42, 48, 49]
  expect computer_report(session.respond("pass")) == [
    "The computer narrows its eyes. \"I think you're fond of 22.\"",
    "The computer says: \"smallest\".",
    "2 is unique, and is disqualified. Ouch! It was one of yours.",
    "Its appeal is rejected as fascinating.",
  ]
}

test "a gentle computer gives up its favorite when no other single card works" {
  var session = sitting(10, is_gentle: true).after("6 7 8")
  expect session.computer_favorites() == [37, 40, 48]
  reply = session.respond("pass")
  expect computer_report(reply) == [
    "The computer narrows its eyes. \"I think you're fond of 6.\"",
    "The computer says: \"largest\".",
    "48 is unique, and is disqualified. It was one of the computer's!",
    "Years of careful mediocrity, wasted.",
  ]
  expect reply.last() == "The computer has 2 favorites left. Play 1 to 3 cards, or pass."
}

test "a gentle computer that holds `largest` opens round 2 with a single card" {
  var openings = List<Text>(), dice = random.new(0)
  for seed in 0..20 {
    var session = sitting(u32(seed), rounds: 3, is_gentle: true)
    _ = session.play_round(edit dice)
    if session.contest().computer_hand.has(:quality(:largest)) {
      [speech, ..] =
        computer_report(session.respond(session.first_three())) else panic("it took no turn")
      openings.push(speech)
    }
  }

  single_cards = deck.map(card => "The computer says: \"{card.label()}\".")
  expect openings.size >= 5 and openings.all(line => single_cards.has(line))
}

test "the opening and help say that the computer is being gentle just when it is" {
  is_gentle = each(false, true)
  var session = sitting(1, rounds: Rounds(each(1, 4)), is_gentle)
  text = each(session.opening(), session.respond("help")).join(" ")
  expect text.contains(each("gentle", "The computer is being gentle")) == is_gentle
}

test "being gentle changes neither the starting table nor the favorites" (seed: u32) {
  var usual = sitting(seed), gentle = sitting(seed, is_gentle: true), dice = random.stream(seed, 0)
  expect gentle.situation() == usual.situation()
  backing = usual.any_three(edit dice)
  expect gentle.respond(backing) == usual.respond(backing)
  expect gentle.computer_favorites() == usual.computer_favorites()
}

test "a gentle computer plays two cards where the usual one plays three" {
  var gentle = sitting(44, is_gentle: true).after("34 36 42")
  expect computer_report(gentle.respond("smallest")) == [
    "The computer narrows its eyes. \"I think you're fond of 46.\"",
    "The computer says: \"threefold square\".",
    "  square: 4 36",
    "  threefold square: 36",
    "36 is unique, and is disqualified. Ouch! It was one of yours.",
    "It hands back its beige sash.",
  ]

  var usual = sitting(44).after("34 36 42")
  expect computer_report(usual.respond("smallest")) == [
    "The computer narrows its eyes. \"I think you're fond of 46.\"",
    "The computer says: \"threefold last digit prime\".",
    "  prime: 17 19 41",
    "  threefold last digit prime: 19",
    "19 is unique, and is disqualified. Nobody had backed it.",
    "It hands back its beige sash.",
  ]
}

test "a gentle computer gives up its favorite rather than play a third card" {
  var session = sitting(400, is_gentle: true).after("7 10 11")
  expect computer_report(session.respond("pass")) == [
    "The computer narrows its eyes. \"I think you're fond of 7.\"",
    "The computer says: \"triangular middle\".",
    "  middle: 21 27",
    "  triangular middle: 21",
    "21 is unique, and is disqualified. It was one of the computer's!",
    "It leaves with a coat over its digits.",
  ]
}

test "a gentle computer plays three cards when nothing shorter works" {
  var session = sitting(358, is_gentle: true).after("3 7 9")
  expect computer_report(session.respond("pass")) == [
    "The computer narrows its eyes. \"I think you're fond of 3.\"",
    "The computer says: \"triangular digit sum even\".",
    "  even: 14 18 20 24 38",
    "  triangular digit sum even: 24",
    "24 is unique, and is disqualified. Nobody had backed it.",
    "Years of careful mediocrity, wasted.",
  ]
}

test "a gentle computer loses the game rather than play a second card" {
  // "not largest" would remove 13, and win.
  var session = sitting(13, is_gentle: true).after("13 25 28").after("pass", times: 10)
  expect session.contest().remaining == [13, 33] and session.computer_favorites() == [33]
  expect session.contest().computer_hand.has(:negation)

  reply = session.respond("pass")
  expect computer_report(reply) == [
    "The computer narrows its eyes. \"I think you're fond of 33.\"",
    "The computer says: \"largest\".",
    "33 is unique, and is disqualified. It was one of the computer's!",
    "Its family insists that it never showed any promise.",
  ]
  expect reply.has("You backed 13. You win!")
}
