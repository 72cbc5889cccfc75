import ./cards { deck }
import ./search { attacks }

// Seed 1 deals 10 12 22 24 27 30 32 36 37 45 48 49, and gives the human threefold, square, middle,
// loneliest, last digit and not.
fn started() -> Session {
  var session = Session(1)
  _ = session.respond("22 30 45")
  session
}

test "a failed description lists what it fits, and costs the turn" {
  var session = started()
  expect session.respond("square")[..4] == [
    "You say: \"square\".",
    "That fits 2 contestants, so nobody leaves: 36 49.",
    "",
    "The computer says: \"prime\".",
  ]
}

test "a description may fit nothing" {
  var session = started()
  expect session.respond("square middle")[..4] == [
    "You say: \"square middle\".",
    "  middle: 30 32",
    "  square middle: none",
    "That fits no contestant, so nobody leaves.",
  ]
}

test "a hyphen inside a card's name is ignored" {
  var session = started()
  expect session.respond("not three-fold square")[0] == "You say: \"not threefold square\"."
}

// Expects the line to get this reply, and to leave the game as it was.
fn expect_refusal(take session: Session, line: Str, reply: Str) {
  before = session
  expect session.respond(line) == [reply, before.prompt()]
  expect session.situation() == before.situation()
}

test "a bad backing is asked for again" {
  expect_refusal(Session(1), "22 30", "You need exactly 3 numbers.")
  expect_refusal(Session(1), "22 30 -45", "-45 isn't a contestant.")
  expect_refusal(Session(1), "22 30 22", "You can back 22 only once.")
  expect_refusal(Session(1), each("pass", "square"), "The contest hasn't begun yet.")
}

test "a backing's punctuation and filler words are ignored" {
  var session = Session(1), plain = Session(1)
  line = each("[22] [30] [45]", "[22, 30, 45]", "22-30-45", "22 - 30 - 45", "The number 22, 30, 45")
  expect session.respond(line) == plain.respond("22 30 45")
  expect session.respond("pass") == plain.respond("pass")
}

test "a line of numbers is refused for its numbers, and not for its punctuation" {
  expect_refusal(Session(1), "[22] [30]", "You need exactly 3 numbers.")
  expect_refusal(
    Session(1),
    each("22 -30 45", "[22]-30-45", "22--30 45"),
    "-30 isn't a contestant.",
  )
  expect_refusal(
    started(),
    each("[22]", "the number 22"),
    "Describe a number with your cards. You can't just name it.",
  )
}

test "a long number is refused as a number" {
  long = "99999999999999999999999"
  expect_refusal(Session(1), "22 30 {long}", "{long} isn't a contestant.")
  expect_refusal(Session(1), "22 {long}", "You need exactly 3 numbers.")
  expect_refusal(started(), long, "Describe a number with your cards. You can't just name it.")
}

type Digit = Int where 0 <= it <= 9

test "a number of any length gets the reply that 777 does" (
  digits: List<Digit>,
  others: List<u8>,
  place: u8,
) {
  // Some of these are contestants, so the line may be a good backing but for the one number.
  vocabulary: List<Text> = ["22", "30", "22", "99", "square", "oops"]
  words = others.first_items(3).map(pick => vocabulary[pick % vocabulary.size])
  at = place % (words.size + 1)
  (before, after) = (words[..at].join(" "), words[at..].join(" "))
  tail = digits.map(digit => "{digit}").join("")
  for start in [Session(1), started()] {
    for prefix in ["", "-", "+", "00", "-00"] {
      for head in ["777", "9223372036854775807", "9223372036854775808", "1{"0".repeat(99)}"] {
        var session = copy start, model = copy start
        expect session.respond("{before} {prefix}{head}{tail} {after}")
          == model.respond("{before} {prefix}777 {after}")
            .map(line => line.replace("777", "{head}{tail}"))
      }
    }
  }
}

test "a line that mixes numbers with cards is refused" {
  expect_refusal(
    each(Session(1), started()),
    each("[22] [30] [square]", "square -22", "the number 22-square"),
    "I can't make sense of \"22\" there.",
  )
}

test "a line that can't be played doesn't cost the turn" {
  expect_refusal(started(), "prime", "You don't hold \"prime\".")
  expect_refusal(started(), "square square", "You hold only one \"square\".")
  expect_refusal(started(), "not square middle threefold", "A description has at most 3 cards.")
  expect_refusal(started(), "the number", "A description needs at least one card.")
  expect_refusal(started(), "square not", "\"not\" needs a quality after it, as in \"not prime\".")
  expect_refusal(
    started(),
    "last digit",
    "\"last digit\" needs a quality before it, as in \"odd last digit\".",
  )
  expect_refusal(started(), "square last", "I can't make sense of \"last\" there.")
  expect_refusal(started(), "37", "Describe a number with your cards. You can't just name it.")
  expect_refusal(started(), "x\u{1b}y", "I don't know the word \"x\u{fffd}y\".")
}

test "a typo is blamed on the word that has it" {
  expect_refusal(Session(1), "22 30 4o", "I don't know the word \"4o\".")
  expect_refusal(Session(1), "22, 30 and 45", "I don't know the word \"and\".")
  expect_refusal(started(), "square last digt", "I don't know the word \"digt\".")
  expect_refusal(started(), "help me", "I don't know the word \"me\".")
}

test "a typo in half of `three-fold` is blamed on that half" {
  var session = started()
  for (line, reply) in [
    ("three-flod", "I don't know the word \"flod\"."),
    ("thre-fold", "I don't know the word \"thre\"."),
    ("fold", "I can't make sense of \"fold\" there."),
  ] {
    expect session.respond(line) == [reply, started().prompt()]
  }

  expect session.respond("not three-fold square")[3].starts_with("49 is unique")
}

test "looking something up is free, before and during the contest" {
  var session = each(Session(1), started())
  situation = session.situation()
  (line, expected) = each(
    ("", "Contestants:"),
    ("help", "give up your turn"),
    ("cards", "47 counts as 7"),
    ("facts", "triangular"),
  )
  reply = session.respond(line)
  expect reply.any(each_line => each_line.contains(expected))
  expect reply.last_items(situation.size) == situation
}

test "every line of a game fits in 80 columns" (seed: u32) {
  var session = Session(seed), lines = session.opening()
  backing = session.view().0.remaining[..3].map(number => "{number}").join(" ")
  for line in ["help", "cards", "facts", backing] { lines.append(session.respond(line)) }
  while not session.is_over() { lines.append(session.respond("pass")) }
  expect lines.filter(line => line.size > 80) == []
}

fn Session.game(self) -> Game {
  :playing(game) = @stage else panic("no game is being played")
  game
}

fn spaced(numbers: [Number]) -> Text { numbers.map(number => "{number}").join(" ") }

fn backed(take session: Session, line: Str) -> Session {
  _ = session.respond(line)
  session
}

fn Session.rivals(self) -> List<Number> {
  @game().contest.remaining.filter(number => @game().backer(number) == :computer)
}

// Two backings for one deal, in which one of the human's favorites differs, and none of the
// computer's does.
fn twins(start: Session, edit dice: Rng) -> (List<Number>, List<Number>) {
  field = start.view().0.remaining
  common = dice.sample(field, 2)
  loop {
    pair = dice.sample(field.filter(number => not common.has(number)), 2)
    (one, other) = (common + [pair[0]], common + [pair[1]])
    if backed(start, spaced(one)).rivals() == backed(start, spaced(other)).rivals() {
      return (one, other)
    }
  }
}

// A pass, a single card that may well fail, or a description that works.
fn any_move(contest: Contest, edit dice: Rng) -> Text {
  if dice.chance(0.2) { return "pass" }
  if dice.chance(0.2) { return contest.human_hand[0].label() }
  attack = dice.choice(attacks(contest.human_hand, contest.remaining)) else return "pass"
  attack.phrase.map(card => card.label()).join(" ")
}

fn without_stars(lines: [Text]) -> List<Text> { lines.map(line => line.replace("*", "")) }

// Plays a round with twin backings, and compares all that's printed until either secret leaves.
fn expect_secrecy(start: Session, edit dice: Rng) {
  (favorites, other_favorites) = twins(start, edit dice)
  secrets = [favorites[2], other_favorites[2]]
  var one = copy start, other = copy start
  var reply = one.respond(spaced(favorites)), other_reply = other.respond(spaced(other_favorites))
  loop {
    revealed_at =
      reply.find_where(text => secrets.any(number => text.starts_with("{number} is unique")))
    if revealed_at is some(at) {
      expect without_stars(reply[..at]) == without_stars(other_reply[..at])
      return
    }

    expect without_stars(reply) == without_stars(other_reply)
    line = any_move(one.game().contest, edit dice)
    reply = one.respond(line)
    other_reply = other.respond(line)
  }
}

test "until a favorite leaves, backing it changes nothing that's printed but its star" (seed: u32) {
  var dice = random.stream(seed, 1)
  expect_secrecy(Session(seed, is_gentle: each(false, true)), edit dice)
}

// A match of 3 with seed 1, whose first round the computer has just won with 24.
fn second_round() -> Session {
  var session = Session(1, 3)
  _ = session.respond("22 30 45")
  for _ in 0..12 { _ = session.respond("pass") }
  session
}

test "the next round has a new table, without the last winner, and waits for a backing" {
  session = second_round()
  table = session.situation()
  expect table[1] == "Round 2 of 3. You have won 0, and the computer 1."
  expect table[2].words().count() == 1 + 12
  expect not table[2].contains("*") and not table[2].contains("24")
  expect_refusal(session, "pass", "The contest hasn't begun yet.")
}

// Backs the first three contestants, and returns the reply.
fn Session.back_first_three(edit self) -> List<Text> { @respond(spaced(@view().0.remaining[..3])) }

fn computer_turns(lines: [Text]) -> Size {
  lines.count(line => line.starts_with("The computer says") or line.contains("It passes"))
}

test "in round 2, the computer takes one turn straight after the backing" {
  var session = second_round()
  expect computer_turns(session.respond("1 2")) == 0
  reply = session.back_first_three()
  expect computer_turns(reply) == 1
  expect reply.last() == narration.turn_prompt(session.game())
}

test "the computer moves first in just the even rounds" (seed: u32) {
  var session = Session(seed, 7)
  for round in 1..=4 {
    expect computer_turns(session.back_first_three()) == if round is 2 | 4 { 1 } else { 0 }
    while session.stage is :playing(_) { _ = session.respond("pass") }
  }
}

test "round 1 is the single game, move for move" (seed: u32) {
  var single = Session(seed), session = Session(seed, 9), dice = random.stream(seed, 0)
  var line = spaced(dice.sample(single.view().0.remaining, 3))
  loop {
    expected = single.respond(line)
    reply = session.respond(line).filter(text => not text.starts_with("Round 1 of 9. "))
    if single.is_over() {
      ending = expected[..expected.size - 1]
      expect reply[..ending.size].map(text => text.replace("win round 1,", "win,")) == ending
      return
    }

    expect reply == expected
    line = any_move(single.game().contest, edit dice)
  }
}

// Backs the first three contestants and plays any moves. Returns all that's printed.
fn Session.play_round(edit self, edit dice: Rng) -> List<Text> {
  var lines = @back_first_three()
  while @stage is :playing(game) { lines.append(@respond(any_move(game.contest, edit dice))) }
  lines
}

test "what's backed in a later round is as secret as in the first" {
  for seed in 0..20 {
    var session = Session(u32(seed), 5), dice = random.stream(seed, 0)
    for _ in 0..2 {
      _ = session.play_round(edit dice)
      expect_secrecy(session, edit dice)
    }
  }
}

test "in round 2, the computer's guess may name a favorite of its own" {
  var session = backed(Session(2, 2), "6 10 11")
  for _ in 0..11 { _ = session.respond("pass") }
  _ = session.respond("1 3 4")
  expect session.rivals().has(45)
  expect session.respond("pass")[2]
    == "The computer narrows its eyes. \"I think you're fond of 45.\""
}

fn guess_in(reply: [Text]) -> Text? { reply.first_where(line => line.contains("you're fond of")) }

// Plays a round after two random backings, and expects the same guesses for as long as the human
// has the same choices. Returns how many it compared, which is none if the computer backs the same.
fn expect_same_guesses(start: Session, edit dice: Rng) -> Size {
  field = start.view().0.remaining
  var one = backed(start, spaced(dice.sample(field, 3)))
  var other = backed(start, spaced(dice.sample(field, 3)))
  if one.rivals() == other.rivals() { return 0 }

  var compared: Size = 0
  while one.stage is :playing(game)
      and other.stage is :playing(twin)
      and game.contest.remaining == twin.contest.remaining
      and game.contest.human_hand == twin.contest.human_hand {
    line = any_move(game.contest, edit dice)
    guesses = (guess_in(one.respond(line)), guess_in(other.respond(line)))
    if guesses is (some(guess), some(other_guess)) {
      expect guess == other_guess
      compared += 1
    }
  }

  compared
}

test "in any round, the computer's guesses are the same whichever numbers it backs" {
  is_gentle = each(false, true)
  var compared = [0, 0, 0]
  for seed in 0..30 {
    var session = Session(u32(seed), 5, is_gentle), dice = random.stream(seed, 0)
    for edit count in compared {
      for _ in 0..3 { count += expect_same_guesses(session, edit dice) }
      _ = session.play_round(edit dice)
    }
  }

  expect compared.all(count => count >= 30)
}

test "what was spared in one round makes no difference to the next" {
  // These first rounds have the same favorites, and are played in many ways.
  var sequels = Map<Number, List<Text>>()
  for way in 0..30 {
    var session = Session(1, 3), dice = random.new(way), later_dice = random.new(0)
    _ = session.play_round(edit dice)
    winner = session.scorecard.past_winners()[0]
    sequel = session.play_round(edit later_dice)
    expect sequels.get_or_insert(winner, sequel) == sequel
  }
}

test "in a match, the opening and help explain its rules" {
  var session = Session(1, 4)
  text = each(session.opening(), session.respond("help")).join(" ")
  for words in ["remarkable to stay", "at most 4 rounds", "odd rounds", "drawn round", "taste"] {
    expect text.contains(words)
  }
}

test "every line of a match fits in 80 columns" {
  var session = Session(u32.max_value(), 9, is_gentle: each(false, true))
  var lines = session.opening(), dice = random.new(0)
  lines.append(session.respond("help"))
  while not session.is_over() { lines.append(session.play_round(edit dice)) }
  expect lines.filter(line => line.size > 80) == []
}

fn gentle_game(seed: u32, backing: Str) -> Session {
  backed(Session(seed, is_gentle: true), backing)
}

test "against a gentle computer, the human may still play three cards, and is still watched" {
  var session = gentle_game(1, "22 30 45")
  reply = session.respond("not threefold square")
  expect reply[3] == "49 is unique, and is disqualified. Nobody had backed it."
  expect reply[6..9] == [
    "The computer narrows its eyes. \"I think you're fond of 12.\"",
    "The computer says: \"smallest\".",
    "10 is unique, and is disqualified. Nobody had backed it.",
  ]
}

test "a gentle computer spares its favorite when another single card works" {
  var session = gentle_game(6, "2 6 8")
  expect session.rivals() == [42, 48, 49]
  expect session.respond("pass")[3..5] == [
    "The computer says: \"smallest\".",
    "2 is unique, and is disqualified. Ouch! It was one of yours.",
  ]
}

test "a gentle computer gives up its favorite when no other single card works" {
  var session = gentle_game(10, "6 7 8")
  expect session.rivals() == [37, 40, 48]
  reply = session.respond("pass")
  expect reply[3..5] == [
    "The computer says: \"largest\".",
    "48 is unique, and is disqualified. It was one of the computer's!",
  ]
  expect reply.last() == "The computer has 2 favorites left. Play 1 to 3 cards, or pass."
}

test "a gentle computer that holds `largest` opens round 2 with a single card" {
  var openings = List<Text>(), dice = random.new(0)
  for seed in 0..20 {
    var session = Session(u32(seed), 3, is_gentle: true)
    _ = session.play_round(edit dice)
    if session.view().0.computer_hand.has(:quality(:largest)) {
      openings.push(session.back_first_three()[2])
    }
  }

  single_cards = deck.map(card => "The computer says: \"{card.label()}\".")
  expect openings.size >= 5 and openings.all(line => single_cards.has(line))
}

test "the opening and help say that the computer is being gentle just when it is" {
  is_gentle = each(false, true)
  var session = Session(1, Rounds(each(1, 4)), is_gentle)
  text = each(session.opening(), session.respond("help")).join(" ")
  expect text.contains(each("gentle", "The computer is being gentle")) == is_gentle
}

test "being gentle changes neither the starting table nor the favorites" (seed: u32) {
  var usual = Session(seed), gentle = Session(seed, is_gentle: true), dice = random.stream(seed, 0)
  expect gentle.situation() == usual.situation()
  backing = spaced(dice.sample(usual.view().0.remaining, 3))
  expect gentle.respond(backing) == usual.respond(backing)
  expect gentle.rivals() == usual.rivals()
}

test "a gentle computer plays two cards where the usual one plays three" {
  var gentle = gentle_game(44, "34 36 42"), usual = backed(Session(44), "34 36 42")
  reply = gentle.respond("smallest")
  expect reply[5] is "The computer says: \"threefold square\"."
    | "The computer says: \"square threefold\"."
  expect reply[8] == "36 is unique, and is disqualified. Ouch! It was one of yours."

  usual_reply = usual.respond("smallest")
  expect usual_reply[5] == "The computer says: \"threefold last digit prime\"."
  expect usual_reply[8] == "19 is unique, and is disqualified. Nobody had backed it."
}

test "a gentle computer gives up its favorite rather than play a third card" {
  var session = gentle_game(400, "7 10 11")
  reply = session.respond("pass")
  expect reply[3] == "The computer says: \"triangular middle\"."
  expect reply[6] == "21 is unique, and is disqualified. It was one of the computer's!"
}

test "a gentle computer plays three cards when nothing shorter works" {
  var session = gentle_game(358, "3 7 9")
  reply = session.respond("pass")
  expect reply[3] == "The computer says: \"triangular digit sum even\"."
  expect reply[6] == "24 is unique, and is disqualified. Nobody had backed it."
}
