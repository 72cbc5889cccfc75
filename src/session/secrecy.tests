// Nothing that's printed gives away either side's favorites.
import /src/narration { spaced }

// Two backings for one deal, in which one of the human's favorites differs, and none of the
// computer's does.
fn twins(start: Session, edit dice: Rng) -> (List<Number>, List<Number>) {
  field = start.contest().remaining
  common = dice.sample(field, 2)
  loop {
    pair = dice.sample(field.filter(number => not common.has(number)), 2)
    (one, other) = (common + [pair[0]], common + [pair[1]])
    if start.after(spaced(one)).computer_favorites()
        == start.after(spaced(other)).computer_favorites() {
      return (one, other)
    }
  }
}

fn without_stars(lines: [Text]) -> List<Text> { lines.map(line => line.replace("*", "")) }

// Plays a round with twin backings, and compares all that's printed until either secret leaves.
fn expect_secrecy(start: Session, edit dice: Rng) {
  (favorites, other_favorites) = twins(start, edit dice)
  secrets = [favorites[2], other_favorites[2]]
  var one = copy start, other = copy start
  var reply = one.respond(spaced(favorites)), other_reply = other.respond(spaced(other_favorites))
  loop {
    revealed_at =
      reply.find_where(text => secrets.any(number => text.starts_with("{number} is unique")))
    if revealed_at is some(at) {
      expect without_stars(reply[..at]) == without_stars(other_reply[..at])
      return
    }

    expect without_stars(reply) == without_stars(other_reply)
    line = one.any_move(edit dice)
    reply = one.respond(line)
    other_reply = other.respond(line)
  }
}

test "until a favorite leaves, backing it changes nothing that's printed but its star" (seed: u32) {
  var dice = random.stream(seed, 1)
  expect_secrecy(sitting(seed, is_gentle: each(false, true)), edit dice)
}

test "what's backed in a later round is as secret as in the first" {
  for seed in 0..20 {
    var session = sitting(u32(seed), rounds: 5), dice = random.stream(seed, 0)
    for _ in 0..2 {
      _ = session.play_round(edit dice)
      expect_secrecy(session, edit dice)
    }
  }
}

test "in round 2, the computer's guess may name a favorite of its own" {
  var session = sitting(2, rounds: 2).after("6 10 11").after("pass", times: 11).after("1 3 4")
  expect session.computer_favorites().has(45)
  expect computer_report(session.respond("pass")).first()
    == "The computer narrows its eyes. \"I think you're fond of 45.\""
}

fn guess_in(reply: [Text]) -> Text? { reply.first_where(line => line.contains("you're fond of")) }

// Plays a round after two random backings, and expects the same guesses for as long as the human
// has the same choices. Returns how many it compared, which is none if the computer backs the same.
fn expect_same_guesses(start: Session, edit dice: Rng) -> Size {
  var one = start.after(start.any_three(edit dice))
  var other = start.after(start.any_three(edit dice))
  if one.computer_favorites() == other.computer_favorites() { return 0 }

  var compared: Size = 0
  while one.is_playing()
      and other.is_playing()
      and one.contest().remaining == other.contest().remaining
      and one.contest().human_hand == other.contest().human_hand {
    line = one.any_move(edit dice)
    guesses = (guess_in(one.respond(line)), guess_in(other.respond(line)))
    if guesses is (some(guess), some(other_guess)) {
      expect guess == other_guess
      compared += 1
    }
  }

  compared
}

test "in any round, the computer's guesses are the same whichever numbers it backs" {
  is_gentle = each(false, true)
  var compared = [0, 0, 0]
  for seed in 0..30 {
    var session = sitting(u32(seed), rounds: 5, is_gentle), dice = random.stream(seed, 0)
    for edit count in compared {
      for _ in 0..3 { count += expect_same_guesses(session, edit dice) }
      _ = session.play_round(edit dice)
    }
  }

  expect compared.all(count => count >= 30)
}
