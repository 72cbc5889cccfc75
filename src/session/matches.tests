// How one round of a match leads to the next.

// A match of 3 with seed 1, whose first round the computer has just won with 24.
fn second_round() -> Session {
  sitting(1, rounds: 3).after("22 30 45").after("pass", times: 12)
}

test "the next round has a new table, without the last winner, and waits for a backing" {
  session = second_round()
  [_, heading, contestants, ..] = session.situation() else panic("there is no table")
  expect heading == "Round 2 of 3. You have won 0, and the computer 1."
  expect contestants.words().count() == 1 + 12
  expect not contestants.contains("*") and not contestants.contains("24")
  expect_refusal(session, "pass", "The contest hasn't begun yet.")
}

fn computer_turns(lines: [Text]) -> Size {
  lines.count(line => line.starts_with("The computer says") or line.contains("It passes"))
}

test "in round 2, the computer takes one turn straight after the backing" {
  var session = second_round()
  expect computer_turns(session.respond("1 2")) == 0
  reply = session.respond(session.first_three())
  expect computer_turns(reply) == 1
  expect reply.last() == narration.turn_prompt(session.game())
}

test "the computer moves first in just the even rounds" (seed: u32) {
  var session = sitting(seed, rounds: 7)
  for round in 1..=4 {
    expect computer_turns(session.respond(session.first_three()))
      == if round is 2 | 4 { 1 } else { 0 }
    while session.is_playing() { _ = session.respond("pass") }
  }
}

test "round 1 is the single game, move for move" (seed: u32) {
  var single = sitting(seed), session = sitting(seed, rounds: 9), dice = random.stream(seed, 0)
  var line = single.any_three(edit dice)
  loop {
    expected = single.respond(line)
    reply = session.respond(line).filter(text => not text.starts_with("Round 1 of 9. "))
    if single.is_over() {
      ending = expected[..expected.size - 1]
      expect reply[..ending.size].map(text => text.replace("win round 1,", "win,")) == ending
      return
    }

    expect reply == expected
    line = single.any_move(edit dice)
  }
}

test "what was spared in one round makes no difference to the next" {
  // These first rounds have the same favorites, and are played in many ways.
  var sequels = Map<Number, List<Text>>()
  for way in 0..30 {
    var session = sitting(1, rounds: 3), dice = random.new(way), later_dice = random.new(0)
    _ = session.play_round(edit dice)
    winner = session.scorecard.past_winners()[0]
    sequel = session.play_round(edit later_dice)
    expect sequels.get_or_insert(winner, sequel) == sequel
  }
}

test "in a match, the opening and help explain its rules" {
  var session = sitting(1, rounds: 4)
  text = each(session.opening(), session.respond("help")).join(" ")
  for words in ["remarkable to stay", "at most 4 rounds", "odd rounds", "drawn round", "taste"] {
    expect text.contains(words)
  }
}
