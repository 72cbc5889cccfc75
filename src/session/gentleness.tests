// Play against a gentle computer. src/computer.tests has its choices in smaller positions.
import /src/cards { deck }
import /src/scorecard { Rounds }

test "the opening and help say that the computer is being gentle just when it is" {
  is_gentle = each(false, true)
  var session = sitting(1, rounds: Rounds(each(1, 4)), is_gentle)
  text = each(session.opening(), session.respond("help")).join(" ")
  expect text.contains(each("gentle", "The computer is being gentle")) == is_gentle
}

test "being gentle changes neither the starting table nor the favorites" (seed: u32) {
  var usual = sitting(seed), gentle = sitting(seed, is_gentle: true), dice = random.stream(seed, 0)
  expect gentle.situation() == usual.situation()
  backing = usual.any_three(edit dice)
  expect gentle.respond(backing) == usual.respond(backing)
  expect gentle.computer_favorites() == usual.computer_favorites()
}

test "against a gentle computer, the human may still play three cards, and is still watched" {
  var session = sitting(1, is_gentle: true).after("22 30 45")
  reply = session.respond("not threefold square")
  expect human_report(reply) == [
    "You say: \"not threefold square\".",
    "  square: 36 49",
    "  not threefold square: 49",
    "49 is unique, and is disqualified. Nobody had backed it.",
    "One judge has to be woken, which is a very bad sign.",
  ]
  expect computer_report(reply) == [
    "The computer narrows its eyes. \"I think you're fond of 12.\"",
    "The computer says: \"smallest\".",
    "10 is unique, and is disqualified. Nobody had backed it.",
    "The judges gasp.",
  ]
}

test "a gentle computer spares its favorite when another single card works" {
  var session = sitting(6, is_gentle: true).after("2 6 8")
  expect session.computer_favorites() == [42, 48, 49]
  expect computer_report(session.respond("pass")) == [
    "The computer narrows its eyes. \"I think you're fond of 22.\"",
    "The computer says: \"smallest\".",
    "2 is unique, and is disqualified. Ouch! It was one of yours.",
    "Its appeal is rejected as fascinating.",
  ]
}

test "a gentle computer gives up its favorite when no other single card works" {
  var session = sitting(10, is_gentle: true).after("6 7 8")
  expect session.computer_favorites() == [37, 40, 48]
  reply = session.respond("pass")
  expect computer_report(reply) == [
    "The computer narrows its eyes. \"I think you're fond of 6.\"",
    "The computer says: \"largest\".",
    "48 is unique, and is disqualified. It was one of the computer's!",
    "Years of careful mediocrity, wasted.",
  ]
  expect reply.last() == "The computer has 2 favorites left. Play 1 to 3 cards, or pass."
}

test "a gentle computer loses the game rather than play a second card" {
  // "not largest" would remove 13, and win.
  var session = sitting(13, is_gentle: true).after("13 25 28").after("pass", times: 10)
  expect session.contest().remaining == [13, 33] and session.computer_favorites() == [33]
  expect session.contest().computer_hand.has(:negation)

  reply = session.respond("pass")
  expect computer_report(reply) == [
    "The computer narrows its eyes. \"I think you're fond of 33.\"",
    "The computer says: \"largest\".",
    "33 is unique, and is disqualified. It was one of the computer's!",
    "Its family insists that it never showed any promise.",
  ]
  expect reply.has("You backed 13. You win!")
}

test "a gentle computer that holds `largest` opens round 2 with a single card" {
  var openings = List<Text>(), dice = random.new(0)
  for seed in 0..20 {
    var session = sitting(u32(seed), rounds: 3, is_gentle: true)
    _ = session.play_round(edit dice)
    if session.contest().computer_hand.has(:quality(:largest)) {
      [speech, ..] =
        computer_report(session.respond(session.first_three())) else panic("it took no turn")
      openings.push(speech)
    }
  }

  single_cards = deck.map(card => "The computer says: \"{card.label()}\".")
  expect openings.size >= 5 and openings.all(line => single_cards.has(line))
}

test "a gentle computer plays two cards where the usual one plays three" {
  var gentle = sitting(44, is_gentle: true).after("34 36 42")
  expect computer_report(gentle.respond("smallest")) == [
    "The computer narrows its eyes. \"I think you're fond of 46.\"",
    "The computer says: \"threefold square\".",
    "  square: 4 36",
    "  threefold square: 36",
    "36 is unique, and is disqualified. Ouch! It was one of yours.",
    "It hands back its beige sash.",
  ]

  var usual = sitting(44).after("34 36 42")
  expect computer_report(usual.respond("smallest")) == [
    "The computer narrows its eyes. \"I think you're fond of 46.\"",
    "The computer says: \"threefold last digit prime\".",
    "  prime: 17 19 41",
    "  threefold last digit prime: 19",
    "19 is unique, and is disqualified. Nobody had backed it.",
    "It hands back its beige sash.",
  ]
}

test "a gentle computer gives up its favorite rather than play a third card" {
  var session = sitting(400, is_gentle: true).after("7 10 11")
  expect computer_report(session.respond("pass")) == [
    "The computer narrows its eyes. \"I think you're fond of 7.\"",
    "The computer says: \"triangular middle\".",
    "  middle: 21 27",
    "  triangular middle: 21",
    "21 is unique, and is disqualified. It was one of the computer's!",
    "It leaves with a coat over its digits.",
  ]
}

test "a gentle computer plays three cards when nothing shorter works" {
  var session = sitting(358, is_gentle: true).after("3 7 9")
  expect computer_report(session.respond("pass")) == [
    "The computer narrows its eyes. \"I think you're fond of 3.\"",
    "The computer says: \"triangular digit sum even\".",
    "  even: 14 18 20 24 38",
    "  triangular digit sum even: 24",
    "24 is unique, and is disqualified. Nobody had backed it.",
    "Years of careful mediocrity, wasted.",
  ]
}
