// Ordinary play: what a turn reports, and what can be looked up.

test "a failed description lists what it fits, and costs the turn" {
  var session = first_turn()
  reply = session.respond("square")
  expect human_report(reply)
    == ["You say: \"square\".", "That fits 2 contestants, so nobody leaves: 36 49."]
  expect computer_report(reply).first() == "The computer says: \"prime\"."
}

test "a description may fit nothing" {
  var session = first_turn()
  expect human_report(session.respond("square middle")) == [
    "You say: \"square middle\".",
    "  middle: 30 32",
    "  square middle: none",
    "That fits no contestant, so nobody leaves.",
  ]
}

test "each departure in a game gets a different remark" {
  var session = first_turn(), remarks = List<Text>()
  for _ in 0..12 {
    reply = session.respond("pass")
    for at, line in reply {
      if line.contains("is unique") { remarks.push(reply[at + 1]) }
    }
  }

  expect remarks.size == 11 and Set.of(remarks).size == 11
  expect remarks.first_items(2)
    == ["One judge has to be woken, which is a very bad sign.", "The judges gasp."]
  expect remarks.last() == "Its family insists that it never showed any promise."
}

test "looking something up is free, before and during the contest" {
  var session = each(sitting(1), first_turn())
  situation = session.situation()
  (line, expected) = each(
    ("", "Contestants:"),
    ("help", "give up your turn"),
    ("cards", "47 counts as 7"),
    ("facts", "triangular"),
  )
  reply = session.respond(line)
  expect reply.any(each_line => each_line.contains(expected))
  expect reply.last_items(situation.size) == situation
}

test "a line of nothing but punctuation shows the table again, as a blank one does" {
  var session = first_turn()
  expect session.respond(each("-", "")) == first_turn().situation()
}

test "the facts are about just the contestants that remain" {
  var session = first_turn().after("not threefold square")
  expect paragraphs(session.respond("facts")).first() == [
    "              10  22  24  27  30  32  36  37  45  48",
    "  even        10  22  24   .  30  32  36   .   .  48",
    "  odd          .   .   .  27   .   .   .  37  45   .",
    "  threefold    .   .  24  27  30   .  36   .  45  48",
    "  prime        .   .   .   .   .   .   .  37   .   .",
    "  square       .   .   .   .   .   .  36   .   .   .",
    "  triangular  10   .   .   .   .   .  36   .  45   .",
    "  largest      .   .   .   .   .   .   .   .   .  48",
    "  smallest    10   .   .   .   .   .   .   .   .   .",
    "  middle       .   .   .   .  30  32   .   .   .   .",
    "  loneliest   10   .   .   .   .   .   .   .   .   .",
    "  digit sum    1   4   6   9   3   5   9  10   9  12",
  ]
}

test "every line fits in 80 columns" (seed: u32, is_gentle: Bool) {
  // The largest seed and the most rounds make the longest last line.
  var session = each(sitting(seed), sitting(u32.max_value(), rounds: 9, is_gentle: is_gentle))
  var lines = session.opening(), dice = random.stream(seed, 0)
  for line in ["help", "cards", "facts"] { lines.append(session.respond(line)) }
  while not session.is_over() { lines.append(session.play_round(edit dice)) }
  expect lines.filter(line => line.size > 80) == []
}
