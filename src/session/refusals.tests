// How typed lines are read, and what's said of those that can't be played.

test "a bad backing is asked for again" {
  expect_refusal(sitting(1), "22 30", "You need exactly 3 numbers.")
  expect_refusal(sitting(1), "22 30 -45", "-45 isn't a contestant.")
  expect_refusal(sitting(1), "22 30 22", "You can back 22 only once.")
  expect_refusal(sitting(1), each("pass", "square"), "The contest hasn't begun yet.")
}

test "a backing is refused for its count first, and then for its first bad number" {
  expect_refusal(sitting(1), "22 22", "You need exactly 3 numbers.")
  expect_refusal(sitting(1), "22 22 99", "You can back 22 only once.")
  expect_refusal(sitting(1), "99 22 22", "99 isn't a contestant.")
}

test "a backing's punctuation, filler words, plus signs and leading zeros are ignored" {
  var session = sitting(1), plain = sitting(1)
  line = each(
    "[22] [30] [45]",
    "[22, 30, 45]",
    "22-30-45",
    "22 - 30 - 45",
    "The number 22, 30, 45",
    "+22 030 45",
  )
  expect session.respond(line) == plain.respond("22 30 45")
  expect session.respond("pass") == plain.respond("pass")
}

test "a line of numbers is refused for its numbers, and not for its punctuation" {
  expect_refusal(sitting(1), "[22] [30]", "You need exactly 3 numbers.")
  expect_refusal(
    sitting(1),
    each("22 -30 45", "[22]-30-45", "22--30 45"),
    "-30 isn't a contestant.",
  )
  expect_refusal(
    first_turn(),
    each("[22]", "the number 22"),
    "Describe a number with your cards. You can't just name it.",
  )
}

test "a long number is refused as a number" {
  long = "99999999999999999999999"
  expect_refusal(sitting(1), "22 30 {long}", "{long} isn't a contestant.")
  expect_refusal(sitting(1), "22 {long}", "You need exactly 3 numbers.")
  expect_refusal(sitting(1), "22 22 {long}", "You can back 22 only once.")
  expect_refusal(sitting(1), "22 {long}8 {long}7", "{long}8 isn't a contestant.")
  expect_refusal(first_turn(), long, "Describe a number with your cards. You can't just name it.")
}

type Digit = Int where 0 <= it <= 9

test "a number of any length gets the reply that 777 does" (
  digits: List<Digit>,
  others: List<u8>,
  place: u8,
) {
  // Some of these are contestants, so the line may be a good backing but for the one number.
  vocabulary: List<Text> = ["22", "30", "22", "99", "square", "oops"]
  words = others.first_items(3).map(pick => vocabulary[pick % vocabulary.size])
  at = place % (words.size + 1)
  (before, after) = (words[..at].join(" "), words[at..].join(" "))
  tail = digits.map(digit => "{digit}").join("")
  for start in [sitting(1), first_turn()] {
    for prefix in ["", "-", "+", "00", "-00"] {
      for head in ["777", "9223372036854775807", "9223372036854775808", "1{"0".repeat(99)}"] {
        var session = copy start, model = copy start
        expect session.respond("{before} {prefix}{head}{tail} {after}")
          == model.respond("{before} {prefix}777 {after}")
            .map(line => line.replace("777", "{head}{tail}"))
      }
    }
  }
}

test "a line that can't be played doesn't cost the turn" {
  expect_refusal(first_turn(), "prime", "You don't hold \"prime\".")
  expect_refusal(first_turn(), "square square", "You hold only one \"square\".")
  expect_refusal(first_turn(), "not square middle threefold", "A description has at most 3 cards.")
  expect_refusal(first_turn(), "the number", "A description needs at least one card.")
  expect_refusal(
    first_turn(),
    "square not",
    "\"not\" needs a quality after it, as in \"not prime\".",
  )
  expect_refusal(
    first_turn(),
    "last digit",
    "\"last digit\" needs a quality before it, as in \"odd last digit\".",
  )
  expect_refusal(first_turn(), "square last", "I can't make sense of \"last\" there.")
  expect_refusal(first_turn(), "37", "Describe a number with your cards. You can't just name it.")
  expect_refusal(first_turn(), "x\u{1b}y", "I don't know the word \"x\u{fffd}y\".")
}

test "a description is refused for its length, then its first bad card, and last its grammar" {
  expect_refusal(first_turn(), "prime odd even largest", "A description has at most 3 cards.")
  expect_refusal(first_turn(), "square square prime", "You hold only one \"square\".")
  expect_refusal(
    first_turn(),
    each("prime square square", "last digit prime"),
    "You don't hold \"prime\".",
  )
}

test "a line that mixes numbers with cards is refused" {
  expect_refusal(
    each(sitting(1), first_turn()),
    each("[22] [30] [square]", "square -22", "the number 22-square"),
    "I can't make sense of \"22\" there.",
  )
}

test "the first word that isn't part of a card is blamed, even if it's a good number" {
  expect_refusal(
    sitting(1),
    each("22 30 three", "22 30 sum"),
    "I can't make sense of \"22\" there.",
  )
}

test "a command may have punctuation, but no filler word" {
  expect_refusal(first_turn(), "the pass", "I can't make sense of \"pass\" there.")
  var session = first_turn()
  expect human_report(session.respond("[PASS],")) == ["You pass, and draw a new hand."]
}

test "a typo is blamed on the word that has it" {
  expect_refusal(sitting(1), "22 30 4o", "I don't know the word \"4o\".")
  expect_refusal(sitting(1), "22, 30 and 45", "I don't know the word \"and\".")
  expect_refusal(first_turn(), "square last digt", "I don't know the word \"digt\".")
  expect_refusal(first_turn(), "help me", "I don't know the word \"me\".")
}

test "a hyphen inside a card's name is ignored" {
  var session = first_turn()
  expect human_report(session.respond("not three-fold square")) == [
    "You say: \"not threefold square\".",
    "  square: 36 49",
    "  not threefold square: 49",
    "49 is unique, and is disqualified. Nobody had backed it.",
    "One judge has to be woken, which is a very bad sign.",
  ]
}

test "a typo in half of `three-fold` is blamed on that half" {
  expect_refusal(first_turn(), "three-flod", "I don't know the word \"flod\".")
  expect_refusal(first_turn(), "thre-fold", "I don't know the word \"thre\".")
  expect_refusal(first_turn(), "fold", "I can't make sense of \"fold\" there.")
}

test "a name may be split anywhere, but a typo after another split is blamed on the first piece" {
  expect_refusal(first_turn(), "tri-angular", "You don't hold \"triangular\".")
  expect_refusal(first_turn(), "tri-angulr", "I don't know the word \"tri\".")
}
