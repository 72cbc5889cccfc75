import ./helpers { cards_of }

fn sample_contest() -> Contest {
  Contest(
    [7, 9, 16, 23],
    cards_of("square, odd, even, prime, not, largest"),
    cards_of("middle, odd, threefold, prime, digit sum, smallest"),
  )
}

// Plays a description for the human, which has to be a legal one.
fn Contest.try_phrase(edit self, labels: Str, seed: Int = 0) -> Verdict {
  var rng = random.new(seed)
  phrase = cards_of(labels)
  if foul(phrase, @human_hand) is not none { panic("the test's phrase is a foul") }
  @describe(:human, phrase, edit rng)
}

fn is_full_hand(hand: [Card]) -> Bool { hand.size == hand_size and Set.of(hand).size == hand_size }

test "a deal has different numbers in order, and two full hands" (seed: Int) {
  var rng = random.new(seed)
  contest = Contest.deal(edit rng)
  expect contest.remaining.is_sorted() and Set.of(contest.remaining).size == field_size
  expect is_full_hand(contest.human_hand) and is_full_hand(contest.computer_hand)
}

test "any number but a barred one can be dealt" {
  barred: List<Number> = [1, 7, 24, 25, 26, 38, 49, 50]
  var dealt = Set<Number>(), rng = random.new(0)
  for _ in 0..100 {
    field = Contest.deal(edit rng, barred).remaining
    expect field.size == field_size
    dealt.extend(field)
  }

  expect dealt.size == largest_number - barred.size
  expect not barred.any(number => dealt.has(number))
}

test "a unique description removes its number, and only its cards are replaced" (seed: Int) {
  var contest = sample_contest()
  expect contest.try_phrase("odd, square", seed) == :disqualified(9)
  expect contest.remaining == [7, 16, 23]
  expect is_full_hand(contest.human_hand)
  expect contest.human_hand.filter(card => sample_contest().human_hand.has(card))
    == cards_of("even, prime, not, largest")
  expect contest.computer_hand == sample_contest().computer_hand
}

test "a failed description lists what it fits, and changes nothing" {
  var contest = sample_contest()
  expect contest.try_phrase("odd") == :failed([7, 9, 23])
  expect contest.try_phrase("even, prime") == :failed([])
  expect contest == sample_contest()
}

test "a pass replaces that player's whole hand" (seed: Int) {
  var contest = sample_contest(), rng = random.new(seed)
  contest.pass(:computer, edit rng)
  expect is_full_hand(contest.computer_hand)
  expect not contest.computer_hand.any(card => sample_contest().computer_hand.has(card))
  expect contest.human_hand == sample_contest().human_hand
}

test "the last number wins" {
  var contest = Contest([4, 7], cards_of("square"), [])
  expect contest.winner() is none
  expect contest.try_phrase("square") == :disqualified(4)
  expect contest.winner() == 7
}
