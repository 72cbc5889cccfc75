import ./helpers { cards_of }

fn move_of(computer: Computer, contest: Contest, seed: Int) -> Attack? {
  var rng = random.new(seed)
  computer.choose(contest, 1, edit rng)
}

test "it passes when nothing works" (seed: Int) {
  contest = Contest([14, 22], [], cards_of("even, odd, prime, square, not"))
  expect move_of(Computer([14], is_gentle: each(false, true)), contest, seed) is none
}

test "it spares its favorite, and uses the fewest cards" (seed: Int) {
  contest = Contest([4, 7], [], cards_of("even, square, not"))
  expect move_of(Computer([7]), contest, seed)?.phrase.size == 1
  expect move_of(Computer([7]), contest, seed)?.target == 4
  expect move_of(Computer([4]), contest, seed)?.target == 7
}

test "it removes its own favorite rather than pass" (seed: Int) {
  contest = Contest([4, 7], [], cards_of("square"))
  expect move_of(Computer([4]), contest, seed) == Attack { phrase: cards_of("square"), target: 4 }
}

test "it suspects and attacks a number that the human spared" (seed: Int) {
  var computer = Computer([22])
  expect computer.prime_suspect([7, 9, 22, 30]) is none

  computer.watch(Contest([7, 9, 22, 30, 44], cards_of("square, largest"), []), 44)
  contest = Contest([7, 9, 22, 30], [], cards_of("prime, square, largest"))
  expect computer.prime_suspect(contest.remaining) == 9
  expect move_of(computer, contest, seed)?.target == 9
}

test "it keeps a number that shields its favorite" (seed: Int) {
  // Without 4, the human's "square" would single out 25.
  contest = Contest([4, 25, 30], cards_of("square"), cards_of("smallest, largest"))
  expect move_of(Computer([25]), contest, seed)?.target == 30
}

test "it follows a hunch, until what's spared outweighs it" (seed: Int) {
  var computer = Computer([22], Map.of_pairs([(Number(7), 2.0)]))
  contest = Contest([7, 9, 22, 30], [], cards_of("prime, square, largest"))
  expect move_of(computer, contest, seed)?.target == 7
  expect computer.prime_suspect(contest.remaining) is none

  computer.watch(Contest([7, 9, 22, 30, 44], cards_of("square, largest"), []), 44)
  expect move_of(computer, contest, seed)?.target == 7
  expect computer.prime_suspect(contest.remaining) == 7

  computer.watch(Contest([7, 9, 22, 30], cards_of("square"), []), none)
  expect move_of(computer, contest, seed)?.target == 9
  expect computer.prime_suspect(contest.remaining) == 9
}

test "if it's gentle, it plays the single card that hits what it suspects most" (seed: Int) {
  // It takes "smallest square" to single out 9.
  hunches = Map.of_pairs([(Number(9), 8.0), (Number(30), 2.0)])
  contest = Contest([7, 9, 22, 25, 30], [], cards_of("square, smallest, largest"))
  expect move_of(Computer([22], hunches), contest, seed)?.target == 9
  expect move_of(Computer([22], hunches, is_gentle: true), contest, seed)
    == Attack { phrase: cards_of("largest"), target: 30 }
}

test "if it's gentle, it still fears the human's longer descriptions" (seed: Int) {
  // Without 4, the human's "not odd" would single out 22.
  contest = Contest([4, 7, 9, 22, 31], cards_of("not, odd"), cards_of("smallest, largest"))
  expect move_of(Computer([22], is_gentle: true), contest, seed)?.target == 31
}

test "if it's gentle, it spares its favorite only if another single card works" (seed: Int) {
  computer = Computer([4], is_gentle: true)
  expect move_of(computer, Contest([4, 7], [], cards_of("square, odd")), seed)?.target == 7
  expect move_of(computer, Contest([4, 7], [], cards_of("square, not")), seed)
    == Attack { phrase: cards_of("square"), target: 4 }
}

test "if it's gentle and no single card works, it plays two, even at its own favorite" (seed: Int) {
  // "even square" singles out 4, and "not even square" 9.
  contest = Contest([4, 6, 7, 9, 11, 22], [], cards_of("even, square, not"))
  favorite = each(Number(4), Number(7), Number(9))
  move = move_of(Computer([favorite], is_gentle: true), contest, seed) else panic("it passed")
  expect move.phrase.size == 2 and move.target == 4
  expect move_of(Computer([4]), contest, seed)?.target == 9
}

test "if it's gentle, it chooses among pairs of cards as among single ones" (seed: Int) {
  // "even square" singles out 4, and "odd square" 9.
  contest = Contest([4, 6, 7, 9, 11, 22], [], cards_of("even, odd, square"))
  (one, other) = each((Number(4), Number(9)), (Number(9), Number(4)))
  hunches = Map.of_pairs([(one, 2.0)])
  expect move_of(Computer([22], hunches, is_gentle: true), contest, seed)?.target == one
  expect move_of(Computer([one], hunches, is_gentle: true), contest, seed)?.target == other
}
