import ./helpers { cards_of }

fn move_of(computer: Computer, contest: Contest, seed: Int) -> Attack? {
  var rng = random.new(seed)
  computer.choose(contest, 1, edit rng)
}

test "it passes when nothing works" (seed: Int) {
  contest = Contest([14, 22], [], cards_of("even, odd, prime, square, not"))
  expect move_of(Computer([14]), contest, seed) is none
}

test "it spares its favorite, and uses the fewest cards" (seed: Int) {
  contest = Contest([4, 7], [], cards_of("even, square, not"))
  expect move_of(Computer([7]), contest, seed)?.phrase.size == 1
  expect move_of(Computer([7]), contest, seed)?.target == 4
  expect move_of(Computer([4]), contest, seed)?.target == 7
}

test "it removes its own favorite rather than pass" (seed: Int) {
  contest = Contest([4, 7], [], cards_of("square"))
  expect move_of(Computer([4]), contest, seed) == Attack { phrase: cards_of("square"), target: 4 }
}

test "it suspects and attacks a number that the human spared" (seed: Int) {
  var computer = Computer([22])
  expect computer.prime_suspect([7, 9, 22, 30]) is none

  computer.watch(Contest([7, 9, 22, 30, 44], cards_of("square, largest"), []), 44)
  contest = Contest([7, 9, 22, 30], [], cards_of("prime, square, largest"))
  expect computer.prime_suspect(contest.remaining) == 9
  expect move_of(computer, contest, seed)?.target == 9
}

test "it keeps a number that shields its favorite" (seed: Int) {
  // Without 4, the human's "square" would single out 25.
  contest = Contest([4, 25, 30], cards_of("square"), cards_of("smallest, largest"))
  expect move_of(Computer([25]), contest, seed)?.target == 30
}

test "it follows a hunch, until what's spared outweighs it" (seed: Int) {
  var computer = Computer([22], Map.of_pairs([(Number(7), 2.0)]))
  contest = Contest([7, 9, 22, 30], [], cards_of("prime, square, largest"))
  expect move_of(computer, contest, seed)?.target == 7
  expect computer.prime_suspect(contest.remaining) is none

  computer.watch(Contest([7, 9, 22, 30, 44], cards_of("square, largest"), []), 44)
  expect move_of(computer, contest, seed)?.target == 7
  expect computer.prime_suspect(contest.remaining) == 7

  computer.watch(Contest([7, 9, 22, 30], cards_of("square"), []), none)
  expect move_of(computer, contest, seed)?.target == 9
  expect computer.prime_suspect(contest.remaining) == 9
}
