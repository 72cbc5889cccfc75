// The computer's player. It's shown the public Contest, and never the human's favorites.
import random { Rng }
import ./cards { Card, Number }
import ./contest { Contest }
import ./description { fitting, foul, length_limit }
import ./search { Attack, attacks, works }

// A pass counts for more than a removal. A player who removes one number can't help sparing the
// rest, but one who passes may have turned them all down. The exact figure is a matter of judgment.
const pass_weight = 2.0

pub type Computer {
  pub readonly favorites: List<Number>,
  // Whether it plays the fewest cards that work, to go easy on a beginner.
  pub readonly is_gentle: Bool,
  // How suspect each number was before the game began, if not 1, from the human's earlier rounds.
  hunches: Map<Number, F64>,
  // How much the human has been seen to spare each number.
  mercy: Map<Number, F64> = Map(),
}

pub fn Computer.new(
  favorites: [Number],
  hunches: Map<Number, F64> = Map(),
  is_gentle: Bool = false,
) -> Computer {
  Computer { favorites, is_gentle, hunches }
}

// Learns from a turn of the human's, who removed a number or else passed. Any other number that
// they could have removed may be a favorite, the more so if it was an obvious target.
pub fn Computer.watch(edit self, before: Contest, removed: Number?) {
  claim @favorites == old @favorites and @is_gentle == old @is_gentle

  note_spared(edit @mercy, before, removed)
}

// This stands apart from `watch` so that it isn't handed the computer's favorites. That's how
// `guess_ignores_own_favorites` in secrecy.stet shows that they can't sway what it learns.
fn note_spared(edit mercy: Map<Number, F64>, before: Contest, removed: Number?) {
  weight = if removed is none { pass_weight } else { 1.0 }
  for number, share in temptations(before.human_hand, before.remaining) {
    if removed != number { mercy.get_or_insert(number, 0.0) += weight * share }
  }
}

// Returns the contestant that seems likeliest to be the human's favorite, if any has been spared.
// This may be said aloud, so it ignores which numbers the computer backs.
pub fn Computer.prime_suspect(self, contestants: [Number]) -> Number? {
  if not contestants.any(number => @mercy.has(number)) { return none }
  contestants.max_by(number => @suspicion(number))
}

// No description works from the computer's hand, which is the only reason for it to pass.
pub spec fn is_stuck(contest: Contest) -> Bool {
  every phrase: List<Card> { not works(phrase, contest.computer_hand, contest.remaining) }
}

// If it's gentle, no description that works is shorter than this attack's.
pub spec fn Computer.is_gentle_enough(self, attack: Attack, contest: Contest) -> Bool {
  if @is_gentle {
    every phrase: List<Card> {
      if works(phrase, contest.computer_hand, contest.remaining) {
        phrase.size >= attack.phrase.size
      }
    }
  }
}

// The attack gives up a favorite of its own only if every description that works would. If it's
// gentle, the longer ones don't count.
pub spec fn Computer.spares_own_if_possible(self, attack: Attack, contest: Contest) -> Bool {
  if @favorites.has(attack.target) {
    every phrase: List<Card> {
      if works(phrase, contest.computer_hand, contest.remaining) {
        @favorites.has(fitting(phrase, contest.remaining)[0])
          or (@is_gentle and phrase.size > attack.phrase.size)
      }
    }
  }
}

// Returns the computer's move, or none to pass. `hidden` is how many favorites the human has left.
pub fn Computer.choose(self, contest: Contest, hidden: Size, edit rng: Rng) -> Attack? {
  claim if result is none { is_stuck(contest) }
  claim if result is some(attack) { foul(attack.phrase, contest.computer_hand) is none }
  claim if result is some(attack) { fitting(attack.phrase, contest.remaining) == [attack.target] }
  claim if result is some(attack) { @is_gentle_enough(attack, contest) }
  claim if result is some(attack) { @spares_own_if_possible(attack, contest) }

  options = @options(contest)
  painless = options.filter(attack => not @favorites.has(attack.target))
  candidates = if painless.is_empty() { options } else { painless }

  var targets =
    contest.remaining.filter(number => candidates.any(attack => attack.target == number))

  // Every attack is on a contestant, so there's a target unless nothing works.
  prove if candidates.first() is some(attack) { targets.has(attack.target) }
  rng.shuffle(edit targets)  // This settles ties, which would otherwise be predictable.
  best =
    try targets.max_by(target => @chance_of_hit(target, contest, hidden) - @risk(target, contest))

  // The options come shortest first, so this spends the fewest cards on that target.
  try candidates.first_where(attack => attack.target == best)
}

// The descriptions that it chooses among: all that work, or just the shortest if it's gentle. They
// keep the order of `attacks`, which is shortest first.
fn Computer.options(self, contest: Contest) -> List<Attack> {
  found = attacks(contest.computer_hand, contest.remaining)
  if not @is_gentle { return found }
  shortest = found.first() else return []
  found.filter(attack => attack.phrase.size == shortest.phrase.size)
}

fn Computer.suspicion(self, number: Number) -> F64 {
  (@hunches.get(number) else 1.0) * (1.0 + (@mercy.get(number) else 0.0))
}

// Estimates the chance that the target is one of the human's favorites.
fn Computer.chance_of_hit(self, target: Number, contest: Contest, hidden: Size) -> F64 {
  if @favorites.has(target) { return 0.0 }
  suspects = contest.remaining.filter(number => not @favorites.has(number))
  F64(hidden) * @suspicion(target) / suspects.sum(number => @suspicion(number))
}

// Estimates the chance that the human's reply hits a favorite, once the target has gone.
fn Computer.risk(self, target: Number, contest: Contest) -> F64 {
  survivors = contest.remaining.filter(number => number != target)
  if survivors.size == 1 { return 0.0 }
  shares = temptations(contest.human_hand, survivors)
  @favorites.sum(number => shares.get(number) else 0.0)
}

// Estimates how likely a person with no favorites is to remove each number, supposing that each
// extra card makes a description half as easy to spot. It leaves out the numbers that are safe.
fn temptations(hand: [Card], contestants: [Number]) -> Map<Number, F64> {
  var ease = Map<Number, F64>()
  for attack in attacks(hand, contestants) {
    // Attacks come shortest first, so the first on each target is the easiest to spot.
    if not ease.has(attack.target) { ease[attack.target] = 0.5.powi(attack.phrase.size) }
  }

  total = ease.values().sum()
  Map.of_pairs(ease.map((number, amount) => (number, amount / total)))
}

// The same computer, with the same memories, if it had been dealt other favorites.
pub spec fn Computer.with_favorites(self, favorites: List<Number>) -> Computer {
  Computer { ..self, favorites }
}
