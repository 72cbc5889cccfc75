// What the human can look up without using a turn.
import unicode
import ./cards { Card, Measure, Number, Quality, largest_number }
import ./description { fitting, length_limit }
import ./game { favorite_count }
import ./setup { Setup }
import ./typing { Command }

pub fn introduction(setup: Setup) -> List<Text> {
  var lines = game_rules()
  if setup.rounds > 1 { lines.append([""] + match_rules(setup.rounds)) }
  if setup.is_gentle {
    lines.append(["", "The computer is being gentle: it plays a single card whenever one works."])
  }

  lines
}

fn game_rules() -> List<Text> {
  """
    THE DULLEST NUMBER PRIZE

    Some numbers from 1 to {largest_number} are competing to be the least interesting. You and
    the computer each back {favorite_count} in secret, and then take turns to describe one. If a
    description fits exactly one contestant, that number is too remarkable to stay.
    Whoever backed the last number wins.

    A description has 1 to {length_limit} of your cards, and applies from right to left:
      largest odd prime    of the primes, the odd ones, and of those, the largest
      smallest not square  the smallest of those that aren't squares
      prime digit sum      those whose digits add up to a prime
    If it works, you draw new cards for those. If not, you lose the turn.
    Both hands are face up, and the computer notices which numbers you spare.
    """.lines()
    .map(line => copy line)
}

fn match_rules(rounds: Int) -> List<Text> {
  """
    This is a match of at most {rounds} rounds. Each is a whole game, with new contestants,
    hands and favorites. You always back first. You move first in odd rounds, and
    the computer in even ones. A number that has won a round never returns.
    A drawn round counts for nobody, and isn't replayed. Whoever wins more rounds
    wins the match, which ends early if a lead is greater than the rounds left.
    If you quit, the match is abandoned, and the unfinished round doesn't count.
    The computer learns your taste from what you backed in finished rounds. If you
    favor numbers that are hard to describe, or easy ones, it will suspect those.
    """.lines()
    .map(line => copy line)
}

pub fn command_summary() -> Text {
  "You can also type: {Command.all.map(command => command.name).join(", ")}."
}

pub fn help(setup: Setup) -> List<Text> {
  commands = columns(Command.all.map(command => [copy command.name, copy command.purpose]))
  introduction(setup) + [""] + commands
}

pub fn glossary() -> List<Text> {
  var rows = List<List<Text>>()
  for quality in Quality.all { rows.push([quality.label, quality.meaning]) }
  for measure in Measure.all {
    rows.push([measure.label, "for all the cards on its left, {measure.meaning}"])
  }

  rows.push([Card.negation.label(), "the opposite of the next card"])
  columns(rows) + ["A card compares only the numbers that the cards on its right have let through."]
}

// Lists what each quality fits on its own, and each contestant's digit sum.
pub fn facts(contestants: [Number]) -> List<Text> {
  var rows: List<List<Text>> = [[""] + contestants.map(number => "{number}")]
  for quality in Quality.all {
    fits = fitting([:quality(quality)], contestants)
    rows.push(
      [copy quality.label]
        + contestants.map(number => if fits.has(number) { "{number}" } else { "." })
    )
  }

  rows.push(
    [copy Measure.digit_sum.label] + contestants.map(number => "{Measure.digit_sum.of(number)}")
  )
  columns(rows, [:left] + List.filled(contestants.size, unicode.Align.right))
}

fn columns(rows: [List<Text>], alignments: [unicode.Align] = []) -> List<Text> {
  unicode.format_table(rows, alignments).lines().map(line => "  {line}")
}
