// Connects a Session to standard input and output.
import cli
import io
import ./scorecard { Rounds }
import ./session { Session }
import ./setup { Setup }

// Plays the Dullest Number Prize, a duel of descriptions, against the computer.
data Options {
  seed: u32?,          // play a particular deal
  rounds: Rounds = 1,  // play a match of at most N rounds
  gentle: Bool,        // face a computer that plays a single card when it can
}

Options is cli.Cli { seed as "--seed N", rounds as "--rounds N" }

fn print_lines(lines: [Text]) {
  for line in lines { Console.print(line) }
}

fn play(setup: Setup) {
  var session = Session(setup), input = io.stdin()
  print_lines(session.opening())
  while not session.is_over() {
    print_lines(match input.read_line() {
      some(line) => session.respond(line.utf8_lossy())
      none => session.leave()
    })
  }
}

fn main() -> u8 {
  options = cli.read<Options>("dullest") catch e { return cli.report(e) }
  seed = options.seed else u32(Random.below(1_000_000))
  setup = Setup { seed, rounds: options.rounds, is_gentle: options.gentle }
  play(setup) catch e { return io.report(1, "dullest: {e}") }
  0
}
