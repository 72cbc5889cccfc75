// What was chosen on the command line. With the typed lines, it settles all that's printed.
import ./scorecard { Rounds }

pub data Setup {
  seed: u32,
  rounds: Rounds = 1,  // the most that may be played
  is_gentle: Bool = false,
}
