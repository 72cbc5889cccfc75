// These tests run the real main on a simulated machine.
import server/scenarios { becomes_true, run_command, start_command }

fn with_tool(scene: fn()) { scenarios.run(main, autostart: false, scene) }

test "the last number wins, and is disqualified for it" with scenarios {
  with_tool(() => {
    input = "22 30 45\nsquare\nnot threefold square\nloneliest\n" + "pass\n".repeat(6)
    result = run_command("--seed 1", input: input)
    expect result.exit_code == 0 and result.stderr == ""
    expect result.stdout.ends_with("""
      Only 27 remains. 27 wins the Dullest Number Prize!
      That makes it the only number ever to win, which is remarkable.
      27 is disqualified.

      You had 22 30 45, and the computer had 24 27 32.
      The computer backed 27. The computer wins.
      To play this deal again, use --seed 1.

      """)
  })
}

test "it answers each line as it arrives, and leaves on quit or at the end of input"
    with scenarios {
  with_tool(() => {
    process = start_command("--seed 1")
    expect becomes_true(1s, () => process.stdout().contains("Secretly back 3"))
    process.type_text("22 30 45\r\n")
    expect becomes_true(1s, () => process.stdout().contains("22*"))
    if each(true, false) { process.type_text("quit\n") } else { process.close_input() }
    expect process.wait_for_exit(1s) == 0
    expect process.stdout().contains("You slip out.")
  })
}

test "a seed that's out of range is refused" with scenarios {
  with_tool(() => {
    expect run_command("--seed {each("-1", "4294967296", "x")}").exit_code == 2
  })
}

test "a number of rounds that's out of range is refused" with scenarios {
  with_tool(() => {
    result = run_command("--rounds {each("0", "10", "two", "-1")}")
    expect result.exit_code == 2 and result.stdout == ""
    expect result.stderr.contains("--rounds")
  })
}

// With seed 1, these lines play a whole game, which the computer wins with 24.
const passive_game = "22 30 45\n" + "pass\n".repeat(12)

test "one round is a single game" with scenarios {
  with_tool(() => {
    result = run_command("--seed 1 --rounds 1", input: "help\n{passive_game}")
    expect result == run_command("--seed 1", input: "help\n{passive_game}")
    expect not result.stdout.lower_ascii().contains(each("round", "match"))
    expect result.stdout.ends_with("""
      The computer backed 24. The computer wins.
      To play this deal again, use --seed 1.

      """)
  })
}

test "a match goes on to round 2, and is abandoned on quit or at the end of input" with scenarios {
  with_tool(() => {
    result = run_command("--seed 1 --rounds 3", input: passive_game + each("quit\n", ""))
    expect result.exit_code == 0 and result.stderr == ""
    expect result.stdout.contains("""

      Round 1 of 3. You have won 0, and the computer 0.
      Contestants: 10  12  22  24  27  30  32  36  37  45  48  49

      """)
    departures = result.stdout.lines().filter(line => line.contains(" is unique"))
    expect departures.map(line => line.cut(' ').0).join(" ") == "12 37 10 30 49 36 48 22 45 27 32"
    expect result.stdout.contains("""
      That makes it the only number ever to win round 1, which is remarkable.
      24 is disqualified.

      You had 22 30 45, and the computer had 24 27 32.
      The computer backed 24. The computer wins.

      Round 2 of 3. You have won 0, and the computer 1.

      """)
    expect not result.stdout.contains("this deal")
    expect result.stdout.ends_with("""
      Secretly back 3 contestants that look dull. Type them on one line.
      You slip out. Nobody notices.
      The match is abandoned. You have won 0, and the computer 1.
      To play this match again, use --seed 1 --rounds 3.

      """)
  })
}
