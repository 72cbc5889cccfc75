// These tests run the real main on a simulated machine.
import server/scenarios { becomes_true, run_command, start_command }

fn with_tool(scene: fn()) { scenarios.run(main, autostart: false, scene) }

test "the last number wins, and is disqualified for it" with scenarios {
  with_tool(() => {
    input = "22 30 45\nsquare\nnot threefold square\nloneliest\n" + "pass\n".repeat(6)
    result = run_command("--seed 1", input: input)
    expect result.exit_code == 0 and result.stderr == ""
    expect result.stdout.ends_with("""
      Only 27 remains. 27 wins the Dullest Number Prize!
      That makes it the only number ever to win, which is remarkable.
      27 is disqualified.

      You had 22 30 45, and the computer had 24 27 32.
      The computer backed 27. The computer wins.
      To play this deal again, use --seed 1.

      """)
  })
}

test "README.md's first move runs as shown" with scenarios {
  with_tool(() => {
    expect run_command("--seed 1", input: "22 30 45\nnot threefold square\n").stdout.contains("""
      Contestants: 10  12  22*  24  27  30*  32  36  37  45*  48  49
      Your cards:  threefold, square, middle, loneliest, last digit, not
      Computer's:  even, odd, threefold, prime, smallest, loneliest
      The computer has 3 favorites left. Play 1 to 3 cards, or pass.
      You say: "not threefold square".
        square: 36 49
        not threefold square: 49
      49 is unique, and is disqualified. Nobody had backed it.
      """)
  })
}

test "it answers each line as it arrives, and leaves on quit or at the end of input"
    with scenarios {
  with_tool(() => {
    process = start_command("--seed 1")
    expect becomes_true(1s, () => process.stdout().contains("Secretly back 3"))
    process.type_text("22 30 45\r\n")
    expect becomes_true(1s, () => process.stdout().contains("22*"))
    if each(true, false) { process.type_text("quit\n") } else { process.close_input() }
    expect process.wait_for_exit(1s) == 0
    expect process.stdout().contains("You slip out.")
  })
}

test "--help names the options, and deals no game" with scenarios {
  with_tool(() => {
    result = run_command("--help")
    expect result.exit_code == 0
    expect result.stdout.contains(each("--seed N", "--rounds N", "--gentle"))
    expect not result.stdout.contains("Contestants:")
  })
}

test "a seed that's out of range is refused" with scenarios {
  with_tool(() => {
    expect run_command("--seed {each("-1", "4294967296", "x")}").exit_code == 2
  })
}

test "a number of rounds that's out of range is refused" with scenarios {
  with_tool(() => {
    result = run_command("--rounds {each("0", "10", "two", "-1")}")
    expect result.exit_code == 2 and result.stdout == ""
    expect result.stderr.contains("--rounds")
  })
}

// With seed 1, these lines play a whole game, which the computer wins with 24.
const passive_game = "22 30 45\n" + "pass\n".repeat(12)

// The numbers that were described, in the order that they left.
fn departures(output: Str) -> Text {
  output.lines().filter(line => line.contains(" is unique")).map(line => line.cut(' ').0).join(" ")
}

test "one round is a single game" with scenarios {
  with_tool(() => {
    result = run_command("--seed 1 --rounds 1", input: "help\n{passive_game}")
    expect result == run_command("--seed 1", input: "help\n{passive_game}")
    expect not result.stdout.lower_ascii().contains(each("round", "match"))
    expect result.stdout.ends_with("""
      The computer backed 24. The computer wins.
      To play this deal again, use --seed 1.

      """)
  })
}

test "a match goes on to round 2, and is abandoned on quit or at the end of input" with scenarios {
  with_tool(() => {
    result = run_command("--seed 1 --rounds 3", input: passive_game + each("quit\n", ""))
    expect result.exit_code == 0 and result.stderr == ""
    expect result.stdout.contains("""

      Round 1 of 3. You have won 0, and the computer 0.
      Contestants: 10  12  22  24  27  30  32  36  37  45  48  49

      """)
    expect departures(result.stdout) == "12 37 10 30 49 36 48 22 45 27 32"
    expect result.stdout.contains("""
      That makes it the only number ever to win round 1, which is remarkable.
      24 is disqualified.

      You had 22 30 45, and the computer had 24 27 32.
      The computer backed 24. The computer wins.

      Round 2 of 3. You have won 0, and the computer 1.

      """)
    expect not result.stdout.contains("this deal")
    expect result.stdout.ends_with("""
      Secretly back 3 contestants that look dull. Type them on one line.
      You slip out. Nobody notices.
      The match is abandoned. You have won 0, and the computer 1.
      To play this match again, use --seed 1 --rounds 3.

      """)
  })
}

test "a gentle computer plays one card where the usual one plays three" with scenarios {
  with_tool(() => {
    input = "6 10 11\npass\n"
    expect run_command("--seed 2 --gentle", input: input).stdout.contains("""
      The computer narrows its eyes. "I think you're fond of 17."
      The computer says: "smallest".
      6 is unique, and is disqualified.
      """)
    expect run_command("--seed 2", input: input).stdout.contains("""
      The computer narrows its eyes. "I think you're fond of 17."
      The computer says: "triangular digit sum odd".
        odd: 11 17 25 35 37 39
        triangular digit sum odd: 37
      37 is unique, and is disqualified.
      """)
  })
}

test "the last line repeats --gentle, after the other options" with scenarios {
  with_tool(() => {
    input = each("quit\n", "")
    single = run_command("--gentle --seed 1", input: input)
    expect single.exit_code == 0
    expect single.stdout.ends_with("\nTo play this deal again, use --seed 1 --gentle.\n")
    result = run_command("--gentle --seed 1 --rounds 3", input: input)
    expect result.exit_code == 0
    expect result.stdout.ends_with("""

      The match is abandoned. You have won 0, and the computer 0.
      To play this match again, use --seed 1 --rounds 3 --gentle.

      """)
  })
}

test "without --gentle, the computer plays as usual, and nothing mentions it" with scenarios {
  with_tool(() => {
    output = run_command("--seed 1", input: each("", "help\n") + passive_game).stdout
    expect not output.lower_ascii().contains("gentle")
    expect departures(output) == "12 37 10 30 49 36 48 22 45 27 32"
    expect output.contains("The computer backed 24. The computer wins.")
  })
}
