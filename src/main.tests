// These tests run the real main on a simulated machine.
import server/scenarios { becomes_true, run_command, start_command }

fn with_tool(scene: fn()) { scenarios.run(main, autostart: false, scene) }

test "the last number wins, and is disqualified for it" with scenarios {
  with_tool(() => {
    input = "22 30 45\nsquare\nnot threefold square\nloneliest\n" + "pass\n".repeat(6)
    result = run_command("--seed 1", input: input)
    expect result.exit_code == 0 and result.stderr == ""
    expect result.stdout.ends_with("""
      Only 27 remains. 27 wins the Dullest Number Prize!
      That makes it the only number ever to win, which is remarkable.
      27 is disqualified.

      You had 22 30 45, and the computer had 24 27 32.
      The computer backed 27. The computer wins.
      To play this deal again, use --seed 1.

      """)
  })
}

test "it answers each line as it arrives, and leaves on quit or at the end of input"
    with scenarios {
  with_tool(() => {
    process = start_command("--seed 1")
    expect becomes_true(1s, () => process.stdout().contains("Secretly back 3"))
    process.type_text("22 30 45\r\n")
    expect becomes_true(1s, () => process.stdout().contains("22*"))
    if each(true, false) { process.type_text("quit\n") } else { process.close_input() }
    expect process.wait_for_exit(1s) == 0
    expect process.stdout().contains("You slip out.")
  })
}

test "a seed that's out of range is refused" with scenarios {
  with_tool(() => {
    expect run_command("--seed {each("-1", "4294967296", "x")}").exit_code == 2
  })
}
