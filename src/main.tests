// These tests run the real main on a simulated machine.
import server/scenarios { CommandResult, run_command }

fn with_tool(scene: fn()) { scenarios.run(main, autostart: false, scene) }

fn refusal(message: Str) -> CommandResult {
  CommandResult { exit_code: 2, stderr: "redice: {message}\n" }
}

test "shows the original dice, with those that are alike on one line" with scenarios {
  with_tool(() => {
    expect run_command("d4 -1,1,0 d4").stdout
      .starts_with("Original: totals 1 to 9, in 48 rolls\n  d3    -1 0 1\n  2d4   1 2 3 4\n")
  })
}

test "refuses dice that it can't read or count" with scenarios {
  with_tool(() => {
    expect run_command("d6 d1") == refusal("can't read \"d1\": a die needs at least 2 faces")
    expect run_command("25d6") == refusal("these dice need counts too large for 64 bits")
    expect run_command("").exit_code == 2
  })
}

test "shows the factors, and discloses each that's left unsplit" with scenarios {
  with_tool(() => {
    split = run_command("2d6").stdout
    expect split.contains("= x^2 * C2^2 * C3^2 * C6^2\n") and not split.contains("Left unsplit")

    unsplit = run_command("1,1,2 1,2,4 1,1,2,2").stdout
    expect unsplit.contains("= 2x^3 * C2 * U1 * U2\n")
    expect unsplit.contains("  U1 = 2 + x\n  U2 = 1 + x + x^3\nLeft unsplit: U1, U2.")
  })
}
