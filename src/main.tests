// Runs the real main on a simulated machine. The tests that do so are in command/, with a file for
// each subject.
import server/scenarios { CommandResult, run_command }
import ./printout { Printout, read_printout }

pub fn with_tool(scene: fn()) { scenarios.run(main, autostart: false, scene) }

// The exit code and the report's last line.
pub fn verdict(arguments: Str) -> (Int, Text) {
  outcome = run_command(arguments)
  (outcome.exit_code, outcome.stdout.lines().last() else "")
}

// Runs the command, and checks that its exit code says whether it printed a set.
pub fn printout_of(arguments: Str) -> Printout {
  outcome = run_command(arguments)
  printout = read_printout(outcome.stdout)
  expect (outcome.exit_code, outcome.stderr) == (if printout.sets.is_empty() { 1 } else { 0 }, "")
  printout
}

// Checks the report from its "New sets" line on. What comes before depends only on the original
// dice, which are the first argument.
pub fn expect_list(arguments: Str, exit_code: u8, expected: Str) {
  with_tool(() => {
    (opening, _) = run_command(arguments.cut(' ').0).stdout.cut_text("New sets")
    expect run_command(arguments) == CommandResult { exit_code, stdout: "{opening}{expected}\n" }
  })
}

// Checks a run with --csv that finds sets.
pub fn expect_csv(arguments: Str, lines: [Text], stderr: Str = "") {
  stdout = lines.map(line => "{line}\n").join("")
  with_tool(() => {
    expect run_command("{arguments} --csv") == CommandResult { stdout, stderr }
  })
}

test "the whole report for two cubes" with scenarios {
  expected = """
    Original: totals 2 to 12, in 36 rolls
      2d6   1 2 3 4 5 6

    Totals = x^2 + 2x^3 + 3x^4 + 4x^5 + 5x^6 + 6x^7 + 5x^8 + 4x^9 + 3x^10 + 2x^11 + x^12
           = x^2 * C2^2 * C3^2 * C6^2
      C2 = 1 + x
      C3 = 1 + x + x^2
      C6 = 1 - x + x^2
    Every factor is cyclotomic, and none is left unsplit.

    New sets of 2 dice from d6, numbered from 1 up:

    Set 1
      d6    1 2 2 3 3 4
      d6    1 3 4 5 6 8
        doubles         1/9 (11.1%), down from 1/6 (16.7%)
        at least one 1  11/36 (30.6%), as before

    Found 1 new set, with exactly the original chance of every total.
    """

  with_tool(() => {
    expect run_command("2d6") == CommandResult { stdout: "{expected}\n" }
  })
}
