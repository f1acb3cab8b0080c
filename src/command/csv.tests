// What --csv writes to the file, and to standard error.
import server/scenarios { CommandResult, run_command }
import ../draws { draw, draw_narrowed }
import ../main { expect_csv, printout_of, with_tool }

test "--csv prints a line for each die, and nothing else" with scenarios {
  expect_csv("2d6", ["1,d6,1,2,2,3,3,4", "1,d6,1,3,4,5,6,8"])
}

test "--csv gives dice that are alike a line each" with scenarios {
  expect_csv("4d6", [
    "1,d6,1,2,2,3,3,4", "1,d6,1,2,3,4,5,6", "1,d6,1,2,3,4,5,6", "1,d6,1,3,4,5,6,8",
    "2,d6,1,2,2,3,3,4", "2,d6,1,2,2,3,3,4", "2,d6,1,3,4,5,6,8", "2,d6,1,3,4,5,6,8",
  ])
}

test "--csv combines with the other options, and doesn't pad short lines" with scenarios {
  expect_csv("2d6 --min 0 --shapes d4,d6,d8,d9,d10,d12,d18,d20 --keep doubles --distinct", [
    "1,d6,0,2,3,4,5,7", "1,d6,2,3,3,4,4,5",
    "2,d4,2,2,5,5", "2,d18,0,1,1,2,2,2,3,3,3,4,4,4,5,5,5,6,6,7",
  ])
}

test "--csv writes negative numbers" with scenarios {
  expect_csv("2x-1,0,1 --min -2", ["1,d3,-2,-1,0", "1,d3,0,1,2"])
}

test "--csv writes no thousands separators" with scenarios {
  expect_csv("2x1000..1003 --min 1000", ["1,d4,1000,1001,1001,1002", "1,d4,1000,1002,1002,1004"])
}

test "--csv says on standard error that the list was cut short" with scenarios {
  stderr = "Stopped at 1 set. There are more: raise --limit to see them.\n"
  expect_csv("2d6 --min 0 --limit 1", ["1,d6,1,2,2,3,3,4", "1,d6,1,3,4,5,6,8"], stderr)
}

test "--csv discloses an unsplit factor on standard error" with scenarios {
  stderr = "  U1 = 2 + x\n"
    + "Left unsplit: U1. A factor that isn't cyclotomic is kept whole,\n"
    + "so any set that needs a part of one is missed.\n"
  expect_csv("1,1,2 d4 --shapes 1d2,1d6 --max 3", ["1,d2,1,3", "1,d6,1,1,2,2,2,3"], stderr)
  expect_csv(
    "1,1,2 d4 --shapes 1d2,1d6 --limit 1",
    ["1,d2,1,3", "1,d6,1,1,2,2,2,3"],
    stderr + "Stopped at 1 set. There are more: raise --limit to see them.\n",
  )
}

test "with no set, --csv leaves the file empty and says why on standard error" with scenarios {
  with_tool(() => {
    for (arguments, line) in [
      ("2d6 --max 7", "Found no new set. Try other --shapes, another --count or wider limits."),
      ("2d4 --keep doubles", "Found no set that keeps that. The nearest needs --within 6.3."),
      (
        "2d6 --shapes d12 --max 6 --distinct",
        "Found only copies of the original. Leave out --distinct to see them.",
      ),
    ] {
      expect run_command("{arguments} --csv") == CommandResult { exit_code: 1, stderr: "{line}\n" }
    }
  })
}

// Retypes the usual report as a member would, and compares. Returns what --csv warned of.
fn check_csv(seed: Int) -> Text {
  drawn = if seed % 2 == 0 { draw(seed) } else { draw_narrowed(seed) }
  arguments = drawn.arguments + ["", " --limit 2", " --limit 1000000"][seed.floor_mod(3)]
  usual = printout_of(arguments)
  var stdout = ""
  for at, set in usual.sets {
    for die in set.as_printed {
      stdout.add("{at + 1},d{die.size},{die.map(label => "{label}").join(",")}\n")
    }
  }

  var warnings = List<Text>()
  if usual.factoring.find_where(line => line.starts_with("  U1 = ")) is some(first) {
    warnings.extend(usual.factoring[first..])
  }

  if not usual.verdict.ends_with("chance of every total.") { warnings.push(usual.verdict) }
  stderr = warnings.map(line => "{line}\n").join("")
  expect run_command("{arguments} --csv")
    == CommandResult { exit_code: if usual.sets.is_empty() { 1 } else { 0 }, stdout, stderr }
  stderr
}

test "--csv has exactly the usual report's dice, and its warnings" (seed: Int) with scenarios {
  set_time_limit(120s)
  with_tool(() => { _ = check_csv(seed) })
}

test "drawn requests for --csv meet every warning, and none" with scenarios {
  set_time_limit(120s)
  with_tool(() => {
    warnings = List.filled_by(300, seed => check_csv(seed))
    expect warnings.count(warning => warning.is_empty()) >= 3
    for words in ["Stopped", "missed.\nStopped", "missed.\nFound", "No set", "copies", "nearest"] {
      expect warnings.count(warning => warning.contains(words)) >= 1
    }
  })
}
