// The requests that the command refuses, and what it says.
import server/scenarios { CommandResult, run_command }
import ../main { with_tool }

fn refusal(message: Str) -> CommandResult {
  CommandResult { exit_code: 2, stderr: "redice: {message}\n" }
}

test "refuses dice that it can't read or count" with scenarios {
  with_tool(() => {
    expect run_command("d6 d1") == refusal("can't read \"d1\": a die needs at least 2 faces")
    expect run_command("25d6")
      == refusal("these dice need counts too large for 64 bits. Try fewer or smaller dice")
    expect run_command("").exit_code == 2
  })
}

test "thousands separators in a list of faces are refused" with scenarios {
  with_tool(() => {
    outcome = run_command("1,000,2,000 d6 --csv")
    expect outcome.exit_code == 2 and outcome.stdout == "" and outcome.stderr.contains("separators")
  })
}

test "a number that's too large is told its limits as they have to be typed" with scenarios {
  with_tool(() => {
    for arguments in ["0,1000001", "d1000001", "2d6 --shapes d1000001", "2d6 --max 1000001"] {
      outcome = run_command(arguments)
      expect outcome.exit_code == 2
      expect outcome.stderr.contains(" -1000000 ") and outcome.stderr.contains(" 1000000")
    }
  })
}

test "refuses options that make no sense" with scenarios {
  with_tool(() => {
    expect run_command("2d6 --max 0") == refusal("--max is below --min, which is 1")
    for options in ["--shapes 6", "--shapes d6,", "--count 0", "--limit 0", "--min 1000001"] {
      expect run_command("2d6 {options}").exit_code == 2
    }
  })
}

test "a space in place of a comma in --shapes is refused" with scenarios {
  with_tool(() => {
    outcome = run_command("2d6 --shapes d12 d6 --csv")
    expect outcome.exit_code == 2 and outcome.stdout == ""
    expect outcome.stderr.contains("\"d6\"") and outcome.stderr.contains("commas")
    expect run_command("2d6 --shapes d12 -- d6") == run_command("3d6 --shapes d12")
  })
}

test "a die after --shapes is refused even if the first die follows a flag" with scenarios {
  with_tool(() => {
    expect run_command("--csv d6 --shapes d6 d6") == refusal(
      "\"d6\" comes straight after --shapes, but shapes are joined by commas, as in d4,d6. "
        + "If it's an original die, put it before --shapes"
    )
  })
}

test "refuses a bad --keep or --within before any report, and names the option" with scenarios {
  with_tool(() => {
    for (names, bad) in [("twos", "twos"), ("", ""), ("ones,", ""), ("ones,a_one", "a_one")] {
      expect run_command("2d6 --keep={names}")
        == refusal("can't --keep \"{bad}\": name doubles, alike or ones")
    }

    for points in ["-1", "100.1", "2.55", "two"] {
      expect run_command("2d6 --keep ones --within {points}")
        == refusal("--within has to be from 0 to 100, with at most one decimal")
    }

    for points in ["2", "0"] {
      expect run_command("2d6 --within {points}")
        == refusal("--within needs --keep, to say which chances it's for")
    }
  })
}

test "a set with too many rolls refuses a narrowed request too, unless it's never reached"
    with scenarios {
  with_tool(() => {
    for options in ["--keep ones", "--distinct"] {
      expect run_command("24d6 --shapes d6,d12 {options}").exit_code == 2
    }

    expect run_command("39d3 --shapes d3,d6 --min 0").exit_code == 2
    expect run_command("39d3 --shapes d3,d6 --min 0 --distinct --limit 2").exit_code == 0
  })
}

test "--csv changes no refusal, even one that comes during the search" with scenarios {
  with_tool(() => {
    expect run_command("2d6 --within 2 --csv")
      == refusal("--within needs --keep, to say which chances it's for")
    expect run_command("24d6 --shapes d6,d12 --keep ones --csv")
      == refusal("these dice need counts too large for 64 bits. Try fewer or smaller dice")
    for arguments in [
      "",
      "d1",
      "25d6",
      "2d6 --limit 0",
      "2d6 --max 0",
      "24d6 --shapes d6,d12",
      "23d6 1,1,2 --shapes d12",
    ] {
      expect run_command("{arguments} --csv")
        == CommandResult { exit_code: 2, stderr: run_command(arguments).stderr }
    }
  })
}
