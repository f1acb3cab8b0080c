// What the command says when no set fits the blanks and the limits.
import server/scenarios { CommandResult, run_command }
import ../draws { Draw, draw }
import ../helpers { every_roll }
import ../main { expect_list, printout_of, verdict, with_tool }
import ../model { every_choice_of_blanks, every_set, rolls_needed }
import ../request { Request }

test "says why there's no set" with scenarios {
  with_tool(() => {
    for (arguments, reason) in [
      ("2d6 --shapes 1d6", "there aren't enough blanks for 2 dice"),
      ("2d6 --count 3", "3 dice can't total as little as 2"),
      ("2d6 --max 5", "2 dice can't total as much as 12"),
      ("2d6 --shapes d8,d20", "multiply to a multiple of 36"),
      ("2d6 --max 7", "Found no new set"),
    ] {
      (code, last_line) = verdict(arguments)
      expect code == 1 and last_line.contains(reason)
    }
  })
}

test "says what the numbers of faces have to multiply to" with scenarios {
  expected = """
    New sets of 2 dice from d8, d20, numbered from 1 up:

    No set exists: the numbers of faces have to multiply to a multiple of 36. Try other --shapes.
    """

  expect_list("2d6 --shapes d8,d20", exit_code: 1, expected)
}

test "single digits find no set for a role-playing set, and --csv says so" with scenarios {
  stderr = "Found no new set. Try other --shapes, another --count or wider limits.\n"
  with_tool(() => {
    expect run_command("d4 d6 d8 d10 d12 d20 --min 0 --max 9 --count 14 --csv")
      == CommandResult { exit_code: 1, stderr }
  })
}

// Each reason that the report could truthfully give for there being no set.
fn true_reasons(request: Request) -> List<Text> {
  dice = request.count.with_noun("die", "dice")
  totals = every_roll(request.original).map(roll => roll.sum()).sorted()
  (low, high) = (totals[0], totals[totals.size - 1])
  choices = every_choice_of_blanks(request)
  var reasons = List<Text>()
  if choices.is_empty() { reasons.push("there aren't enough blanks for {dice}.") }
  if List.filled(request.count, request.min).sum() > low {
    reasons.push("{dice} can't total as little as {low}.")
  }

  if request.max is some(top) and List.filled(request.count, top).sum() < high {
    reasons.push("{dice} can't total as much as {high}.")
  }

  if not choices.is_empty()
      and choices.all(shapes => rolls_needed(request.original, shapes) is none) {
    var fewest_rolls = 1
    while rolls_needed(request.original, [fewest_rolls]) is none { fewest_rolls += 1 }
    reasons.push("the numbers of faces have to multiply to a multiple of {fewest_rolls}.")
  }

  reasons
}

// Returns the report's last line.
fn check_reason(drawn: Draw) -> Text {
  printout = printout_of("{drawn.arguments} --limit 1")
  reasons = true_reasons(drawn.request)
  if printout.verdict.strip_prefix("No set exists: ") is some(given) {
    expect reasons.any(reason => given.starts_with(reason))

    // This promise is flat, so an unsplit factor is no excuse, and the original is a set too.
    expect every_set(drawn.request).is_empty()
  } else {
    expect reasons.is_empty()
    expect printout.verdict.starts_with("Found no new set.") == printout.sets.is_empty()
  }

  printout.verdict
}

test "No set exists is true, and so is the reason given" (seed: Int) with scenarios {
  set_time_limit(120s)
  with_tool(() => { _ = check_reason(draw(seed)) })
}

test "drawn requests meet every reason" with scenarios {
  set_time_limit(120s)
  with_tool(() => {
    verdicts = List.filled_by(300, seed => check_reason(draw(seed)))
    for words in ["enough blanks", "as little as", "as much as", "a multiple of", "no new set"] {
      expect verdicts.count(verdict => verdict.contains(words)) >= 5
    }
  })
}
