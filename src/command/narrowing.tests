// How --keep, --within and --distinct narrow the list of sets.
import server/scenarios { run_command }
import ../dice { Die }
import ../draws { Draw, draw, draw_narrowed }
import ../helpers { dice_of }
import ../main { expect_list, printout_of, verdict, with_tool }
import ../model { is_near, without_copies }

test "--keep leaves the sets that keep a chance, and the limit counts only those" with scenarios {
  expected = """
    New sets of 2 dice from d6, numbered from 0 up, keeping doubles:

    Set 1
      d6    0 2 3 4 5 7
      d6    2 3 3 4 4 5
        doubles         1/6 (16.7%), as before
        at least one 1  never, down from 11/36 (30.6%)

    Found 1 new set, with exactly the original chance of every total.
    """

  expect_list("2d6 --min 0 --keep doubles --limit 1", exit_code: 0, expected)
}

test "--keep also shows the raised and lowered sets of a copy on other blanks" with scenarios {
  expected = """
    New sets of 2 dice from 1d6, d12, numbered from 0 up, keeping doubles:

    Set 1
      d6    1 2 3 4 5 6
      d12   1 1 2 2 3 3 4 4 5 5 6 6
        doubles         1/6 (16.7%), as before
        at least one 1  11/36 (30.6%), as before

    Set 2
      2d12  1 1 2 2 3 3 4 4 5 5 6 6
        doubles         1/6 (16.7%), as before
        at least one 1  11/36 (30.6%), as before

    Set 3
      d6    2 3 3 4 4 5
      d12   0 0 2 2 3 3 4 4 5 5 7 7
        doubles         1/6 (16.7%), as before
        at least one 1  never, down from 11/36 (30.6%)

    Set 4
      d6    0 2 3 4 5 7
      d12   2 2 3 3 3 3 4 4 4 4 5 5
        doubles         1/6 (16.7%), as before
        at least one 1  never, down from 11/36 (30.6%)

    Set 5
      d12   0 0 2 2 3 3 4 4 5 5 7 7
      d12   2 2 3 3 3 3 4 4 4 4 5 5
        doubles         1/6 (16.7%), as before
        at least one 1  never, down from 11/36 (30.6%)

    Found 5 new sets, with exactly the original chance of every total.
    """

  expect_list("2d6 --shapes 1d6,d12 --min 0 --keep doubles", exit_code: 0, expected)
}

test "kept effects are named in their usual order, and always shown" with scenarios {
  expected = """
    New sets of 2 dice from d4, d9, numbered from 1 up, keeping alike and ones within 2.8 points:

    Set 1
      d4    1 2 4 5
      d9    1 2 3 3 4 5 5 6 7
        doubles         5/36 (13.9%), down from 1/6 (16.7%)
        all alike       5/36 (13.9%), down from 1/6 (16.7%)
        at least one 1  1/3 (33.3%), up from 11/36 (30.6%)

    Set 2
      d4    1 4 4 7
      d9    1 2 2 3 3 3 4 4 5
        doubles         5/36 (13.9%), down from 1/6 (16.7%)
        all alike       5/36 (13.9%), down from 1/6 (16.7%)
        at least one 1  1/3 (33.3%), up from 11/36 (30.6%)

    Found 2 new sets, with exactly the original chance of every total.
    """

  expect_list("2d6 --shapes d4,d9 --keep ones,alike --within 2.8", exit_code: 0, expected)
}

test "--keep ones shows the first set that passes for a role-playing set" with scenarios {
  set_time_limit(120s)
  expected = """
    New sets of 7 dice from d4, d6, d8, d10, d12, d20, d100, numbered from 1 up, keeping ones:

    Set 1
      d4    1 2 3 4
      d6    1 2 3 4 5 6
      d8    1 2 3 4 5 6 7 8
      d10   1 2 3 4 5 6 7 8 9 10
      d12   1 2 3 4 5 6 7 8 9 10 11 12
      d20   1 2 3 4 6 7 8 9 11 12 13 14 16 17 18 19 21 22 23 24
      d100  1 2 3 4 5 5 6 7 8 9 9 10 11 12 13 13 14 15 16 17 17 18 19 20 21 26 27 28 29 30 30 31 32 33 34 34 35 36 37 38 38 39 40 41 42 42 43 44 45 46 51 52 53 54 55 55 56 57 58 59 59 60 61 62 63 63 64 65 66 67 67 68 69 70 71 76 77 78 79 80 80 81 82 83 84 84 85 86 87 88 88 89 90 91 92 92 93 94 95 96
        doubles         1207/1536 (78.6%), down from 1271/1600 (79.4%)
        all alike       1/11520000 (under 0.1%), as before
        at least one 1  589489/1024000 (57.6%), as before

    Stopped at 1 set. There are more: raise --limit to see them.
    """

  with_tool(() => {
    outcome = run_command("d4 d6 d8 d10 d12 d20 d100 --keep ones --limit 1")
    expect outcome.exit_code == 0 and outcome.stdout.ends_with("unsplit.\n\n{expected}\n")
  })
}

test "--within includes a chance that's exactly that far off" with scenarios {
  expected = """
    New sets of 2 dice from d10, numbered from 0 up, keeping doubles within 2.0 points:

    Set 1
      d10   0 1 2 3 4 5 6 7 8 9
      d10   2 3 4 5 6 7 8 9 10 11
        doubles         2/25 (8.0%), down from 1/10 (10.0%)
        at least one 1  1/10 (10.0%), down from 19/100 (19.0%)

    Set 2
      d10   0 2 4 5 6 7 8 9 11 13
      d10   2 3 3 4 4 5 5 6 6 7
        doubles         2/25 (8.0%), down from 1/10 (10.0%)
        at least one 1  never, down from 19/100 (19.0%)

    Found 2 new sets, with exactly the original chance of every total.
    """

  expect_list("2d10 --min 0 --keep doubles --within 2", exit_code: 0, expected)
}

test "if no set is near enough, the report says what the nearest needs" with scenarios {
  expected = """
    New sets of 2 dice from d4, numbered from 1 up, keeping doubles within 6.2 points:

    Found no set that keeps that. The nearest needs --within 6.3.
    """

  expect_list("2d4 --keep doubles --within 6.2", exit_code: 1, expected)
}

test "--keep ones knows the nearest set, though it foresaw that every set would fail"
    with scenarios {
  expected = """
    New sets of 2 dice from d4, d9, numbered from 1 up, keeping ones:

    Found no set that keeps that. The nearest needs --within 2.8.
    """

  expect_list("2d6 --shapes d4,d9 --keep ones", exit_code: 1, expected)
}

test "--distinct shows each set once, on the fewest faces and then the earliest" with scenarios {
  expected = """
    New sets of 2 dice from 1d6, d12, numbered from 1 up, without copies:

    Set 1
      d6    1 2 2 3 3 4
      d12   1 1 3 3 4 4 5 5 6 6 8 8
        doubles         1/9 (11.1%), down from 1/6 (16.7%)
        at least one 1  11/36 (30.6%), as before

    Set 2
      d6    1 1 3 3 5 5
      d12   1 2 2 3 3 4 4 5 5 6 6 7
        doubles         5/36 (13.9%), down from 1/6 (16.7%)
        at least one 1  7/18 (38.9%), up from 11/36 (30.6%)

    Set 3
      d6    1 1 2 2 3 3
      d12   1 2 3 4 4 5 5 6 6 7 8 9
        doubles         1/12 (8.3%), down from 1/6 (16.7%)
        at least one 1  7/18 (38.9%), up from 11/36 (30.6%)

    Found 3 new sets, with exactly the original chance of every total.
    """

  expect_list("2d6 --shapes 1d6,d12 --distinct", exit_code: 0, expected)
}

test "--distinct combines with --keep and --limit" with scenarios {
  expected = """
    New sets of 2 dice from d4, d6, d8, d9, d10, d12, d18, d20, numbered from 0 up, keeping doubles, without copies:

    Set 1
      d6    0 2 3 4 5 7
      d6    2 3 3 4 4 5
        doubles         1/6 (16.7%), as before
        at least one 1  never, down from 11/36 (30.6%)

    Stopped at 1 set. There are more: raise --limit to see them.
    """

  expect_list(
    "2d6 --shapes d4,d6,d8,d10,d12,d20,d9,d18 --min 0 --keep doubles --distinct --limit 1",
    exit_code: 0,
    expected,
  )
}

test "--distinct says when there are only copies of the original" with scenarios {
  expected = """
    New sets of 2 dice from d12, numbered from 1 to 6, without copies:

    Found only copies of the original. Leave out --distinct to see them.
    """

  expect_list("2d6 --shapes d12 --max 6 --distinct", exit_code: 1, expected)
}

test "with --distinct, an empty full list keeps its own last line" with scenarios {
  with_tool(() => {
    for arguments in ["2d6 --max 7", "2d6 --shapes d8"] {
      expect verdict("{arguments} --distinct --keep ones") == verdict(arguments)
    }
  })
}

test "copies of the original pass --keep, but aren't the nearest with --distinct" with scenarios {
  with_tool(() => {
    expect printout_of("2d6 --shapes d12 --keep doubles").sets.map(set => set.dice)
      == [dice_of("2x1,1,2,2,3,3,4,4,5,5,6,6")]
    expect verdict("2d6 --shapes d12 --keep doubles --distinct")
      == (1, "Found no set that keeps that. The nearest needs --within 2.8.")
  })
}

// Narrows the printed full list by the model, and compares. Returns the report's last line.
fn check_narrowed(seed: Int) -> Text {
  narrowed = draw_narrowed(seed)
  request = narrowed.request
  full = printout_of("{draw(seed).arguments} --limit 1000000")
  var candidates = full.sets.map(set => set.dice)
  if request.distinct { candidates = without_copies(candidates, request.original) }
  passing = candidates.filter(set => is_near(set, request, request.within))
  if passing.is_empty() {
    printout = printout_of(narrowed.arguments)
    expect printout.sets.is_empty()
    if full.sets.is_empty() {
      expect printout.verdict == full.verdict
    } else if candidates.is_empty() {
      expect printout.verdict
        == "Found only copies of the original. Leave out --distinct to see them."
    } else {
      check_nearest(narrowed, printout.verdict, candidates)
    }

    return printout.verdict
  }

  for limit in Set.of([1, max(1, passing.size - 1), passing.size]) {
    printout = printout_of("{narrowed.arguments} --limit {limit}")
    expect printout.sets.map(set => set.dice) == passing.first_items(limit)
    expect printout.verdict.starts_with(
      if limit < passing.size {
        "Stopped at {limit.with_noun("set")}."
      } else {
        "Found {limit.with_noun("new set")},"
      }
    )
  }

  verdict(narrowed.arguments).1
}

// The --within that the member is told shows a set, and a tenth less shows none.
fn check_nearest(narrowed: Draw, last_line: Str, candidates: [List<Die>]) {
  figure = last_line.strip_prefix("Found no set that keeps that. The nearest needs --within ")
      ?.strip_suffix(".")
    else panic("the line gives the nearest")
  tenths = figure.replace(".", "").to_int() else panic("the figure has one decimal")
  expect candidates.any(set => is_near(set, narrowed.request, tenths))
  expect not candidates.any(set => is_near(set, narrowed.request, tenths - 1))

  less = tenths - 1
  expect verdict("{narrowed.arguments} --within {figure}").0 == 0
  expect verdict("{narrowed.arguments} --within {less / 10}.{less % 10}") == (1, last_line)
}

test "a narrowed list is exactly the sets of the full list that pass" (seed: Int) with scenarios {
  set_time_limit(120s)
  with_tool(() => { _ = check_narrowed(seed) })
}

test "drawn options meet every ending" with scenarios {
  set_time_limit(120s)
  with_tool(() => {
    verdicts = List.filled_by(200, seed => check_narrowed(seed))
    for words in ["Stopped", "every total", "no new set", "No set exists", "copies", "nearest"] {
      expect verdicts.count(verdict => verdict.contains(words)) >= 3
    }
  })
}
