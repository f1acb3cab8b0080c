// These tests run the real main on a simulated machine.
import server/scenarios { CommandResult, run_command }
import ./cyclotomic { cyclotomic }
import ./draws { Draw, draw, draw_narrowed }
import ./effects { Effect }
import ./helpers { SmallDie, count_rolls, dice_of, every_roll, rolls_alike }
import ./model {
  every_choice_of_blanks, every_new_set, every_set, is_near, rolls_needed, without_copies,
}
import ./polynomial { Polynomial, divide }
import ./printout { Printout, Terms, read_factoring, read_printout }

pub fn with_tool(scene: fn()) { scenarios.run(main, autostart: false, scene) }

// The exit code and the report's last line.
pub fn verdict(arguments: Str) -> (Int, Text) {
  outcome = run_command(arguments)
  (outcome.exit_code, outcome.stdout.lines().last() else "")
}

// Runs the command, and checks that its exit code says whether it printed a set.
pub fn printout_of(arguments: Str) -> Printout {
  outcome = run_command(arguments)
  printout = read_printout(outcome.stdout)
  expect (outcome.exit_code, outcome.stderr) == (if printout.sets.is_empty() { 1 } else { 0 }, "")
  printout
}

// Checks the report from its "New sets" line on. What comes before depends only on the original
// dice, which are the first argument.
pub fn expect_list(arguments: Str, exit_code: u8, expected: Str) {
  with_tool(() => {
    (opening, _) = run_command(arguments.cut(' ').0).stdout.cut_text("New sets")
    expect run_command(arguments) == CommandResult { exit_code, stdout: "{opening}{expected}\n" }
  })
}

// Checks a run with --csv that finds sets.
pub fn expect_csv(arguments: Str, lines: [Text], stderr: Str = "") {
  stdout = lines.map(line => "{line}\n").join("")
  with_tool(() => {
    expect run_command("{arguments} --csv") == CommandResult { stdout, stderr }
  })
}

test "shows the factors, and discloses each that's left unsplit" with scenarios {
  with_tool(() => {
    split = run_command("2d6").stdout
    expect split.contains("= x^2 * C2^2 * C3^2 * C6^2\n") and not split.contains("Left unsplit")

    unsplit = run_command("1,1,2 1,2,4 1,1,2,2").stdout
    expect unsplit.contains("= 2x^3 * C2 * U1 * U2\n")
    expect unsplit.contains("  U1 = 2 + x\n  U2 = 1 + x + x^3\nLeft unsplit: U1, U2.")
  })
}

test "says when the list is cut short" with scenarios {
  with_tool(() => {
    printed = run_command("2d8 --limit 2").stdout
    expect printed.count("\nSet ") == 2
    expect printed.ends_with("Stopped at 2 sets. There are more: raise --limit to see them.\n")
  })
}

test "says why there's no set" with scenarios {
  with_tool(() => {
    for (arguments, reason) in [
      ("2d6 --shapes 1d6", "there aren't enough blanks for 2 dice"),
      ("2d6 --count 3", "3 dice can't total as little as 2"),
      ("2d6 --max 5", "2 dice can't total as much as 12"),
      ("2d6 --shapes d8,d20", "multiply to a multiple of 36"),
      ("2d6 --max 7", "Found no new set"),
    ] {
      (code, last_line) = verdict(arguments)
      expect code == 1 and last_line.contains(reason)
    }
  })
}

test "the whole report for two cubes" with scenarios {
  expected = """
    Original: totals 2 to 12, in 36 rolls
      2d6   1 2 3 4 5 6

    Totals = x^2 + 2x^3 + 3x^4 + 4x^5 + 5x^6 + 6x^7 + 5x^8 + 4x^9 + 3x^10 + 2x^11 + x^12
           = x^2 * C2^2 * C3^2 * C6^2
      C2 = 1 + x
      C3 = 1 + x + x^2
      C6 = 1 - x + x^2
    Every factor is cyclotomic, and none is left unsplit.

    New sets of 2 dice from d6, numbered from 1 up:

    Set 1
      d6    1 2 2 3 3 4
      d6    1 3 4 5 6 8
        doubles         1/9 (11.1%), down from 1/6 (16.7%)
        at least one 1  11/36 (30.6%), as before

    Found 1 new set, with exactly the original chance of every total.
    """

  with_tool(() => {
    expect run_command("2d6") == CommandResult { stdout: "{expected}\n" }
  })
}

test "three dice also show how often all are alike" with scenarios {
  with_tool(() => {
    expect run_command("3d6").stdout.contains("all alike       1/54 (1.9%), down from 1/36 (2.8%)")
  })
}

test "the dice as printed roll the original totals" with scenarios {
  with_tool(() => {
    (original, count) = each(("4d4", 10), ("d4 d6", 10), ("3x-1,0,1", 8), ("1,1,2 d8", 10))
    sets = printout_of("{original} --shapes d3,d4,1d6,d8 --min -2 --limit 10").sets
    expect sets.size == count
    for set in sets { expect rolls_alike(set.dice, dice_of(original)) }
  })
}

test "every printed set is right and new, and none is missing unless a factor is unsplit" (
  seed: Int,
) with scenarios {
  set_time_limit(120s)
  drawn = draw(seed)
  allowed = Set.of(every_new_set(drawn.request))
  with_tool(() => {
    printout = printout_of("{drawn.arguments} --limit 1000000")
    sets = printout.sets.map(set => set.dice)
    expect sets.all(set => allowed.has(set)) and Set.of(sets).size == sets.size
    expect sets.size == allowed.size
      or printout.factoring.any(line => line.starts_with("Left unsplit"))
    for set in sets.first_items(5) { expect rolls_alike(set, drawn.request.original) }
  })
}

test "the report says Stopped if a set is left out, and Found if none is" (seed: Int)
    with scenarios {
  set_time_limit(120s)
  arguments = draw(seed).arguments
  with_tool(() => {
    all = printout_of("{arguments} --limit 1000000").sets
    if all.is_empty() { return }
    for limit in Set.of([1, 20, all.size / 2, all.size - 1, all.size, all.size + 1]) {
      if limit == 0 { continue }
      printout = printout_of(if limit == 20 { arguments } else { "{arguments} --limit {limit}" })
      expect printout.sets == all.first_items(limit)
      expect printout.verdict
        == if limit < all.size {
          "Stopped at {limit.with_noun("set")}. There are more: raise --limit to see them."
        } else {
          "Found {all.size.with_noun("new set")}, with exactly the original chance of every total."
        }
    }
  })
}

// Each reason that the report could truthfully give for there being no set.
fn true_reasons(request: Request) -> List<Text> {
  dice = request.count.with_noun("die", "dice")
  totals = every_roll(request.original).map(roll => roll.sum()).sorted()
  (low, high) = (totals[0], totals[totals.size - 1])
  choices = every_choice_of_blanks(request)
  var reasons = List<Text>()
  if choices.is_empty() { reasons.push("there aren't enough blanks for {dice}.") }
  if List.filled(request.count, request.min).sum() > low {
    reasons.push("{dice} can't total as little as {low}.")
  }

  if request.max is some(top) and List.filled(request.count, top).sum() < high {
    reasons.push("{dice} can't total as much as {high}.")
  }

  if not choices.is_empty()
      and choices.all(shapes => rolls_needed(request.original, shapes) is none) {
    var fewest_rolls = 1
    while rolls_needed(request.original, [fewest_rolls]) is none { fewest_rolls += 1 }
    reasons.push("the numbers of faces have to multiply to a multiple of {fewest_rolls}.")
  }

  reasons
}

// Returns the report's last line.
fn check_reason(drawn: Draw) -> Text {
  printout = printout_of("{drawn.arguments} --limit 1")
  reasons = true_reasons(drawn.request)
  if printout.verdict.strip_prefix("No set exists: ") is some(given) {
    expect reasons.any(reason => given.starts_with(reason))

    // This promise is flat, so an unsplit factor is no excuse, and the original is a set too.
    expect every_set(drawn.request).is_empty()
  } else {
    expect reasons.is_empty()
    expect printout.verdict.starts_with("Found no new set.") == printout.sets.is_empty()
  }

  printout.verdict
}

test "No set exists is true, and so is the reason given" (seed: Int) with scenarios {
  set_time_limit(120s)
  with_tool(() => { _ = check_reason(draw(seed)) })
}

test "drawn requests meet every reason" with scenarios {
  set_time_limit(120s)
  with_tool(() => {
    verdicts = List.filled_by(300, seed => check_reason(draw(seed)))
    for words in ["enough blanks", "as little as", "as much as", "a multiple of", "no new set"] {
      expect verdicts.count(verdict => verdict.contains(words)) >= 5
    }
  })
}

// The text is "never", "always", or a fraction and a percentage, such as "1/9 (11.1%)".
fn check_chance(text: Str, ways: Int, rolls: Int) {
  if ways == 0 or ways == rolls {
    expect text == if ways == 0 { "never" } else { "always" }
    return
  }

  common = ways.gcd(rolls)
  percent = text.strip_prefix("{ways / common}/{rolls / common} (")?.strip_suffix("%)")?.to_float()
  expect percent is some(shown) and (shown - 100.0 * F64(ways) / F64(rolls)).abs() < 0.050001
}

test "the side effects under a set agree with listing every roll" (seed: Int) with scenarios {
  set_time_limit(120s)
  drawn = draw(seed)
  original = drawn.request.original
  most_dice = max(Int(original.size), drawn.request.count)
  var shown: List<(Text, Effect)> = [("at least one 1", :a_one)]
  if most_dice >= 3 { shown.insert(0, ("all alike", :all_alike)) }
  if most_dice >= 2 { shown.insert(0, ("doubles", :doubles)) }
  with_tool(() => {
    for set in printout_of(drawn.arguments).sets {
      expect set.effects.size == shown.size
      for at, (title, effect) in shown {
        (ways, rolls) = count_rolls(effect, set.dice)
        (ways_before, rolls_before) = count_rolls(effect, original)
        line = set.effects[at].trim().strip_prefix(title) else panic("the line names its effect")
        (now, some(change)) = line.trim().cut_text(", ") else panic("the line says what changed")
        check_chance(now, ways, rolls)
        if change == "as before" {
          expect ways * rolls_before == ways_before * rolls
        } else {
          (direction, some(before)) = change.cut_text(" from ") else panic("it says from what")
          check_chance(before, ways_before, rolls_before)
          rise = ways * rolls_before - ways_before * rolls
          expect rise != 0 and direction == if rise > 0 { "up" } else { "down" }
        }
      }
    }
  })
}

fn times(a: Terms, b: Terms) -> Terms {
  var product = Terms()
  for power, coefficient in a {
    for shift, scale in b {
      product.get_or_insert(power + shift, 0) += coefficient * scale
    }
  }

  product.retain((_, coefficient) => coefficient != 0)
  product
}

fn as_polynomial(terms: Terms) -> Polynomial {
  var coefficients = List.filled((terms.keys().max() else 0) + 1, 0)
  for power, coefficient in terms { coefficients[power] = coefficient }
  coefficients
}

test "the printed factors multiply back to the totals, and every unsplit one is named" (
  seed: Int,
  extra: List<SmallDie>,
) with scenarios {
  set_time_limit(120s)
  original = draw(seed).request.original + extra.first_items(2).map(die => die.with_at_most(6))
  var totals = Terms()
  for roll in every_roll(original) { totals.increment(roll.sum()) }
  words = original.map(die => die.map(label => "{label}").join(","))
  with_tool(() => {
    // With too few blanks, there's no search to wait for.
    printed = read_factoring(printout_of("{words.join(" ")} --shapes 1d2 --count 2").factoring)
    expect printed.totals == totals
    expect printed.scale.size == 1
    expect Set.of(printed.factors.map(factor => factor.name)).size == printed.factors.size

    var product = copy printed.scale, unsplit = List<Text>()
    for factor in printed.factors {
      expect factor.power >= 1
      for _ in 0..factor.power { product = times(product, factor.terms) }
      polynomial = as_polynomial(factor.terms)
      expect polynomial.size > 1
      if factor.name.strip_prefix("C")?.to_int() is some(order) {
        expect polynomial == cyclotomic(order)
      } else {
        // No die here is wider than 30, and no order above 120 has a degree that low.
        for order in 2..=120 { expect divide(polynomial, cyclotomic(order)) is none }
        unsplit.push(factor.name)
      }
    }

    expect product == totals
    if unsplit.is_empty() {
      expect printed.disclosure == "Every factor is cyclotomic, and none is left unsplit."
    } else {
      expect printed.disclosure.starts_with("Left unsplit: {unsplit.join(", ")}. ")
    }
  })
}

test "dice whose rolls can be counted aren't refused for what the search multiplies"
    with scenarios {
  set_time_limit(120s)
  with_tool(() => {
    expect verdict("14x5,10,15,20,25,30 --limit 1")
      == (0, "Stopped at 1 set. There are more: raise --limit to see them.")

    // A d2 leaves no common step, so all of the factors are regrouped.
    expect verdict("14x5,10,15,20,25,30 d2 --limit 1")
      == (0, "Stopped at 1 set. There are more: raise --limit to see them.")
    expect verdict("18x0,15")
      == (1, "Found no new set. Try other --shapes, another --count or wider limits.")
  })
}

test "--keep leaves the sets that keep a chance, and the limit counts only those" with scenarios {
  expected = """
    New sets of 2 dice from d6, numbered from 0 up, keeping doubles:

    Set 1
      d6    0 2 3 4 5 7
      d6    2 3 3 4 4 5
        doubles         1/6 (16.7%), as before
        at least one 1  never, down from 11/36 (30.6%)

    Found 1 new set, with exactly the original chance of every total.
    """

  expect_list("2d6 --min 0 --keep doubles --limit 1", exit_code: 0, expected)
}

test "--within includes a chance that's exactly that far off" with scenarios {
  expected = """
    New sets of 2 dice from d10, numbered from 0 up, keeping doubles within 2.0 points:

    Set 1
      d10   0 1 2 3 4 5 6 7 8 9
      d10   2 3 4 5 6 7 8 9 10 11
        doubles         2/25 (8.0%), down from 1/10 (10.0%)
        at least one 1  1/10 (10.0%), down from 19/100 (19.0%)

    Set 2
      d10   0 2 4 5 6 7 8 9 11 13
      d10   2 3 3 4 4 5 5 6 6 7
        doubles         2/25 (8.0%), down from 1/10 (10.0%)
        at least one 1  never, down from 19/100 (19.0%)

    Found 2 new sets, with exactly the original chance of every total.
    """

  expect_list("2d10 --min 0 --keep doubles --within 2", exit_code: 0, expected)
}

test "kept effects are named in their usual order, and always shown" with scenarios {
  expected = """
    New sets of 2 dice from d4, d9, numbered from 1 up, keeping alike and ones within 2.8 points:

    Set 1
      d4    1 2 4 5
      d9    1 2 3 3 4 5 5 6 7
        doubles         5/36 (13.9%), down from 1/6 (16.7%)
        all alike       5/36 (13.9%), down from 1/6 (16.7%)
        at least one 1  1/3 (33.3%), up from 11/36 (30.6%)

    Set 2
      d4    1 4 4 7
      d9    1 2 2 3 3 3 4 4 5
        doubles         5/36 (13.9%), down from 1/6 (16.7%)
        all alike       5/36 (13.9%), down from 1/6 (16.7%)
        at least one 1  1/3 (33.3%), up from 11/36 (30.6%)

    Found 2 new sets, with exactly the original chance of every total.
    """

  expect_list("2d6 --shapes d4,d9 --keep ones,alike --within 2.8", exit_code: 0, expected)
}

test "if no set is near enough, the report says what the nearest needs" with scenarios {
  expected = """
    New sets of 2 dice from d4, numbered from 1 up, keeping doubles within 6.2 points:

    Found no set that keeps that. The nearest needs --within 6.3.
    """

  expect_list("2d4 --keep doubles --within 6.2", exit_code: 1, expected)
}

test "--distinct shows each set once, on the fewest faces and then the earliest" with scenarios {
  expected = """
    New sets of 2 dice from 1d6, d12, numbered from 1 up, without copies:

    Set 1
      d6    1 2 2 3 3 4
      d12   1 1 3 3 4 4 5 5 6 6 8 8
        doubles         1/9 (11.1%), down from 1/6 (16.7%)
        at least one 1  11/36 (30.6%), as before

    Set 2
      d6    1 1 3 3 5 5
      d12   1 2 2 3 3 4 4 5 5 6 6 7
        doubles         5/36 (13.9%), down from 1/6 (16.7%)
        at least one 1  7/18 (38.9%), up from 11/36 (30.6%)

    Set 3
      d6    1 1 2 2 3 3
      d12   1 2 3 4 4 5 5 6 6 7 8 9
        doubles         1/12 (8.3%), down from 1/6 (16.7%)
        at least one 1  7/18 (38.9%), up from 11/36 (30.6%)

    Found 3 new sets, with exactly the original chance of every total.
    """

  expect_list("2d6 --shapes 1d6,d12 --distinct", exit_code: 0, expected)
}

test "--distinct combines with --keep and --limit" with scenarios {
  expected = """
    New sets of 2 dice from d4, d6, d8, d9, d10, d12, d18, d20, numbered from 0 up, keeping doubles, without copies:

    Set 1
      d6    0 2 3 4 5 7
      d6    2 3 3 4 4 5
        doubles         1/6 (16.7%), as before
        at least one 1  never, down from 11/36 (30.6%)

    Stopped at 1 set. There are more: raise --limit to see them.
    """

  expect_list(
    "2d6 --shapes d4,d6,d8,d10,d12,d20,d9,d18 --min 0 --keep doubles --distinct --limit 1",
    exit_code: 0,
    expected,
  )
}

test "--distinct says when there are only copies of the original" with scenarios {
  expected = """
    New sets of 2 dice from d12, numbered from 1 to 6, without copies:

    Found only copies of the original. Leave out --distinct to see them.
    """

  expect_list("2d6 --shapes d12 --max 6 --distinct", exit_code: 1, expected)
}

test "with --distinct, an empty full list keeps its own last line" with scenarios {
  with_tool(() => {
    for arguments in ["2d6 --max 7", "2d6 --shapes d8"] {
      expect verdict("{arguments} --distinct --keep ones") == verdict(arguments)
    }
  })
}

test "copies of the original pass --keep, but aren't the nearest with --distinct" with scenarios {
  with_tool(() => {
    expect printout_of("2d6 --shapes d12 --keep doubles").sets.map(set => set.dice)
      == [dice_of("2x1,1,2,2,3,3,4,4,5,5,6,6")]
    expect verdict("2d6 --shapes d12 --keep doubles --distinct")
      == (1, "Found no set that keeps that. The nearest needs --within 2.8.")
  })
}

// Narrows the printed full list by the model, and compares. Returns the report's last line.
fn check_narrowed(seed: Int) -> Text {
  narrowed = draw_narrowed(seed)
  request = narrowed.request
  full = printout_of("{draw(seed).arguments} --limit 1000000")
  var candidates = full.sets.map(set => set.dice)
  if request.distinct { candidates = without_copies(candidates, request.original) }
  passing = candidates.filter(set => is_near(set, request, request.within))
  if passing.is_empty() {
    printout = printout_of(narrowed.arguments)
    expect printout.sets.is_empty()
    if full.sets.is_empty() {
      expect printout.verdict == full.verdict
    } else if candidates.is_empty() {
      expect printout.verdict
        == "Found only copies of the original. Leave out --distinct to see them."
    } else {
      check_nearest(narrowed, printout.verdict, candidates)
    }

    return printout.verdict
  }

  for limit in Set.of([1, max(1, passing.size - 1), passing.size]) {
    printout = printout_of("{narrowed.arguments} --limit {limit}")
    expect printout.sets.map(set => set.dice) == passing.first_items(limit)
    expect printout.verdict.starts_with(
      if limit < passing.size {
        "Stopped at {limit.with_noun("set")}."
      } else {
        "Found {limit.with_noun("new set")},"
      }
    )
  }

  verdict(narrowed.arguments).1
}

// The --within that the member is told shows a set, and a tenth less shows none.
fn check_nearest(narrowed: Draw, last_line: Str, candidates: [List<Die>]) {
  figure = last_line.strip_prefix("Found no set that keeps that. The nearest needs --within ")
      ?.strip_suffix(".")
    else panic("the line gives the nearest")
  tenths = figure.replace(".", "").to_int() else panic("the figure has one decimal")
  expect candidates.any(set => is_near(set, narrowed.request, tenths))
  expect not candidates.any(set => is_near(set, narrowed.request, tenths - 1))

  less = tenths - 1
  expect verdict("{narrowed.arguments} --within {figure}").0 == 0
  expect verdict("{narrowed.arguments} --within {less / 10}.{less % 10}") == (1, last_line)
}

test "a narrowed list is exactly the sets of the full list that pass" (seed: Int) with scenarios {
  set_time_limit(120s)
  with_tool(() => { _ = check_narrowed(seed) })
}

test "drawn options meet every ending" with scenarios {
  set_time_limit(120s)
  with_tool(() => {
    verdicts = List.filled_by(200, seed => check_narrowed(seed))
    for words in ["Stopped", "every total", "no new set", "No set exists", "copies", "nearest"] {
      expect verdicts.count(verdict => verdict.contains(words)) >= 3
    }
  })
}

test "--csv prints a line for each die, and nothing else" with scenarios {
  expect_csv("2d6", ["1,d6,1,2,2,3,3,4", "1,d6,1,3,4,5,6,8"])
}

test "--csv gives dice that are alike a line each" with scenarios {
  expect_csv("4d6", [
    "1,d6,1,2,2,3,3,4", "1,d6,1,2,3,4,5,6", "1,d6,1,2,3,4,5,6", "1,d6,1,3,4,5,6,8",
    "2,d6,1,2,2,3,3,4", "2,d6,1,2,2,3,3,4", "2,d6,1,3,4,5,6,8", "2,d6,1,3,4,5,6,8",
  ])
}

test "--csv combines with the other options, and doesn't pad short lines" with scenarios {
  expect_csv("2d6 --min 0 --shapes d4,d6,d8,d9,d10,d12,d18,d20 --keep doubles --distinct", [
    "1,d6,0,2,3,4,5,7", "1,d6,2,3,3,4,4,5",
    "2,d4,2,2,5,5", "2,d18,0,1,1,2,2,2,3,3,3,4,4,4,5,5,5,6,6,7",
  ])
}

test "--csv writes negative numbers" with scenarios {
  expect_csv("2x-1,0,1 --min -2", ["1,d3,-2,-1,0", "1,d3,0,1,2"])
}

test "--csv writes no thousands separators" with scenarios {
  expect_csv("2x1000..1003 --min 1000", ["1,d4,1000,1001,1001,1002", "1,d4,1000,1002,1002,1004"])
}

test "--csv says on standard error that the list was cut short" with scenarios {
  stderr = "Stopped at 1 set. There are more: raise --limit to see them.\n"
  expect_csv("2d6 --min 0 --limit 1", ["1,d6,1,2,2,3,3,4", "1,d6,1,3,4,5,6,8"], stderr)
}

test "--csv discloses an unsplit factor on standard error" with scenarios {
  stderr = "  U1 = 2 + x\n"
    + "Left unsplit: U1. A factor that isn't cyclotomic is kept whole,\n"
    + "so any set that needs a part of one is missed.\n"
  expect_csv("1,1,2 d4 --shapes 1d2,1d6 --max 3", ["1,d2,1,3", "1,d6,1,1,2,2,2,3"], stderr)
}

test "with no set, --csv leaves the file empty and says why on standard error" with scenarios {
  with_tool(() => {
    for (arguments, line) in [
      ("2d6 --max 7", "Found no new set. Try other --shapes, another --count or wider limits."),
      ("2d4 --keep doubles", "Found no set that keeps that. The nearest needs --within 6.3."),
      (
        "2d6 --shapes d12 --max 6 --distinct",
        "Found only copies of the original. Leave out --distinct to see them.",
      ),
    ] {
      expect run_command("{arguments} --csv") == CommandResult { exit_code: 1, stderr: "{line}\n" }
    }
  })
}

// Retypes the usual report as a member would, and compares. Returns what --csv warned of.
fn check_csv(seed: Int) -> Text {
  drawn = if seed % 2 == 0 { draw(seed) } else { draw_narrowed(seed) }
  arguments = drawn.arguments + ["", " --limit 2", " --limit 1000000"][seed.floor_mod(3)]
  usual = printout_of(arguments)
  var stdout = ""
  for at, set in usual.sets {
    for die in set.as_printed {
      stdout.add("{at + 1},d{die.size},{die.map(label => "{label}").join(",")}\n")
    }
  }

  var warnings = List<Text>()
  if usual.factoring.find_where(line => line.starts_with("  U1 = ")) is some(first) {
    warnings.extend(usual.factoring[first..])
  }

  if not usual.verdict.ends_with("chance of every total.") { warnings.push(usual.verdict) }
  stderr = warnings.map(line => "{line}\n").join("")
  expect run_command("{arguments} --csv")
    == CommandResult { exit_code: if usual.sets.is_empty() { 1 } else { 0 }, stdout, stderr }
  stderr
}

test "--csv has exactly the usual report's dice, and its warnings" (seed: Int) with scenarios {
  set_time_limit(120s)
  with_tool(() => { _ = check_csv(seed) })
}

test "drawn requests for --csv meet every warning, and none" with scenarios {
  set_time_limit(120s)
  with_tool(() => {
    warnings = List.filled_by(300, seed => check_csv(seed))
    expect warnings.count(warning => warning.is_empty()) >= 3
    for words in ["Stopped", "missed.\nStopped", "missed.\nFound", "No set", "copies", "nearest"] {
      expect warnings.count(warning => warning.contains(words)) >= 1
    }
  })
}

test "single digits find no set for a role-playing set, and --csv says so" with scenarios {
  stderr = "Found no new set. Try other --shapes, another --count or wider limits.\n"
  with_tool(() => {
    expect run_command("d4 d6 d8 d10 d12 d20 --min 0 --max 9 --count 14 --csv")
      == CommandResult { exit_code: 1, stderr }
  })
}

test "money dice have Sicherman's numbers with more zeros" with scenarios {
  expect_csv("2x10000,20000,30000,40000,50000,60000 --min 10000", [
    "1,d6,10000,20000,20000,30000,30000,40000", "1,d6,10000,30000,40000,50000,60000,80000",
  ])
}

test "--keep ones shows the first set that passes for a role-playing set" with scenarios {
  set_time_limit(120s)
  expected = """
    New sets of 7 dice from d4, d6, d8, d10, d12, d20, d100, numbered from 1 up, keeping ones:

    Set 1
      d4    1 2 3 4
      d6    1 2 3 4 5 6
      d8    1 2 3 4 5 6 7 8
      d10   1 2 3 4 5 6 7 8 9 10
      d12   1 2 3 4 5 6 7 8 9 10 11 12
      d20   1 2 3 4 6 7 8 9 11 12 13 14 16 17 18 19 21 22 23 24
      d100  1 2 3 4 5 5 6 7 8 9 9 10 11 12 13 13 14 15 16 17 17 18 19 20 21 26 27 28 29 30 30 31 32 33 34 34 35 36 37 38 38 39 40 41 42 42 43 44 45 46 51 52 53 54 55 55 56 57 58 59 59 60 61 62 63 63 64 65 66 67 67 68 69 70 71 76 77 78 79 80 80 81 82 83 84 84 85 86 87 88 88 89 90 91 92 92 93 94 95 96
        doubles         1207/1536 (78.6%), down from 1271/1600 (79.4%)
        all alike       1/11520000 (under 0.1%), as before
        at least one 1  589489/1024000 (57.6%), as before

    Stopped at 1 set. There are more: raise --limit to see them.
    """

  with_tool(() => {
    outcome = run_command("d4 d6 d8 d10 d12 d20 d100 --keep ones --limit 1")
    expect outcome.exit_code == 0 and outcome.stdout.ends_with("unsplit.\n\n{expected}\n")
  })
}
