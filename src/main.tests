// These tests run the real main on a simulated machine.
import server/scenarios { CommandResult, run_command }
import ./cyclotomic { cyclotomic }
import ./draws { Draw, draw, draw_narrowed }
import ./effects { Effect }
import ./helpers { SmallDie, count_rolls, dice_of, every_roll, rolls_alike }
import ./model {
  every_choice_of_blanks, every_new_set, every_set, is_near, rolls_needed, without_copies,
}
import ./polynomial { Polynomial, divide }
import ./printout { Printout, Terms, read_factoring, read_printout }

pub fn with_tool(scene: fn()) { scenarios.run(main, autostart: false, scene) }

// The exit code and the report's last line.
pub fn verdict(arguments: Str) -> (Int, Text) {
  outcome = run_command(arguments)
  (outcome.exit_code, outcome.stdout.lines().last() else "")
}

// Runs the command, and checks that its exit code says whether it printed a set.
pub fn printout_of(arguments: Str) -> Printout {
  outcome = run_command(arguments)
  printout = read_printout(outcome.stdout)
  expect (outcome.exit_code, outcome.stderr) == (if printout.sets.is_empty() { 1 } else { 0 }, "")
  printout
}

// Checks the report from its "New sets" line on. What comes before depends only on the original
// dice, which are the first argument.
pub fn expect_list(arguments: Str, exit_code: u8, expected: Str) {
  with_tool(() => {
    (opening, _) = run_command(arguments.cut(' ').0).stdout.cut_text("New sets")
    expect run_command(arguments) == CommandResult { exit_code, stdout: "{opening}{expected}\n" }
  })
}

// Checks a run with --csv that finds sets.
pub fn expect_csv(arguments: Str, lines: [Text], stderr: Str = "") {
  stdout = lines.map(line => "{line}\n").join("")
  with_tool(() => {
    expect run_command("{arguments} --csv") == CommandResult { stdout, stderr }
  })
}

test "shows the factors, and discloses each that's left unsplit" with scenarios {
  with_tool(() => {
    split = run_command("2d6").stdout
    expect split.contains("= x^2 * C2^2 * C3^2 * C6^2\n") and not split.contains("Left unsplit")

    unsplit = run_command("1,1,2 1,2,4 1,1,2,2").stdout
    expect unsplit.contains("= 2x^3 * C2 * U1 * U2\n")
    expect unsplit.contains("  U1 = 2 + x\n  U2 = 1 + x + x^3\nLeft unsplit: U1, U2.")
  })
}

test "says when the list is cut short" with scenarios {
  with_tool(() => {
    printed = run_command("2d8 --limit 2").stdout
    expect printed.count("\nSet ") == 2
    expect printed.ends_with("Stopped at 2 sets. There are more: raise --limit to see them.\n")
  })
}

test "says why there's no set" with scenarios {
  with_tool(() => {
    for (arguments, reason) in [
      ("2d6 --shapes 1d6", "there aren't enough blanks for 2 dice"),
      ("2d6 --count 3", "3 dice can't total as little as 2"),
      ("2d6 --max 5", "2 dice can't total as much as 12"),
      ("2d6 --shapes d8,d20", "multiply to a multiple of 36"),
      ("2d6 --max 7", "Found no new set"),
    ] {
      (code, last_line) = verdict(arguments)
      expect code == 1 and last_line.contains(reason)
    }
  })
}

test "the whole report for two cubes" with scenarios {
  expected = """
    Original: totals 2 to 12, in 36 rolls
      2d6   1 2 3 4 5 6

    Totals = x^2 + 2x^3 + 3x^4 + 4x^5 + 5x^6 + 6x^7 + 5x^8 + 4x^9 + 3x^10 + 2x^11 + x^12
           = x^2 * C2^2 * C3^2 * C6^2
      C2 = 1 + x
      C3 = 1 + x + x^2
      C6 = 1 - x + x^2
    Every factor is cyclotomic, and none is left unsplit.

    New sets of 2 dice from d6, numbered from 1 up:

    Set 1
      d6    1 2 2 3 3 4
      d6    1 3 4 5 6 8
        doubles         1/9 (11.1%), down from 1/6 (16.7%)
        at least one 1  11/36 (30.6%), as before

    Found 1 new set, with exactly the original chance of every total.
    """

  with_tool(() => {
    expect run_command("2d6") == CommandResult { stdout: "{expected}\n" }
  })
}

test "three dice also show how often all are alike" with scenarios {
  with_tool(() => {
    expect run_command("3d6").stdout.contains("all alike       1/54 (1.9%), down from 1/36 (2.8%)")
  })
}

test "the dice as printed roll the original totals" with scenarios {
  with_tool(() => {
    (original, count) = each(("4d4", 10), ("d4 d6", 10), ("3x-1,0,1", 8), ("1,1,2 d8", 10))
    sets = printout_of("{original} --shapes d3,d4,1d6,d8 --min -2 --limit 10").sets
    expect sets.size == count
    for set in sets { expect rolls_alike(set.dice, dice_of(original)) }
  })
}

test "every printed set is right and new, and none is missing unless a factor is unsplit" (
  seed: Int,
) with scenarios {
  set_time_limit(120s)
  drawn = draw(seed)
  allowed = Set.of(every_new_set(drawn.request))
  with_tool(() => {
    printout = printout_of("{drawn.arguments} --limit 1000000")
    sets = printout.sets.map(set => set.dice)
    expect sets.all(set => allowed.has(set)) and Set.of(sets).size == sets.size
    expect sets.size == allowed.size
      or printout.factoring.any(line => line.starts_with("Left unsplit"))
    for set in sets.first_items(5) { expect rolls_alike(set, drawn.request.original) }
  })
}

test "the report says Stopped if a set is left out, and Found if none is" (seed: Int)
    with scenarios {
  set_time_limit(120s)
  arguments = draw(seed).arguments
  with_tool(() => {
    all = printout_of("{arguments} --limit 1000000").sets
    if all.is_empty() { return }
    for limit in Set.of([1, 20, all.size / 2, all.size - 1, all.size, all.size + 1]) {
      if limit == 0 { continue }
      printout = printout_of(if limit == 20 { arguments } else { "{arguments} --limit {limit}" })
      expect printout.sets == all.first_items(limit)
      expect printout.verdict
        == if limit < all.size {
          "Stopped at {limit.with_noun("set")}. There are more: raise --limit to see them."
        } else {
          "Found {all.size.with_noun("new set")}, with exactly the original chance of every total."
        }
    }
  })
}

// Each reason that the report could truthfully give for there being no set.
fn true_reasons(request: Request) -> List<Text> {
  dice = request.count.with_noun("die", "dice")
  totals = every_roll(request.original).map(roll => roll.sum()).sorted()
  (low, high) = (totals[0], totals[totals.size - 1])
  choices = every_choice_of_blanks(request)
  var reasons = List<Text>()
  if choices.is_empty() { reasons.push("there aren't enough blanks for {dice}.") }
  if List.filled(request.count, request.min).sum() > low {
    reasons.push("{dice} can't total as little as {low}.")
  }

  if request.max is some(top) and List.filled(request.count, top).sum() < high {
    reasons.push("{dice} can't total as much as {high}.")
  }

  if not choices.is_empty()
      and choices.all(shapes => rolls_needed(request.original, shapes) is none) {
    var fewest_rolls = 1
    while rolls_needed(request.original, [fewest_rolls]) is none { fewest_rolls += 1 }
    reasons.push("the numbers of faces have to multiply to a multiple of {fewest_rolls}.")
  }

  reasons
}

// Returns the report's last line.
fn check_reason(drawn: Draw) -> Text {
  printout = printout_of("{drawn.arguments} --limit 1")
  reasons = true_reasons(drawn.request)
  if printout.verdict.strip_prefix("No set exists: ") is some(given) {
    expect reasons.any(reason => given.starts_with(reason))

    // This promise is flat, so an unsplit factor is no excuse, and the original is a set too.
    expect every_set(drawn.request).is_empty()
  } else {
    expect reasons.is_empty()
    expect printout.verdict.starts_with("Found no new set.") == printout.sets.is_empty()
  }

  printout.verdict
}

test "No set exists is true, and so is the reason given" (seed: Int) with scenarios {
  set_time_limit(120s)
  with_tool(() => { _ = check_reason(draw(seed)) })
}

test "drawn requests meet every reason" with scenarios {
  set_time_limit(120s)
  with_tool(() => {
    verdicts = List.filled_by(300, seed => check_reason(draw(seed)))
    for words in ["enough blanks", "as little as", "as much as", "a multiple of", "no new set"] {
      expect verdicts.count(verdict => verdict.contains(words)) >= 5
    }
  })
}

// The text is "never", "always", or a fraction and a percentage, such as "1/9 (11.1%)".
fn check_chance(text: Str, ways: Int, rolls: Int) {
  if ways == 0 or ways == rolls {
    expect text == if ways == 0 { "never" } else { "always" }
    return
  }

  common = ways.gcd(rolls)
  percent = text.strip_prefix("{ways / common}/{rolls / common} (")?.strip_suffix("%)")?.to_float()
  expect percent is some(shown) and (shown - 100.0 * F64(ways) / F64(rolls)).abs() < 0.050001
}

test "the side effects under a set agree with listing every roll" (seed: Int) with scenarios {
  set_time_limit(120s)
  drawn = draw(seed)
  original = drawn.request.original
  most_dice = max(Int(original.size), drawn.request.count)
  var shown: List<(Text, Effect)> = [("at least one 1", :a_one)]
  if most_dice >= 3 { shown.insert(0, ("all alike", :all_alike)) }
  if most_dice >= 2 { shown.insert(0, ("doubles", :doubles)) }
  with_tool(() => {
    for set in printout_of(drawn.arguments).sets {
      expect set.effects.size == shown.size
      for at, (title, effect) in shown {
        (ways, rolls) = count_rolls(effect, set.dice)
        (ways_before, rolls_before) = count_rolls(effect, original)
        line = set.effects[at].trim().strip_prefix(title) else panic("the line names its effect")
        (now, some(change)) = line.trim().cut_text(", ") else panic("the line says what changed")
        check_chance(now, ways, rolls)
        if change == "as before" {
          expect ways * rolls_before == ways_before * rolls
        } else {
          (direction, some(before)) = change.cut_text(" from ") else panic("it says from what")
          check_chance(before, ways_before, rolls_before)
          rise = ways * rolls_before - ways_before * rolls
          expect rise != 0 and direction == if rise > 0 { "up" } else { "down" }
        }
      }
    }
  })
}

fn times(a: Terms, b: Terms) -> Terms {
  var product = Terms()
  for power, coefficient in a {
    for shift, scale in b {
      product.get_or_insert(power + shift, 0) += coefficient * scale
    }
  }

  product.retain((_, coefficient) => coefficient != 0)
  product
}

fn as_polynomial(terms: Terms) -> Polynomial {
  var coefficients = List.filled((terms.keys().max() else 0) + 1, 0)
  for power, coefficient in terms { coefficients[power] = coefficient }
  coefficients
}

test "the printed factors multiply back to the totals, and every unsplit one is named" (
  seed: Int,
  extra: List<SmallDie>,
) with scenarios {
  set_time_limit(120s)
  original = draw(seed).request.original + extra.first_items(2).map(die => die.with_at_most(6))
  var totals = Terms()
  for roll in every_roll(original) { totals.increment(roll.sum()) }
  words = original.map(die => die.map(label => "{label}").join(","))
  with_tool(() => {
    // With too few blanks, there's no search to wait for.
    printed = read_factoring(printout_of("{words.join(" ")} --shapes 1d2 --count 2").factoring)
    expect printed.totals == totals
    expect printed.scale.size == 1
    expect Set.of(printed.factors.map(factor => factor.name)).size == printed.factors.size

    var product = copy printed.scale, unsplit = List<Text>()
    for factor in printed.factors {
      expect factor.power >= 1
      for _ in 0..factor.power { product = times(product, factor.terms) }
      polynomial = as_polynomial(factor.terms)
      expect polynomial.size > 1
      if factor.name.strip_prefix("C")?.to_int() is some(order) {
        expect polynomial == cyclotomic(order)
      } else {
        // No die here is wider than 30, and no order above 120 has a degree that low.
        for order in 2..=120 { expect divide(polynomial, cyclotomic(order)) is none }
        unsplit.push(factor.name)
      }
    }

    expect product == totals
    if unsplit.is_empty() {
      expect printed.disclosure == "Every factor is cyclotomic, and none is left unsplit."
    } else {
      expect printed.disclosure.starts_with("Left unsplit: {unsplit.join(", ")}. ")
    }
  })
}

test "dice whose rolls can be counted aren't refused for what the search multiplies"
    with scenarios {
  set_time_limit(120s)
  with_tool(() => {
    expect verdict("14x5,10,15,20,25,30 --limit 1")
      == (0, "Stopped at 1 set. There are more: raise --limit to see them.")

    // A d2 leaves no common step, so all of the factors are regrouped.
    expect verdict("14x5,10,15,20,25,30 d2 --limit 1")
      == (0, "Stopped at 1 set. There are more: raise --limit to see them.")
    expect verdict("18x0,15")
      == (1, "Found no new set. Try other --shapes, another --count or wider limits.")
  })
}

test "single digits find no set for a role-playing set, and --csv says so" with scenarios {
  stderr = "Found no new set. Try other --shapes, another --count or wider limits.\n"
  with_tool(() => {
    expect run_command("d4 d6 d8 d10 d12 d20 --min 0 --max 9 --count 14 --csv")
      == CommandResult { exit_code: 1, stderr }
  })
}

test "money dice have Sicherman's numbers with more zeros" with scenarios {
  expect_csv("2x10000,20000,30000,40000,50000,60000 --min 10000", [
    "1,d6,10000,20000,20000,30000,30000,40000", "1,d6,10000,30000,40000,50000,60000,80000",
  ])
}
