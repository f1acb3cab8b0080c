// The sets that the report lists, and where --limit cuts them off.
import server/scenarios { CommandResult, run_command }
import ../draws { draw }
import ../helpers { dice_of, rolls_alike }
import ../main { expect_csv, printout_of, verdict, with_tool }
import ../model { every_new_set }

test "the dice as printed roll the original totals" with scenarios {
  with_tool(() => {
    (original, count) = each(("4d4", 10), ("d4 d6", 10), ("3x-1,0,1", 8), ("1,1,2 d8", 10))
    sets = printout_of("{original} --shapes d3,d4,1d6,d8 --min -2 --limit 10").sets
    expect sets.size == count
    for set in sets { expect rolls_alike(set.dice, dice_of(original)) }
  })
}

test "every printed set is right and new, and none is missing unless a factor is unsplit" (
  seed: Int,
) with scenarios {
  set_time_limit(120s)
  drawn = draw(seed)
  allowed = Set.of(every_new_set(drawn.request))
  with_tool(() => {
    printout = printout_of("{drawn.arguments} --limit 1000000")
    sets = printout.sets.map(set => set.dice)
    expect sets.all(set => allowed.has(set)) and Set.of(sets).size == sets.size
    expect sets.size == allowed.size
      or printout.factoring.any(line => line.starts_with("Left unsplit"))
    for set in sets.first_items(5) { expect rolls_alike(set, drawn.request.original) }
  })
}

test "each grouping is listed once, before the sets that only raise and lower its dice"
    with scenarios {
  expected = """
    Original: totals 1 to 20, in 20 rolls
      d20   1 2 3 4 5 6 7 8 9 10 11 12 13 14 15 16 17 18 19 20

    Totals = x + x^2 + x^3 + x^4 + x^5 + x^6 + x^7 + x^8 + x^9 + x^10 + x^11 + x^12 + x^13 + x^14 + x^15 + x^16 + x^17 + x^18 + x^19 + x^20
           = x * C2 * C4 * C5 * C10 * C20
      C2 = 1 + x
      C4 = 1 + x^2
      C5 = 1 + x + x^2 + x^3 + x^4
      C10 = 1 - x + x^2 - x^3 + x^4
      C20 = 1 - x^2 + x^4 - x^6 + x^8
    Every factor is cyclotomic, and none is left unsplit.

    New sets of 2 dice from d4, d10, numbered from 0 to 12:

    Set 1
      d4    1 2 11 12
      d10   0 0 2 2 4 4 6 6 8 8
        doubles         1/20 (5.0%), up from never
        at least one 1  1/4 (25.0%), up from 1/20 (5.0%)

    Set 2
      d4    0 0 10 10
      d10   1 2 3 4 5 6 7 8 9 10
        doubles         1/20 (5.0%), up from never
        at least one 1  1/10 (10.0%), up from 1/20 (5.0%)

    Set 3
      d10   0 0 0 0 0 10 10 10 10 10
      d10   1 2 3 4 5 6 7 8 9 10
        doubles         1/20 (5.0%), up from never
        at least one 1  1/10 (10.0%), up from 1/20 (5.0%)

    Set 4
      d4    0 1 10 11
      d10   1 1 3 3 5 5 7 7 9 9
        doubles         1/20 (5.0%), up from never
        at least one 1  2/5 (40.0%), up from 1/20 (5.0%)

    Set 5
      d4    1 1 11 11
      d10   0 1 2 3 4 5 6 7 8 9
        doubles         1/20 (5.0%), up from never
        at least one 1  11/20 (55.0%), up from 1/20 (5.0%)

    Set 6
      d10   0 1 2 3 4 5 6 7 8 9
      d10   1 1 1 1 1 11 11 11 11 11
        doubles         1/20 (5.0%), up from never
        at least one 1  11/20 (55.0%), up from 1/20 (5.0%)

    Found 6 new sets, with exactly the original chance of every total.
    """

  with_tool(() => {
    expect run_command("d20 --shapes d4,d10 --count 2 --min 0 --max 12")
      == CommandResult { stdout: "{expected}\n" }
  })
}

test "money dice have Sicherman's numbers with more zeros" with scenarios {
  expect_csv("2x10000,20000,30000,40000,50000,60000 --min 10000", [
    "1,d6,10000,20000,20000,30000,30000,40000", "1,d6,10000,30000,40000,50000,60000,80000",
  ])
}

test "dice whose rolls can be counted aren't refused for what the search multiplies"
    with scenarios {
  set_time_limit(120s)
  with_tool(() => {
    expect verdict("14x5,10,15,20,25,30 --limit 1")
      == (0, "Stopped at 1 set. There are more: raise --limit to see them.")

    // A d2 leaves no common step, so all of the factors are regrouped.
    expect verdict("14x5,10,15,20,25,30 d2 --limit 1")
      == (0, "Stopped at 1 set. There are more: raise --limit to see them.")
    expect verdict("18x0,15")
      == (1, "Found no new set. Try other --shapes, another --count or wider limits.")
  })
}

test "says when the list is cut short" with scenarios {
  with_tool(() => {
    printed = run_command("2d8 --limit 2").stdout
    expect printed.count("\nSet ") == 2
    expect printed.ends_with("Stopped at 2 sets. There are more: raise --limit to see them.\n")
  })
}

test "the report says Stopped if a set is left out, and Found if none is" (seed: Int)
    with scenarios {
  set_time_limit(120s)
  arguments = draw(seed).arguments
  with_tool(() => {
    all = printout_of("{arguments} --limit 1000000").sets
    if all.is_empty() { return }
    for limit in Set.of([1, 20, all.size / 2, all.size - 1, all.size, all.size + 1]) {
      if limit == 0 { continue }
      printout = printout_of(if limit == 20 { arguments } else { "{arguments} --limit {limit}" })
      expect printout.sets == all.first_items(limit)
      expect printout.verdict
        == if limit < all.size {
          "Stopped at {limit.with_noun("set")}. There are more: raise --limit to see them."
        } else {
          "Found {all.size.with_noun("new set")}, with exactly the original chance of every total."
        }
    }
  })
}
