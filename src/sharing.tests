import ./blanks { for_each_choice }
import ./draws { draw }
import ./factoring { factor_in_steps, factor_totals }
import ./groupings { for_each_grouping }
import ./helpers { dice_of }
import ./patterns { find_patterns }

fn may_fit(original: Str, shapes: [Int], width: Int, count: Int) -> Bool {
  factoring = factor_totals(dice_of(original))
  may_share_out(factoring, find_patterns(factoring, shapes, width), count)
}

test "a d20's factors need a die that's 10 wide, and then one more die" {
  expect not may_fit("d20", [4, 20], width: 9, count: 14)
  expect not may_fit("d20", [4, 20], width: 10, count: 1)
  expect may_fit("d20", [4, 20], width: 10, count: 2)
}

test "a look that runs out of tries doesn't rule a set out" {
  factoring = factor_totals(dice_of("d20"))
  patterns = find_patterns(factoring, [20], width: 10)
  var look = QuickLook {
    patterns,
    holders: List.filled(factoring.factors.size, [0]),
    widest: 10,
    tries: most_tries,
  }

  expect look.may_use_up(factoring.powers, factoring.width(), count: 2)
}

type Width = Int where 0 <= it <= 20

test "small dice may be shared out just if some choice of unlimited blanks has a grouping" (
  seed: Int,
  width: Width,
) {
  set_time_limit(120s)
  request = draw(seed).request
  factoring = factor_in_steps(request.original, step: 1)
  patterns = find_patterns(factoring, request.blanks.keys(), width)
  unlimited = Map.of(request.blanks.keys(), faces => (faces, Int(request.count)))
  var has_grouping = false
  for_each_choice(unlimited, request.count, factoring.weight(), shapes => {
    for_each_grouping(factoring, patterns, shapes, forecast: none, _ => { has_grouping = true })
  })

  expect may_share_out(factoring, patterns, request.count) == has_grouping
}
