import ./factoring { factor_totals }
import ./helpers { dice_of }
import ./model { are_copies }

fn groupings(original: Str, shapes: [Int]) -> List<List<Die>> {
  factoring = factor_totals(dice_of(original))
  var found = List<List<Die>>()
  patterns = find_patterns(factoring, shapes, width: 100)
  for_each_grouping(
    factoring,
    patterns,
    shapes,
    forecast: none,
    grouping => found.push(grouping.dice.sorted()),
  )
  found.sorted()
}

test "two cubes are the usual pair or Sicherman's" {
  expect groupings("2d6", [6, 6]) == [dice_of("0,1,1,2,2,3 0,2,3,4,5,7"), dice_of("2x0..5")]
}

test "finds the known number of pairs for each Platonic solid, the usual pair among them" {
  for (faces, pairs) in [(4, 2), (6, 2), (8, 4), (12, 8), (20, 8)] {
    expect groupings("2d{faces}", [faces, faces]).size == pairs
  }
}

test "one blank takes every factor, if it has the faces" {
  expect groupings("2d2", [4]) == [dice_of("0,1,1,2")]
  expect groupings("2d2", [6]) == []
}

test "a grouping is called swapped just if it's an earlier one with two dice on each other's blanks" {
  original = each("2d6", "2d4 d6", "d12")
  shapes = [4, 6, 12]
  factoring = factor_totals(dice_of(original))
  patterns = find_patterns(factoring, shapes, width: 100)
  var earlier = List<List<Die>>(), swapped = 0
  for_each_grouping(factoring, patterns, shapes, forecast: none, grouping => {
    set = grouping.dice
    expect grouping.is_swapped
      == earlier.any(other => are_copies(set, other) and set.any(die => other.has(die)))
    if grouping.is_swapped { swapped += 1 }
    earlier.push(set)
  })

  expect swapped > 0
}
