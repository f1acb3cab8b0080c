fn choices(blanks: [(Int, Int)], count: Int, weight: Int) -> List<List<Int>> {
  var found = List<List<Int>>()
  for_each_choice(Map.of_pairs(blanks), count, weight, choice => found.push(choice))
  found
}

test "chooses only blanks that can give the chances, smallest first" {
  expect choices([(12, 1), (4, 2), (6, 2), (9, 2)], count: 2, weight: 36)
    == [[6, 6], [4, 9], [6, 12], [9, 12]]
  expect choices([(6, 1)], count: 2, weight: 6) == []
}

test "gives up quickly on a large box of unsuitable blanks" {
  expect choices(List.filled_by(20, at => (Int(at) + 2, 30)), count: 30, weight: 23) == []
}
