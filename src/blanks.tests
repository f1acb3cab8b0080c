import ./draws { draw }
import ./model { every_choice_of_blanks }

fn choices(blanks: [(Int, Int)], count: Int, weight: Int) -> List<List<Int>> {
  var found = List<List<Int>>()
  for_each_choice(Map.of_pairs(blanks), count, weight, choice => found.push(choice))
  found
}

test "chooses only blanks that can give the chances, smallest first" {
  expect choices([(12, 1), (4, 2), (6, 2), (9, 2)], count: 2, weight: 36)
    == [[6, 6], [4, 9], [6, 12], [9, 12]]
  expect choices([(6, 1)], count: 2, weight: 6) == []
}

test "gives up quickly on a large box of unsuitable blanks" {
  expect choices(List.filled_by(20, at => (Int(at) + 2, 30)), count: 30, weight: 23) == []
}

type Weight = Int where 1 <= it <= 200

test "a drawn box gives each suitable choice once, with larger blanks later" (
  seed: Int,
  weight: Weight,
) {
  request = draw(seed).request
  var expected = List<List<Int>>()
  for choice in every_choice_of_blanks(request) {
    var rolls = 1
    for faces in choice { rolls *= faces }
    if rolls % weight == 0 { expected.push(choice.sorted()) }
  }

  box = request.blanks.map((faces, quantity) => (faces, quantity))
  expect choices(box, request.count, weight) == expected.sorted_by(choice => choice.reversed())
}
