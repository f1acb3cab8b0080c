import random
import ./draws { draw }
import ./helpers { dice_of }
import ./model { every_choice_of_blanks }

fn choices(blanks: [(Int, Int)], count: Int, weight: Int) -> List<List<Int>> {
  var found = List<List<Int>>()
  for_each_choice(Map.of_pairs(blanks), count, weight, choice => found.push(choice))
  found
}

test "chooses only blanks that can give the chances, smallest first" {
  expect choices([(12, 1), (4, 2), (6, 2), (9, 2)], count: 2, weight: 36)
    == [[6, 6], [4, 9], [6, 12], [9, 12]]
  expect choices([(6, 1)], count: 2, weight: 6) == []
}

test "gives up quickly on a large box of unsuitable blanks" {
  expect choices(List.filled_by(20, at => (Int(at) + 2, 30)), count: 30, weight: 23) == []
}

test "a blank is of use only while smaller ones that would do can run out" {
  box = Map.of_pairs([(20, 2), (12, 2), (8, 2), (6, 1), (4, 2), (18, 2), (9, 1)])
  expect smallest_blanks(box, count: 2, Set.of([2, 4])) == Map.of_pairs([(4, 2)])
  expect smallest_blanks(box, count: 2, Set.of([6])) == Map.of_pairs([(6, 1), (12, 2)])
  expect smallest_blanks(box, count: 2, Set.of([3, 5])) == Map.of_pairs([(6, 1), (9, 1), (20, 2)])
}

type Weight = Int where 1 <= it <= 200

test "a drawn box gives each suitable choice once, with larger blanks later" (
  seed: Int,
  weight: Weight,
) {
  request = draw(seed).request
  var expected = List<List<Int>>()
  for choice in every_choice_of_blanks(request) {
    var rolls = 1
    for faces in choice { rolls *= faces }
    if rolls % weight == 0 { expected.push(choice.sorted()) }
  }

  box = request.blanks.map((faces, quantity) => (faces, quantity))
  expect choices(box, request.count, weight) == expected.sorted_by(choice => choice.reversed())
}

// Whether dice with these weights can each have one of the blanks.
fn can_share(weights: [Int], shapes: [Int]) -> Bool {
  weight = weights.first() else return true
  any at in 0..shapes.size {
    shapes[at] % weight == 0 and can_share(weights[1..], shapes[..at] + shapes[at + 1..])
  }
}

test "a set is on the smallest blanks just if no choice that suits it has fewer faces" (seed: Int) {
  var rng = random.new(seed)
  request = draw(seed).request
  all = every_choice_of_blanks(request)
  for shapes in all {
    weights = shapes.map(faces => faces.gcd(rng.between(1, 60)))
    set: List<Die> = List.filled_by(shapes.size, at => {
      List.filled_by(Size(shapes[at]), face => face * weights[at] / shapes[at])
    })

    expect is_on_smallest_blanks(set, request.blanks)
      == not all.any(other => other.sum() < shapes.sum() and can_share(weights, other))
  }
}

test "a die may move to a larger blank, to let another move to a smaller one" {
  box = Map.of_pairs([(4, 1), (6, 1), (12, 1)])
  expect not is_on_smallest_blanks(dice_of("0,0,1,1 0,0,0,1,1,1,2,2,2,3,3,3"), box)
  expect is_on_smallest_blanks(dice_of("0..3 0,0,0,1,1,1,2,2,2,3,3,3"), box)
}
