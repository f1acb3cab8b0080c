import ./factoring { factor_totals }
import ./helpers { SmallDie, dice_of, rolls_alike }
import ./model { every_new_set, rising_lists }

fn request_for(original: Str, blanks: [(Int, Int)], count: Int, min: Int, max: Int?) -> Request {
  Request { original: dice_of(original), blanks: Map.of_pairs(blanks), count, min, max }
}

fn offered(request: Request, wanted: Int = 100_000) -> List<List<Die>> {
  find_offers(request, factor_totals(request.original), wanted).sets.keys()
}

// Tries every number on every face. This only suits tiny dice, but it checks the model too.
fn by_brute_force(request: Request) -> List<List<Die>> {
  top = request.max else panic("the model needs a highest number")
  var all_dice = List<Die>()
  for faces, _ in request.blanks {
    for labels in rising_lists(faces, request.min, top) { all_dice.push(labels) }
  }

  var found = List<List<Die>>()
  for picks in rising_lists(request.count, 0, all_dice.size - 1) {
    if picks.sum(at => all_dice[at][0]) != request.original.sum(die => die[0]) { continue }
    set: List<Die> = picks.map(at => all_dice[at]).sorted()
    fits = set.all(die => set.count(other => other.size == die.size) <= request.blanks[die.size])
    if fits and set != request.original.sorted() and rolls_alike(set, request.original) {
      found.push(set)
    }
  }

  found.sorted()
}

test "offers exactly the sets that brute force finds" {
  request = each(
    request_for("2d4", [(2, 1), (4, 2)], count: 2, min: 0, max: 5),
    request_for("2d3", [(3, 2), (6, 1)], count: 2, min: 0, max: 4),
    request_for("d6", [(2, 2), (3, 2), (4, 1)], count: 2, min: -1, max: 4),
    request_for("d8", [(2, 3), (3, 1)], count: 3, min: -1, max: 4),
    request_for("d2 d4", [(2, 3)], count: 3, min: -2, max: 4),
    request_for("d2 d3", [(5, 1), (6, 1)], count: 1, min: 1, max: 6),
    request_for("1,1,2,2 -1,1", [(2, 2), (4, 1)], count: 2, min: -2, max: 3),
    request_for("1,1,2 d2", [(2, 2), (3, 2), (6, 1)], count: 2, min: 0, max: 3),
    request_for("3,3", [(2, 2), (3, 1)], count: 2, min: 0, max: 3),
  )

  expected = by_brute_force(request)
  expect not expected.is_empty()
  expect offered(request).sorted() == expected
  expect every_new_set(request) == expected
}

test "offers exactly the model's sets for the usual games" {
  set_time_limit(120s)
  polyhedra = [(4, 4), (6, 4), (8, 4), (10, 4), (12, 4), (20, 4)]
  request = each(
    request_for("2d6", polyhedra, count: 2, min: 0, max: none),
    request_for("2d10", polyhedra, count: 2, min: 1, max: none),
    request_for("2d12", [(6, 1), (8, 1), (12, 2), (18, 1), (24, 1)], count: 2, min: 1, max: none),
    request_for("2d20", [(20, 2)], count: 2, min: 1, max: none),
    request_for("3d6", [(4, 1), (6, 3), (9, 1), (12, 1)], count: 3, min: 1, max: none),
    request_for("3d8", [(8, 3)], count: 3, min: 1, max: 12),
    request_for("4d6", [(6, 4)], count: 4, min: 1, max: none),
    request_for("5d4", [(2, 1), (4, 5), (8, 1)], count: 5, min: 1, max: 6),
    request_for("4x-1,-1,0,0,1,1", [(3, 3), (6, 1), (9, 2)], count: 3, min: -2, max: none),
    request_for("d4 d6 d8", [(2, 2), (3, 1), (4, 2), (6, 1)], count: 4, min: 0, max: 7),
    request_for("d100", [(4, 1), (5, 2), (10, 2), (20, 1)], count: 2, min: 0, max: none),
  )

  expected = every_new_set(request)
  expect not expected.is_empty()
  expect offered(request).sorted() == expected
}

type Floor = Int where -3 <= it <= 2

test "a set is missed only if a factor was left unsplit" (a: SmallDie, b: SmallDie, min: Floor) {
  original: List<Die> = [a.with_at_most(3), b.with_at_most(2)]
  blanks = Map.of_pairs([(2, 2), (3, 1)])
  request = Request { original, blanks, count: 2, min, max: min + 4 }
  (found, expected) = (offered(request), by_brute_force(request))
  expect every_new_set(request) == expected
  expect found.all(set => expected.has(set))
  expect found.size == expected.size or has_unsplit_factor(original)
}

fn has_unsplit_factor(original: [Die]) -> Bool {
  factor_totals(original).factors.any(factor => factor.kind is :unsplit)
}

test "a set that needs a part of an unsplit factor is missed" {
  request = request_for("2,2,3,3,3,3,3,4,4", [(3, 2)], count: 2, min: 1, max: 2)
  expect by_brute_force(request) == [dice_of("1,1,2 1,2,2")]
  expect offered(request).is_empty() and has_unsplit_factor(request.original)
}

test "unsplit factors with a part in common don't make a set appear twice" {
  // The large die is the product of the two small ones.
  request = request_for("1,1,2 1,2,2 1,1,2,2,2,2,2,3,3", [(9, 2)], count: 2, min: 1, max: none)
  expect offered(request) == [dice_of("1,1,2,2,2,2,2,3,3 2,2,3,3,3,3,3,4,4")]
}

test "a short list is the start of the long one, and new groupings lead it" {
  request = request_for("2d6", [(6, 2)], count: 2, min: -3, max: none)
  all = offered(request)
  expect all[0] == dice_of("1,2,2,3,3,4 1,3,4,5,6,8")
  for wanted in 1..=all.size { expect offered(request, wanted) == all[..wanted] }
}
