import tasks
import ./draws { draw, draw_narrowed }
import ./effects { Effect }
import ./factoring { factor_in_steps, factor_totals }
import ./helpers { SmallDie, dice_of, rolls_alike }
import ./model { every_new_set, is_near, rising_lists, without_copies }
import ./polynomial { Polynomial, wrapping_multiply }
import ./scaling { scaled }

fn request_for(original: Str, blanks: [(Int, Int)], count: Int, min: Int, max: Int?) -> Request {
  Request { original: dice_of(original), blanks: Map.of_pairs(blanks), count, min, max }
}

fn offered(request: Request, wanted: Int = 100_000) -> List<List<Die>> {
  find_offers(request, factor_totals(request.original), wanted).sets.keys()
}

// ---- Which sets are found

// Tries every number on every face. This only suits tiny dice, but it checks the model too.
fn by_brute_force(request: Request) -> List<List<Die>> {
  top = request.max else panic("the model needs a highest number")
  var all_dice = List<Die>()
  for faces, _ in request.blanks {
    for labels in rising_lists(faces, request.min, top) { all_dice.push(labels) }
  }

  var found = List<List<Die>>()
  for picks in rising_lists(request.count, 0, all_dice.size - 1) {
    if picks.sum(at => all_dice[at][0]) != request.original.sum(die => die[0]) { continue }
    set: List<Die> = picks.map(at => all_dice[at]).sorted()
    fits = set.all(die => set.count(other => other.size == die.size) <= request.blanks[die.size])
    if fits and set != request.original.sorted() and rolls_alike(set, request.original) {
      found.push(set)
    }
  }

  found.sorted()
}

test "offers exactly the sets that brute force finds" {
  request = each(
    request_for("2d4", [(2, 1), (4, 2)], count: 2, min: 0, max: 5),
    request_for("2d3", [(3, 2), (6, 1)], count: 2, min: 0, max: 4),
    request_for("d6", [(2, 2), (3, 2), (4, 1)], count: 2, min: -1, max: 4),
    request_for("d8", [(2, 3), (3, 1)], count: 3, min: -1, max: 4),
    request_for("d2 d4", [(2, 3)], count: 3, min: -2, max: 4),
    request_for("d2 d3", [(5, 1), (6, 1)], count: 1, min: 1, max: 6),
    request_for("1,1,2,2 -1,1", [(2, 2), (4, 1)], count: 2, min: -2, max: 3),
    request_for("1,1,2 d2", [(2, 2), (3, 2), (6, 1)], count: 2, min: 0, max: 3),
    request_for("3,3", [(2, 2), (3, 1)], count: 2, min: 0, max: 3),
  )

  expected = by_brute_force(request)
  expect not expected.is_empty()
  expect offered(request).sorted() == expected
  expect every_new_set(request) == expected
}

test "offers exactly the model's sets for the usual games" {
  set_time_limit(120s)
  polyhedra = [(4, 4), (6, 4), (8, 4), (10, 4), (12, 4), (20, 4)]
  request = each(
    request_for("2d6", polyhedra, count: 2, min: 0, max: none),
    request_for("2d10", polyhedra, count: 2, min: 1, max: none),
    request_for("2d12", [(6, 1), (8, 1), (12, 2), (18, 1), (24, 1)], count: 2, min: 1, max: none),
    request_for("2d20", [(20, 2)], count: 2, min: 1, max: none),
    request_for("3d6", [(4, 1), (6, 3), (9, 1), (12, 1)], count: 3, min: 1, max: none),
    request_for("3d8", [(8, 3)], count: 3, min: 1, max: 12),
    request_for("4d6", [(6, 4)], count: 4, min: 1, max: none),
    request_for("5d4", [(2, 1), (4, 5), (8, 1)], count: 5, min: 1, max: 6),
    request_for("4x-1,-1,0,0,1,1", [(3, 3), (6, 1), (9, 2)], count: 3, min: -2, max: none),
    request_for("d4 d6 d8", [(2, 2), (3, 1), (4, 2), (6, 1)], count: 4, min: 0, max: 7),
    request_for("d100", [(4, 1), (5, 2), (10, 2), (20, 1)], count: 2, min: 0, max: none),
  )

  expected = every_new_set(request)
  expect not expected.is_empty()
  expect offered(request).sorted() == expected
}

type Floor = Int where -3 <= it <= 2

test "tiny dice get brute force's sets, if unsplit factors stay whole" (
  a: SmallDie,
  b: SmallDie,
  min: Floor,
) {
  original: List<Die> = [a.with_at_most(3), b.with_at_most(2)]
  blanks = Map.of_pairs([(2, 2), (3, 1)])
  request = Request { original, blanks, count: 2, min, max: min + 4 }
  expected = by_brute_force(request)
  expect every_new_set(request) == expected
  expect offered(request).sorted() == expected.filter(set => keeps_unsplit_whole(set, original))
}

test "a drawn request gets the model's sets, if unsplit factors stay whole" (seed: Int) {
  set_time_limit(120s)
  request = draw(seed).request
  expect offered(request).sorted()
    == every_new_set(request).filter(set => keeps_unsplit_whole(set, request.original))
}

test "many drawn requests have sets, of each kind that the search treats differently" {
  set_time_limit(120s)
  requests = List
    .filled_by(400, seed => draw(seed).request)
    .filter(request => not offered(request).is_empty())
  for count in 1..=5 { expect requests.any(request => request.count == count) }
  expect requests.count(request => request.count >= 3) >= 20
  expect requests.count(request => request.count != request.original.size) >= 20
  expect requests.count(request => request.blanks.count((_, n) => n < request.count) >= 2) >= 20
  expect requests.count(request => request.max is none) >= 20
  expect requests.count(request => request.max is not none) >= 20
  expect requests.count(request => request.original.any(die => unsplit_part(die) != [1])) >= 20
}

// ---- Unsplit factors

// What's left of the die when its cyclotomic factors are divided out.
fn unsplit_part(die: Die) -> Polynomial {
  factors = factor_in_steps([die], step: 1).factors
  factors.first_where(factor => factor.kind is :unsplit)?.polynomial else [1]
}

// Whether each original die's unsplit factor can have gone whole to one die of the set. That's true
// of every set if there are none.
fn keeps_unsplit_whole(set: [Die], original: [Die]) -> Bool {
  parts = original.map(die => unsplit_part(die)).filter(part => part != [1])
  var shares: List<List<Polynomial>> = [set.map(_ => [1])]
  for part in parts {
    shares = shares.flat_map(share => List.filled_by(set.size, at => {
      var larger = copy share
      larger[at] = wrapping_multiply(share[at], part)
      larger
    }))
  }

  parts.is_empty() or shares.has(set.map(die => unsplit_part(die)))
}

test "a set that needs a part of an unsplit factor is missed" {
  request = request_for("2,2,3,3,3,3,3,4,4", [(3, 2)], count: 2, min: 1, max: 2)
  expect by_brute_force(request) == [dice_of("1,1,2 1,2,2")]
  expect offered(request).is_empty() and unsplit_part(request.original[0]) == [2, 5, 2]
}

test "unsplit factors with a part in common don't make a set appear twice" {
  // The large die is the product of the two small ones.
  request = request_for("1,1,2 1,2,2 1,1,2,2,2,2,2,3,3", [(9, 2)], count: 2, min: 1, max: none)
  expect offered(request) == [dice_of("1,1,2,2,2,2,2,3,3 2,2,3,3,3,3,3,4,4")]
}

// ---- The order of the sets, and dice in steps

test "a short list is the start of the long one, and new groupings lead it" {
  request = request_for("2d6", [(6, 2)], count: 2, min: -3, max: none)
  all = offered(request)
  expect all[0] == dice_of("1,2,2,3,3,4 1,3,4,5,6,8")
  for wanted in 1..=all.size { expect offered(request, wanted) == all[..wanted] }
}

type Multiplier = Int where 2 <= it <= 6

// Compares the search with one that isn't told of the step.
fn check_in_steps(request: Request) {
  expected = find_offers(request, factor_in_steps(request.original, step: 1), wanted: 200)
  offers = find_offers(request, factor_totals(request.original), wanted: 200)
  expect offers.sets.keys() == expected.sets.keys() and offers.nearest == expected.nearest
}

test "multiplied dice get the sets that regrouping all of their factors gives, in that order" (
  seed: Int,
  multiplier: Multiplier,
) {
  set_time_limit(120s)
  drawn = draw_narrowed(seed).request
  check_in_steps(Request {
    ..drawn,
    original: drawn.original.map(die => scaled(die, multiplier)),
    min: drawn.min * multiplier,
    max: drawn.max.map(top => top * multiplier + seed.floor_mod(multiplier)),
  })
}

// These have enough sets for the order to rest on the factors that the member is shown.
test "multiplied game dice get their sets in the same order as without the step" {
  set_time_limit(120s)
  multiplier = each(2, 3, 5, 6)
  original = dice_of(each("3d8", "2d12", "d4 d6 d10", "d6 d20")).map(die => scaled(die, multiplier))
  blanks = Map.of(original, die => (Int(die.size), 3))
  check_in_steps(Request { original, blanks, count: original.size, min: multiplier, max: none })
}

// ---- Narrowing by --distinct and --keep

test "--distinct picks the model's sets from boxes where blanks are scarce" {
  set_time_limit(120s)
  request = each(
    request_for("2d6", [(4, 1), (6, 1), (9, 1), (12, 2), (18, 1)], count: 2, min: -1, max: none),
    request_for("3d6", [(3, 1), (6, 1), (9, 1), (12, 2)], count: 3, min: 0, max: 9),
    request_for(
      "d12",
      [(2, 1), (3, 1), (4, 1), (6, 1), (10, 1), (12, 1)],
      count: 3,
      min: 0,
      max: 8,
    ),
    request_for("3d4", [(2, 1), (4, 1), (6, 1), (8, 1), (12, 2)], count: 3, min: 0, max: 6),
    request_for("1,1,2 1,2,2 1,1,2,2,2,2,2,3,3", [(9, 1), (18, 2)], count: 2, min: 0, max: none),
  )

  full = offered(request)
  expected = without_copies(full, request.original)
  expect 0 < expected.size < full.size
  expect offered(Request { ..request, distinct: true }) == expected
}

// These dice all count from 1, so the search skips the groupings that it foresees will fail.
test "--keep ones skips no set that passes, and knows the nearest if none does" {
  set_time_limit(120s)
  request = each(
    request_for("d4 d6 d10", [(4, 3), (6, 3), (10, 3), (12, 1)], count: 3, min: 1, max: none),
    request_for("2d12", [(6, 2), (8, 2), (12, 1), (18, 2), (24, 2)], count: 2, min: 1, max: 15),
    request_for("3d4", [(2, 3), (8, 3)], count: 3, min: 1, max: none),
    request_for("2d6", [(4, 2), (9, 2)], count: 2, min: 1, max: none),
    request_for("1,1,2 1,2,2 d8", [(3, 2), (6, 3), (12, 1)], count: 3, min: 1, max: none),
    request_for("0..5 2..7", [(4, 2), (6, 2), (9, 2)], count: 2, min: 1, max: none),
    request_for("1,1 d4 1,3,5", [(2, 3), (3, 3), (6, 3)], count: 3, min: 1, max: none),
  )

  listed = Request { ..request, distinct: each(false, true) }
  narrowed = Request { ..listed, keep: [:a_one], within: each(0, 10, 28, 60, 250) }
  all = offered(listed)
  offers = find_offers(narrowed, factor_totals(request.original), wanted: 100_000)
  expect offers.sets.keys() == all.filter(set => is_near(set, narrowed, narrowed.within))
  if offers.sets.is_empty() {
    needed = offers.nearest else panic("each request has a set")
    expect all.any(set => is_near(set, narrowed, needed))
    expect not all.any(set => is_near(set, narrowed, needed - 1))
  }
}

// Searches over a thousand sets, and fails with a StopReport if that needs more than this much
// memory at once. Returns the sets that keep the effects.
fn kept_within(kilobytes: Int, request: Request, keep: [Effect]) -> List<List<Die>> {
  expect offered(request, wanted: 1000).size == 1000
  narrowed = Request { ..request, keep, distinct: each(false, true) }
  tasks.isolated(limits: tasks.Limits { memory: kilobytes << 10 }, () => {
    offered(narrowed, wanted: 21)
  })
}

test "the sets that --keep turns down take no memory" {
  set_time_limit(120s)

  // The sets differ by their groupings, by their blanks or by their placements. Ranking the many
  // patterns of 3d100 takes over half of its megabyte.
  (request, kilobytes, keep, most_passing) = each<(Request, Int, List<Effect>, Int)>(
    (request_for("3d100", [(100, 3)], count: 3, min: 1, max: none), 1024, [:doubles], 0),
    (request_for("3d36", [(36, 3)], count: 3, min: 1, max: none), 512, Effect.all, 20),
    (request_for("5d20", [(20, 5)], count: 5, min: 0, max: 25), 512, Effect.all, 20),
    (request_for("4d20", [(20, 4), (40, 4)], count: 4, min: 1, max: none), 512, Effect.all, 20),
    (
      request_for("3d12", [(8, 3), (12, 3), (18, 3), (24, 3)], count: 3, min: 0, max: none),
      512,
      Effect.all,
      20,
    ),
    (request_for("2d6", [(6, 2)], count: 2, min: -5000, max: none), 512, Effect.all, 20),
  )

  expect kept_within(kilobytes, request, keep).size <= most_passing
}
