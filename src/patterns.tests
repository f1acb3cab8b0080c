import ./factoring { factor_in_steps, factor_totals }
import ./helpers { SmallDie, dice_of, every_roll }

fn labels_from(original: Str, faces: Int, width: Int) -> List<List<Int>> {
  patterns = find_patterns(factor_totals(dice_of(original)), [faces], width)
  patterns.map(pattern => pattern.labels).sorted()
}

test "a factor with a negative coefficient is used only where another cancels it" {
  expect labels_from("2d6", faces: 2, width: 10) == [[0], [0, 1], [0, 3]]
  expect labels_from("2d6", faces: 3, width: 10) == [[0], [0, 1, 2], [0, 2, 4]]
}

test "a pattern may be exactly as wide as the limit" {
  expect labels_from("2d6", faces: 6, width: 7).has([0, 2, 3, 4, 5, 7])
  expect not labels_from("2d6", faces: 6, width: 6).has([0, 2, 3, 4, 5, 7])
}

test "a larger blank repeats every label alike" {
  expect Pattern { powers: [2], labels: [0, 1, 1, 2] }.on_blank(8) == [0, 0, 1, 1, 1, 1, 2, 2]
}

// Every product of some of the factors, with no pruning.
fn every_product(factoring: Factoring) -> List<Polynomial> {
  var products: List<Polynomial> = [[1]]
  for at, factor in factoring.factors {
    var latest = copy products
    for _ in 0..factoring.powers[at] {
      latest = latest.map(product => wrapping_multiply(product, factor.polynomial))
      products.extend(latest)
    }
  }

  products
}

// A step of 1 leaves the search all of the factors of spaced dice.
fn check_pruning(original: [Die], faces: Int) {
  factoring = factor_in_steps(original, step: 1)
  expect find_patterns(factoring, [faces], width: 1000).size == every_product(factoring)
    .count(product => product.all(count => count >= 0) and faces % product.sum() == 0)
}

test "pruning loses no pattern" {
  (original, faces) =
    each(("3d12", 24), ("2d24", 48), ("2d36", 36), ("d60", 60), ("d12 0,0,2 0,2,6", 36))
  check_pruning(dice_of(original), faces)
}

// Spaced dice have factors of many strides, and those may mend one another's negative terms.
test "pruning loses no pattern of two evenly spaced dice" {
  set_time_limit(120s)
  spaced = List.filled_by(5 * 6, at => evenly_spaced(faces: 2 + at % 5, step: 1 + at / 5))
  for at, first in spaced {
    for second in spaced[at..] { check_pruning([first, second], first.size * second.size) }
  }
}

fn evenly_spaced(faces: Size, step: Int) -> Die { List.filled_by(faces, at => at * step) }

test "pruning loses no pattern of an uneven die beside an even one" (uneven: SmallDie) {
  die = uneven.with_at_most(12)
  even = evenly_spaced(each(2, 3, 6), step: each(1, 2, 3))
  check_pruning([die, even], die.size * even.size)
}

test "pruning keeps an unsplit factor whose negative term only later factors mend" {
  // This die is (2 + x - 2x^2 + x^4)(1 + x^2)^4.
  counts = [2, 1, 6, 4, 5, 6, 0, 4, 0, 1, 2, 0, 1]
  var labels = List<Int>()
  for label, count in counts { labels.grow_by(count, label) }
  expect find_patterns(factor_totals([labels]), [32], width: 12)
    .any(found => found.labels == labels)
}

type CoinCount = Int where 1 <= it <= 14

// Coins that show 0 and an odd prime p have the factors 1 + x and 1 - x + ... + x^(p - 1). Powers
// of the second soon outgrow 64 bits, and make a die just when there's a 1 + x for each.
test "patterns don't depend on how large a part of their product gets" (
  coins: CoinCount,
  is_reversed: Bool,
) {
  set_time_limit(120s)
  prime = each(3, 31, 101)
  var factoring = factor_in_steps(dice_of("{coins}x0,{prime}"), step: 1)
  if is_reversed { factoring.factors.reverse() }

  var expected = List<List<Int>>()
  for wide in 0..=coins {
    for narrow in 0..=coins - wide {
      dice: List<Die> = dice_of("0,{prime} ".repeat(wide) + "0,1 ".repeat(narrow))
      expected.push(every_roll(dice).map(roll => roll.sum()).sorted())
    }
  }

  patterns = find_patterns(factoring, [2.pow(coins)], width: coins * prime)
  expect patterns.map(pattern => pattern.labels).sorted() == expected.sorted()
}
