import ./polynomial { divide, wrapping_multiply }

test "over the divisors of n, they multiply to 1 + x + ... + x^(n - 1)" {
  for number in 2..=210 {
    var product: Polynomial = [1]
    for order in 2..=number {
      if number % order == 0 { product = wrapping_multiply(product, cyclotomic(order)) }
    }

    expect product == List.filled(number, 1)
  }
}

test "a factor is a candidate, even if its order is far above its degree" {
  for order in 2..=420 { expect candidate_orders(cyclotomic(order)).has(order) }
}

test "an order that's over five times its degree is a candidate" {
  set_time_limit(120s)
  expect candidate_orders(cyclotomic(30030)).has(30030)
}

type FaceCount = Int where 0 <= it <= 2

test "no order that divides is passed over" (middle: List<FaceCount>) {
  die: Polynomial = [1] + middle.first_items(10).map(count => Int(count)) + [1]
  candidates = candidate_orders(die)
  for order in 2..100 {
    if divide(die, cyclotomic(order)) is not none { expect candidates.has(order) }
  }
}

type Order = Int where 2 <= it <= 400
type Gap = Int where 1 <= it <= 1000
type Weight = Int where 1 <= it <= 1_000_000_000

test "a factor is a candidate beside a wide, lopsided one" (
  order: Order,
  gap: Gap,
  low: Weight,
  high: Weight,
) {
  var lopsided = List.filled(gap + 1, 0)
  (lopsided[0], lopsided[gap]) = (low, high)
  expect candidate_orders(wrapping_multiply(cyclotomic(order), lopsided)).has(order)
}

// Factoring this die is too slow for a test, but it has the most terms for rounding to add up over.
test "rounding doesn't hide a root of the die with the most faces" {
  set_time_limit(120s)
  its_terms = terms(List.filled(2_000_001, 1))
  for order in [3, 666_667, 2_000_001] { expect is_near_zero_at_root(its_terms, order) }
  expect not is_near_zero_at_root(its_terms, 3_000_001)
}
