import ./polynomial { divide, multiply }

test "over the divisors of n, they multiply to 1 + x + ... + x^(n - 1)" {
  for number in 2..=210 {
    var product: Polynomial = [1]
    for order in 2..=number {
      if number % order == 0 { product = multiply(product, cyclotomic(order)) }
    }

    expect product == List.filled(number, 1)
  }
}

test "a factor is a candidate, even if its order is far above its degree" {
  for order in 2..=420 { expect candidate_orders(cyclotomic(order)).has(order) }
}

type FaceCount = Int where 0 <= it <= 2

test "no order that divides is passed over" (middle: List<FaceCount>) {
  die: Polynomial = [1] + middle.first_items(10).map(count => Int(count)) + [1]
  candidates = candidate_orders(die)
  for order in 2..100 {
    if divide(die, cyclotomic(order)) is not none { expect candidates.has(order) }
  }
}
