type Coefficient = Int where -9 <= it <= 9

fn with_leading_one(lower: [Coefficient]) -> Polynomial {
  lower.first_items(6).map(coefficient => Int(coefficient)) + [1]
}

fn value_at(polynomial: Polynomial, x: Int) -> Int {
  terms(polynomial).sum(term => term.coefficient * x.pow(term.power))
}

test "a product's value is the product of the values" (a: List<Coefficient>, b: List<Coefficient>) {
  (first, second) = (with_leading_one(a), with_leading_one(b))
  for x in -6..=6 {
    expect value_at(wrapping_multiply(first, second), x) == value_at(first, x) * value_at(second, x)
  }
}

test "division undoes multiplication" (a: List<Coefficient>, b: List<Coefficient>) {
  (first, second) = (with_leading_one(a), with_leading_one(b))
  expect divide(wrapping_multiply(first, second), second) == first
  if divide(first, second) is some(quotient) { expect wrapping_multiply(quotient, second) == first }
}

test "a coefficient that fits is exact, even if those before it didn't" {
  // Multiplying by 1 - x + ... + x^100 and by 1 + x is multiplying by 1 + x^101.
  alternating: Polynomial = List.filled_by(101, power => if power % 2 == 0 { 1 } else { -1 })
  var product: Polynomial = [1]
  for _ in 0..12 { product = wrapping_multiply(product, alternating) }
  for _ in 0..12 { product = wrapping_multiply(product, [1, 1]) }
  expect terms(product).map(term => term.coefficient)
    == [1, 12, 66, 220, 495, 792, 924, 792, 495, 220, 66, 12, 1]
}

test "a quotient that doesn't fit is refused" {
  expect divide([0, 1 << 62, -(1 << 62), 1 << 62], [1, 1]) fails TooLarge {}
}

test "writes formulas as a textbook does" {
  expect formula([1, -1, 0, 2]) == "1 - x + 2x^3"
  expect formula([-1, 1, 3], shift: -1) == "-x^-1 + 1 + 3x"
}
