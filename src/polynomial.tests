type Coefficient = Int where -9 <= it <= 9

fn with_leading_one(lower: [Coefficient]) -> Polynomial {
  lower.first_items(6).map(coefficient => Int(coefficient)) + [1]
}

fn value_at(polynomial: Polynomial, x: Int) -> Int {
  terms(polynomial).sum(term => term.coefficient * x.pow(term.power))
}

test "a product's value is the product of the values" (a: List<Coefficient>, b: List<Coefficient>) {
  (first, second) = (with_leading_one(a), with_leading_one(b))
  for x in -6..=6 {
    expect value_at(multiply(first, second), x) == value_at(first, x) * value_at(second, x)
  }
}

test "division undoes multiplication" (a: List<Coefficient>, b: List<Coefficient>) {
  (first, second) = (with_leading_one(a), with_leading_one(b))
  expect divide(multiply(first, second), second) == first
  if divide(first, second) is some(quotient) { expect multiply(quotient, second) == first }
}

test "a coefficient that doesn't fit is refused" {
  expect multiply([1 << 62], [2]) fails TooLarge {}
  expect multiply([1 << 62, 1 << 62], [1, 1]) fails TooLarge {}
}

test "writes formulas as a textbook does" {
  expect formula([1, -1, 0, 2]) == "1 - x + 2x^3"
  expect formula([-1, 1, 3], shift: -1) == "-x^-1 + 1 + 3x"
}
