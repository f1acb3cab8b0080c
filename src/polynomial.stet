// Polynomials with whole coefficients.
import ./dice { TooLarge }

// The coefficient of each power of x, from the constant up.
pub type Polynomial = List<Int> where it.size >= 1

pub fn degree(polynomial: Polynomial) -> Int { polynomial.size - 1 }

// Each coefficient is kept modulo 2^64. So one that fits in an Int is exact, even if an earlier
// product's didn't. This skips the zeros of `factor`, so pass the sparser one there.
pub fn wrapping_multiply(polynomial: Polynomial, factor: Polynomial) -> Polynomial {
  var product = List.filled(polynomial.size + degree(factor), 0)
  for shift, scale in factor {
    if scale == 0 { continue }
    for power, coefficient in polynomial {
      product[shift + power] = product[shift + power] +% coefficient *% scale
    }
  }

  product
}

// Returns none if there's a remainder.
pub fn divide(polynomial: Polynomial, divisor: Polynomial) -> Polynomial? {
  require divisor[divisor.size - 1] == 1

  if divisor.size > polynomial.size { return none }
  divisor_terms = terms(divisor)
  var remainder: List<Int> = copy polynomial
  var quotient = List.filled(polynomial.size - degree(divisor), 0)
  for shift in reverse 0..quotient.size {
    scale = remainder[shift + degree(divisor)]
    if scale == 0 { continue }
    quotient[shift] = scale
    for term in divisor_terms {
      add_product(edit remainder[shift + term.power], -term.coefficient, scale)
    }
  }

  if remainder.any(coefficient => coefficient != 0) { return none }
  quotient
}

inline fn add_product(edit sum: Int, a: Int, b: Int) {
  product = a.checked_mul(b) else fail TooLarge {}
  sum = sum.checked_add(product) else fail TooLarge {}
}

// Puts x^step in place of x.
pub fn in_powers_of(polynomial: Polynomial, step: Int) -> Polynomial {
  var spread = List.filled(degree(polynomial) * step + 1, 0)
  for power, coefficient in polynomial { spread[power * step] = coefficient }
  spread
}

// The largest n for which this is a polynomial in x^n.
pub fn stride_of(polynomial: Polynomial) -> Int {
  var common = 0
  for term in terms(polynomial) { common = common.gcd(term.power) }
  common
}

pub data Term { power: Int, coefficient: Int }

// The terms that aren't zero.
pub fn terms(polynomial: Polynomial) -> List<Term> {
  var found = List<Term>()
  for power, coefficient in polynomial {
    if coefficient != 0 { found.push(Term { power, coefficient }) }
  }

  found
}

// Writes the polynomial in x^step, times x^shift, as in "1 - x + 2x^2".
pub fn formula(polynomial: Polynomial, shift: Int = 0, step: Int = 1) -> Text {
  var text = ""
  for at, coefficient in polynomial {
    if coefficient == 0 { continue }
    if not text.is_empty() {
      text.add(if coefficient < 0 { " - " } else { " + " })
    } else if coefficient < 0 {
      text.add("-")
    }

    power = at * step + shift
    if coefficient.abs() != 1 or power == 0 { text.add_int(coefficient.abs()) }
    if power != 0 { text.add("x") }
    if power != 0 and power != 1 { text.add("^{power}") }
  }

  text
}
