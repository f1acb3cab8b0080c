// The cyclotomic polynomials. The one of order n has the primitive nth roots of unity as its roots,
// and can't be split. Order 1, which is x - 1, never divides a die.
import math { tau }
import ./polynomial { Polynomial, Term, degree, terms }

// This is the product of (1 - x^d)^mobius(order / d) over the divisors d, as a power series.
pub fn cyclotomic(order: Int) -> Polynomial {
  require order >= 2

  var above: List<Int> = [order], below = List<Int>()
  for prime in prime_divisors(order) {
    more_below = above.map(divisor => divisor / prime)
    above += below.map(divisor => divisor / prime)
    below += more_below
  }

  var series = List.filled(above.sum() - below.sum() + 1, 0)
  series[0] = 1
  for step in above {
    for power in reverse step..series.size { series[power] -= series[power - step] }
  }

  for step in below {
    for power in step..series.size { series[power] += series[power - step] }
  }

  series
}

// The largest n for which the polynomial of this order is one in x^n.
pub fn cyclotomic_stride(order: Int) -> Int {
  var stride = order
  for prime in prime_divisors(order) { stride /= prime }
  stride
}

// The orders of the factors of the polynomial of this order, once x^step is put in place of x. They
// are those whose roots become its roots, when they're raised to that power.
pub fn scaled_orders(order: Int, step: Int) -> List<Int> {
  var orders = List<Int>()
  for divisor in 1..=step {
    if step % divisor == 0 and (order * divisor).gcd(step) == divisor {
      orders.push(order * divisor)
    }
  }

  orders
}

fn prime_divisors(number: Int) -> List<Int> {
  var primes = List<Int>(), rest = number, trial = 2
  while trial * trial <= rest {
    if rest % trial == 0 { primes.push(trial) }
    while rest % trial == 0 { rest /= trial }
    trial += 1
  }

  if rest > 1 { primes.push(rest) }
  primes
}

// The order of every cyclotomic factor, and perhaps a few more. Exact division has the last word.
pub fn candidate_orders(polynomial: Polynomial) -> List<Int> {
  // A factor's degree is the totient of its order. Below this degree, that's over a sixth of it.
  require degree(polynomial) < 36_000_000

  degrees = totients_up_to(6 * degree(polynomial))

  its_terms = terms(polynomial)
  var orders = List<Int>()
  for order in 2..degrees.size {
    if degrees[order] <= degree(polynomial) and is_near_zero_at_root(its_terms, order) {
      orders.push(order)
    }
  }

  orders
}

fn totients_up_to(last: Int) -> List<Int> {
  var totients = List.filled_by(last + 1, number => Int(number))
  for prime in 2..=last {
    if totients[prime] != prime { continue }
    for times in 1..=last / prime { totients[times * prime] -= totients[times * prime] / prime }
  }

  totients
}

// Evaluates the polynomial at a primitive root of unity. The tolerance is far above any rounding
// error, so that a true root is never missed.
fn is_near_zero_at_root(its_terms: [Term], order: Int) -> Bool {
  var real = 0.0, imaginary = 0.0, scale = 0.0
  for term in its_terms {
    angle = tau * F64(term.power % order) / F64(order)
    real += F64(term.coefficient) * angle.cos()
    imaginary += F64(term.coefficient) * angle.sin()
    scale += F64(term.coefficient).abs()
  }

  real.abs() + imaginary.abs() < 1e-8 * scale
}
