// Factors the polynomial of a set's totals. That's the product of its dice's polynomials, which are
// factored one at a time, so that what's left unsplit of two dice stays two pieces.
import ./cyclotomic { candidate_orders, cyclotomic, scaled_orders }
import ./dice { Die, highest, lowest, lowest_total }
import ./polynomial { Polynomial, degree, divide, in_powers_of }
import ./scaling { common_step, in_steps }

pub type Kind = cyclotomic(order: Int) | unsplit
pub data Factor { kind: Kind, polynomial: Polynomial }

// Its value at x = 1. Giving a die this factor multiplies the faces that it needs by this much.
pub fn Factor.weight(self) -> Int { @polynomial.sum() }

// Cyclotomic factors are listed by their order, and unsplit ones after them.
fn Factor.rank(self) -> (Int, Int) {
  if @kind is :cyclotomic(order) { (0, order) } else { (1, 0) }
}

// What it factors into, once x^step is put in place of x. An unsplit factor has no root of unity
// for a root, and gains none, so it stays whole.
fn Factor.scaled(self, step: Int) -> List<Factor> {
  match @kind {
    :cyclotomic(small) => scaled_orders(small, step).map(order => {
      Factor { kind: :cyclotomic(order), polynomial: cyclotomic(order) }
    })
    :unsplit => [Factor { kind: :unsplit, polynomial: in_powers_of(@polynomial, step) }]
  }
}

// How many copies there are of each of a Factoring's factors.
pub type Powers = List<Int>

// The totals are `repeats` times x^`lowest_total` times each factor to its power.
pub data Factoring {
  repeats: Int,
  lowest_total: Int,
  factors: List<Factor>,
  powers: Powers,
  original_shares: List<Powers>,  // How the original dice share those powers out.
  step: Int,  // Every gap between two faces of a die is a multiple of this.
  sources: List<Int>,  // For each factor, the factor of the dice in steps that it's from.
}

// The fewest rolls that can give the totals their chances.
pub fn Factoring.weight(self) -> Int {
  var weight = 1
  for at, factor in @factors { weight *= factor.weight().pow(@powers[at]) }
  weight
}

// How far the highest total is above the lowest.
pub fn Factoring.width(self) -> Int {
  var width = 0
  for at, factor in @factors { width += degree(factor.polynomial) * @powers[at] }
  width
}

pub fn factor_totals(original: [Die]) -> Factoring {
  step = common_step(original)
  small_dice = in_steps(original, step)
  factors_by_die = small_dice.map(die => factor_die(die))
  all_copies = factors_by_die.flat_map(copies => copies)
  small_factors = Set.of(all_copies).keys().sorted_by(factor => factor.rank())

  // Each piece of a small factor is in a die just as often as that factor is.
  var pieces = List<(Factor, Int)>()
  for source, factor in small_factors {
    for piece in take factor.scaled(step) { pieces.push((piece, source)) }
  }

  pieces.sort_by(piece => piece.0.rank())
  sources = pieces.map(piece => piece.1)

  var repeats = 1
  for die in small_dice { repeats *= common_divisor(face_counts(die)) }

  Factoring {
    repeats,
    lowest_total: lowest_total(original),
    factors: pieces.map(piece => piece.0),
    powers: powers_of(small_factors, sources, all_copies),
    original_shares: factors_by_die.map(copies => powers_of(small_factors, sources, copies)),
    step,
    sources,
  }
}

fn powers_of(factors: [Factor], sources: [Int], copies: [Factor]) -> Powers {
  sources.map(source => Int(copies.count(other => other == factors[source])))
}

// How many faces show each number, from the die's lowest up.
fn face_counts(die: Die) -> Polynomial {
  var counts = List.filled(highest(die) - lowest(die) + 1, 0)
  for label in die { counts[label - lowest(die)] += 1 }
  counts
}

fn common_divisor(counts: [Int]) -> Int {
  var divisor = 0
  for count in counts { divisor = divisor.gcd(count) }
  divisor
}

// Lists each factor as often as it divides the die.
fn factor_die(die: Die) -> List<Factor> {
  counts = face_counts(die)
  repeats = common_divisor(counts)
  var rest: Polynomial = counts.map(count => count / repeats)
  var factors = List<Factor>()

  // Each round takes out one copy of each factor. Taking all copies of one first would leave a high
  // power of the others, whose coefficients can outgrow 64 bits.
  var orders = candidate_orders(rest)
  while not orders.is_empty() {
    var divided = List<Int>()
    for order in orders {
      polynomial = cyclotomic(order)
      rest = divide(rest, polynomial) else continue
      factors.push(Factor { kind: :cyclotomic(order), polynomial })
      divided.push(order)
    }

    orders = divided
  }

  if degree(rest) > 0 { factors.push(Factor { kind: :unsplit, polynomial: rest }) }
  factors
}
