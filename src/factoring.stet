// Factors the polynomial of a set's totals. That's the product of its dice's polynomials, which are
// factored one at a time, so that what's left unsplit of two dice stays two pieces.
//
// Dice such as 10,20,30 are factored in steps, as 0,1,2, which has far fewer factors. The search
// regroups only those. That misses nothing: a gap between two faces of a new die is also a gap
// between two totals, so it's a whole number of steps.
import ./cyclotomic { candidate_orders, cyclotomic, cyclotomic_stride, scaled_orders }
import ./dice { Die, highest, lowest, lowest_total }
import ./polynomial { Polynomial, degree, divide, in_powers_of, stride_of }
import ./scaling { common_step, in_steps }

pub type Kind = cyclotomic(order: Int) | unsplit

// Cyclotomic factors are listed by their order, and unsplit ones after them.
fn Kind.rank(self) -> (Int, Int) {
  if self is :cyclotomic(order) { (0, order) } else { (1, 0) }
}

// What a factor of this kind splits into, once x^step is put in place of x. An unsplit factor has
// no root of unity for a root, and gains none, so it stays whole.
fn Kind.scaled(self, step: Int) -> List<Kind> {
  match self {
    :cyclotomic(small) => scaled_orders(small, step).map(order => Kind.cyclotomic(order))
    :unsplit => [:unsplit]
  }
}

// A factor of the dice in steps.
pub data Factor { kind: Kind, polynomial: Polynomial }

// Its value at x = 1. Giving a die this factor multiplies the faces that it needs by this much.
pub fn Factor.weight(self) -> Int { @polynomial.sum() }

// How many copies there are of each of `Factoring.factors`. No Powers counts the shown factors.
pub type Powers = List<Int>

pub fn without(whole: Powers, part: Powers) -> Powers {
  List.filled_by(whole.size, factor => whole[factor] - part[factor])
}

pub fn is_within(part: Powers, whole: Powers) -> Bool {
  every factor in 0..whole.size { part[factor] <= whole[factor] }
}

// A factor of the totals in the member's own numbers. It's a piece of a factor of the dice in
// steps, and goes wherever that one goes. Its polynomial may be huge, so that isn't kept.
pub type ShownFactor { pub readonly kind: Kind, source: Int }

pub fn ShownFactor.power_in(self, powers: Powers) -> Int { powers[@source] }

// The totals of `small_dice` are `repeats` times each of `factors` to its power. The original's are
// `repeats` times x^`lowest_total` times each of `shown` to its power.
pub data Factoring {
  step: Int,              // Every gap between two faces of an original die is a multiple of this.
  small_dice: List<Die>,  // The original dice in steps, counting from 0.
  lowest_total: Int,
  repeats: Int,
  factors: List<Factor>,
  powers: Powers,
  original_shares: List<Powers>,  // How the original dice share those powers out.
  shown: List<ShownFactor>,       // The cyclotomic ones by their order, and then the unsplit ones.
}

// The fewest rolls that can give the totals their chances.
pub fn Factoring.weight(self) -> Int {
  var weight = 1
  for at, factor in @factors { weight *= factor.weight().pow(@powers[at]) }
  weight
}

// How many steps the highest total is above the lowest.
pub fn Factoring.width(self) -> Int {
  var width = 0
  for at, factor in @factors { width += degree(factor.polynomial) * @powers[at] }
  width
}

pub fn Factoring.shown_polynomial(self, shown: ShownFactor) -> Polynomial {
  match shown.kind {
    :cyclotomic(order) => cyclotomic(order)
    :unsplit => in_powers_of(@factors[shown.source].polynomial, @step)
  }
}

// The stride of that polynomial, without working it out.
pub fn Factoring.shown_stride(self, shown: ShownFactor) -> Int {
  match shown.kind {
    :cyclotomic(order) => cyclotomic_stride(order)
    :unsplit => stride_of(@factors[shown.source].polynomial) * @step
  }
}

pub fn factor_totals(original: [Die]) -> Factoring {
  factor_in_steps(original, common_step(original))
}

// Any step that divides the dice's gaps gives the same shown factors, and the same sets.
pub fn factor_in_steps(original: [Die], step: Int) -> Factoring {
  small_dice = in_steps(original, step)
  factors_by_die = small_dice.map(die => factor_die(die))
  all_copies = factors_by_die.flat_map(copies => copies)
  factors = Set.of(all_copies).keys().sorted_by(factor => factor.kind.rank())
  powers = powers_of(factors, all_copies)
  original_shares = factors_by_die.map(copies => powers_of(factors, copies))
  shown = shown_factors(factors, step)

  var repeats = 1
  for die in small_dice { repeats *= common_divisor(face_counts(die)) }

  Factoring {
    step,
    small_dice,
    lowest_total: lowest_total(original),
    repeats,
    factors,
    powers,
    original_shares,
    shown,
  }
}

fn powers_of(factors: [Factor], copies: [Factor]) -> Powers {
  factors.map(factor => Int(copies.count(other => other == factor)))
}

fn shown_factors(factors: [Factor], step: Int) -> List<ShownFactor> {
  var shown = List<ShownFactor>()
  for source, factor in factors {
    for kind in factor.kind.scaled(step) { shown.push(ShownFactor { kind, source }) }
  }

  shown.sorted_by(piece => piece.kind.rank())
}

// How many faces show each number, from the die's lowest up.
fn face_counts(die: Die) -> Polynomial {
  var counts = List.filled(highest(die) - lowest(die) + 1, 0)
  for label in die { counts[label - lowest(die)] += 1 }
  counts
}

fn common_divisor(counts: [Int]) -> Int {
  var divisor = 0
  for count in counts { divisor = divisor.gcd(count) }
  divisor
}

// Lists each factor as often as it divides the die.
fn factor_die(die: Die) -> List<Factor> {
  counts = face_counts(die)
  repeats = common_divisor(counts)
  var rest: Polynomial = counts.map(count => count / repeats)
  var factors = List<Factor>()

  // Each round takes out one copy of each factor. Taking all copies of one first would leave a high
  // power of the others, whose coefficients can outgrow 64 bits.
  var orders = candidate_orders(rest)
  while not orders.is_empty() {
    var divided = List<Int>()
    for order in orders {
      polynomial = cyclotomic(order)
      rest = divide(rest, polynomial) else continue
      factors.push(Factor { kind: :cyclotomic(order), polynomial })
      divided.push(order)
    }

    orders = divided
  }

  if degree(rest) > 0 { factors.push(Factor { kind: :unsplit, polynomial: rest }) }
  factors
}
