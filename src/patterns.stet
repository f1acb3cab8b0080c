// Finds the products of factors that could be one die.
import ./dice { Die }
import ./factoring { Factoring, Powers }
import ./polynomial { Polynomial, degree, stride_of, terms, wrapping_multiply }

// A product with no negative coefficient, as the fewest faces that show it, in steps from 0.
pub data Pattern { powers: Powers, labels: List<Int> }

pub fn Pattern.weight(self) -> Int { @labels.size }
pub fn Pattern.width(self) -> Int { @labels[@labels.size - 1] }

pub fn greatest_width(patterns: [Pattern]) -> Int {
  patterns.map(pattern => pattern.width()).max() else panic("1 is always a pattern")
}

// A larger blank shows each of the labels several times, which leaves their chances alone.
pub fn Pattern.on_blank(self, faces: Int) -> Die {
  require faces % @weight() == 0

  @labels.flat_map(label => List.filled(faces / @weight(), label))
}

// Every pattern that fits a blank of one of these shapes, and is at most `width` steps wide.
pub fn find_patterns(factoring: Factoring, shapes: [Int], width: Int) -> List<Pattern>
    fails nothing {
  strides = factoring.factors.map(factor => stride_of(factor.polynomial))
  var decisions = List<Decision>(), common_stride = 0
  for at in reverse deciding_order(strides) {
    common_stride = common_stride.gcd(strides[at])
    decisions.insert(0, Decision { factor: at, stride: common_stride })
  }

  var search = PatternSearch { factoring, shapes, width, powers: List.filled(decisions.size, 0) }
  search.extend(decisions, [1], 1)
  take search.found
}

// The positions of factors with these strides, in the order that their powers are decided.
pub fn deciding_order(strides: [Int]) -> List<Int> {
  List.filled_by(strides.size, at => Int(at)).sorted_by(at => strides[at])
}

// A decision sets one factor's power. That factor and all later ones are polynomials in x^stride.
data Decision { factor: Int, stride: Int }

type PatternSearch {
  factoring: read Factoring,
  shapes: [Int],
  width: Int,
  powers: Powers,
  found: List<Pattern> = [],
}

// `product` is made of the factors decided so far. A negative coefficient doesn't rule it out,
// since a later factor may cancel that. But its weight and its degree can only grow. Its
// coefficients may wrap, so only look at numbers that are small in any product that leads to a die.
fn PatternSearch.extend(
  edit self,
  decisions: [Decision],
  take product: Polynomial,
  take weight: Int,
) {
  decision = decisions.first() else return @keep_if_die(product, weight)
  factor = @factoring.factors[decision.factor]
  if not may_become_die(product, decision.stride) { return }
  for power in 0..=@factoring.powers[decision.factor] {
    if power > 0 {
      weight *= factor.weight()
      if not @shapes.any(faces => faces % weight == 0) { return }
      if degree(product) + degree(factor.polynomial) > @width { return }
      product = wrapping_multiply(product, factor.polynomial)
    }

    @powers[decision.factor] = power
    @extend(decisions[1..], copy product, weight)
  }
}

// Call every nth coefficient a strand. A polynomial in x^n multiplies each strand by itself. A
// factor's first term, last term and sum are all positive, so it can't change the sign of a
// strand's, and in a die those are positive unless the strand is empty. Nor can it shrink them, so
// on the way to a die they're never above its number of faces, and wrapping leaves them exact.
fn may_become_die(product: Polynomial, stride: Int) -> Bool {
  for strand in 0..min(stride, product.size) {
    var first = 0, last = 0, sum = 0
    for power in strand..product.size by stride {
      if product[power] == 0 { continue }
      last = product[power]
      if first == 0 { first = last }
      sum = sum +% last
    }

    if first != 0 and (first < 0 or last < 0 or sum <= 0) { return false }
  }

  true
}

fn PatternSearch.keep_if_die(edit self, product: Polynomial, weight: Int) {
  if product.any(count => count < 0 or count > weight) { return }
  labels = terms(product).flat_map(term => List.filled(term.coefficient, term.power))
  @found.push(Pattern { powers: @powers, labels })
}
