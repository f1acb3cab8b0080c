// Finds the products of factors that could be one die.
import ./dice { Die }
import ./factoring { Factoring, Powers }
import ./polynomial { Polynomial, degree, multiply, terms }

// A product with no negative coefficient, as the fewest faces that show it, counting from 0.
pub data Pattern { powers: Powers, labels: List<Int> }

pub fn Pattern.weight(self) -> Int { @labels.size }

// A larger blank shows each of the labels several times, which leaves their chances alone.
pub fn Pattern.on_blank(self, faces: Int) -> Die {
  require faces % @weight() == 0

  @labels.flat_map(label => List.filled(faces / @weight(), label))
}

// Every pattern that fits a blank of one of these shapes, with its labels at most `width` apart.
pub fn find_patterns(factoring: Factoring, shapes: [Int], width: Int) -> List<Pattern> {
  powers = List.filled(factoring.factors.size, 0)
  var search = Search { factoring, shapes, width, powers }
  search.extend(0, [1], 1)
  take search.found
}

type Search {
  factoring: read Factoring,
  shapes: [Int],
  width: Int,
  powers: Powers,
  found: List<Pattern> = [],
}

// `product` is made of the factors before `at`. A negative coefficient doesn't rule it out, since a
// later factor may cancel that. But its weight and its degree can only grow.
fn Search.extend(edit self, at: Int, take product: Polynomial, take weight: Int) {
  if at == @powers.size { return @keep_if_die(product) }

  factor = @factoring.factors[at]
  for power in 0..=@factoring.powers[at] {
    if power > 0 {
      weight *= factor.weight()
      if not @shapes.any(faces => faces % weight == 0) { return }
      if degree(product) + degree(factor.polynomial) > @width { return }
      product = multiply(product, factor.polynomial)
    }

    @powers[at] = power
    @extend(at + 1, product, weight)
  }
}

fn Search.keep_if_die(edit self, product: Polynomial) {
  if product.any(count => count < 0) { return }
  labels = terms(product).flat_map(term => List.filled(term.coefficient, term.power))
  @found.push(Pattern { powers: @powers, labels })
}
