// The order in which patterns are tried, which is also the order of the sets that they make.
import ./factoring { Factoring, Powers }
import ./patterns { Pattern, deciding_order }

// Patterns that fill a blank without repeats, and are close to an original die, go first. They're
// the likeliest to leave factors that suit the other blanks. The patterns are for the dice in
// steps, but the order of the list goes by the factors that the member is shown.
pub fn sort_best_first(edit patterns: [Pattern], factoring: Factoring) {
  sources = deciding_order(factoring).map(factor => factoring.sources[factor])
  patterns.sort_by(pattern => sources.map(source => pattern.powers[source]))  // This breaks ties.
  patterns.sort_by(pattern => (-pattern.weight(), strangeness(pattern, factoring)))
}

// How many factors the pattern differs by from the nearest original die.
fn strangeness(pattern: Pattern, factoring: Factoring) -> Int {
  distances = factoring.original_shares.map(share => distance(share, pattern, factoring.sources))
  distances.min() else panic("there's an original die")
}

fn distance(share: Powers, pattern: Pattern, sources: [Int]) -> Int {
  var total = 0
  for at, power in share { total += (power - pattern.powers[sources[at]]).abs() }
  total
}
