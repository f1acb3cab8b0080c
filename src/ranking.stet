// The order in which patterns are tried, which sets the order of the member's list. It goes by the
// shown factors, so that the list is the same whatever step the dice were factored in.
import ./factoring { Factoring, Powers, ShownFactor }
import ./patterns { Pattern, deciding_order }

// Patterns that fill a blank without repeats, and are close to an original die, go first. They're
// the likeliest to leave factors that suit the other blanks.
pub fn sort_best_first(edit patterns: [Pattern], factoring: Factoring) {
  sort_as_decided(edit patterns, factoring)  // This breaks ties.
  patterns.sort_by(pattern => (-pattern.weight(), strangeness(pattern, factoring)))
}

// The order in which `find_patterns` would find them, if it were given the shown factors.
fn sort_as_decided(edit patterns: [Pattern], factoring: Factoring) {
  strides = factoring.shown.map(piece => factoring.shown_stride(piece))
  pieces = deciding_order(strides).map(at => factoring.shown[at])
  patterns.sort_by(pattern => pieces.map(piece => piece.power_in(pattern.powers)))
}

// How many factors the pattern differs by from the nearest original die.
fn strangeness(pattern: Pattern, factoring: Factoring) -> Int {
  distances =
    factoring.original_shares.map(share => distance(share, pattern.powers, factoring.shown))
  distances.min() else panic("there's an original die")
}

fn distance(a: Powers, b: Powers, shown: [ShownFactor]) -> Int {
  shown.sum(piece => (piece.power_in(a) - piece.power_in(b)).abs())
}
