// Foresees that a grouping will fail `--keep ones`, before all of its patterns are chosen.
//
// This is for dice that all count from 1, so that a die's 1s are its pattern's 0s. Call a pattern's
// other labels its misses. The chance of no 1 is then the product of the patterns' misses, out of
// the product of their weights, which is the same for every grouping.
import ./effects { Chance, Effect }
import ./factoring { Factoring }
import ./patterns { Pattern }
import ./request { Request }
import ./tolerance { Tenths, tenths_apart }

// A forecast is for one choice of blanks.
pub type Forecast {
  original: Chance,
  within: Tenths,
  rolls: Int,
  kinds: Set<(Int, Int)>,  // The weight and the misses of each pattern.
  known: Map<(Int, Int, Int), Bool> = Map(),
}

// Returns none unless the request keeps ones, and every die has to count from 1.
pub fn forecast_for(request: Request, factoring: Factoring, patterns: [Pattern]) -> Forecast? {
  if not request.keep.has(:a_one) or request.min != 1 or factoring.lowest_total != request.count {
    return none
  }

  Forecast {
    original: Effect.a_one.chance(request.original),
    within: request.within,
    rolls: factoring.weight(),
    kinds: Set.of(patterns.map(pattern => (pattern.weight(), misses_of(pattern)))),
  }
}

pub fn misses_of(pattern: Pattern) -> Int { pattern.labels.count(label => label != 0) }

// The earlier blanks' patterns have this product of misses, and the last blanks, of these shapes,
// have to carry `weight`. Returns false only if no patterns for them can keep the chance.
pub fn Forecast.may_pass(edit self, shapes: [Int], weight: Int, misses: Int) -> Bool {
  decreases shapes.size

  faces = shapes.first() else {
    chance = Chance { ways: @rolls - misses, rolls: @rolls }
    return weight == 1 and tenths_apart(@original, chance) <= @within
  }

  state = (Int(shapes.size), weight, misses)
  if @known.get(state) is some(answer) { return answer }
  var answer = false
  for (own_weight, own_misses) in @kinds.keys() {
    if faces % own_weight != 0 or weight % own_weight != 0 { continue }
    answer = @may_pass(shapes[1..], weight / own_weight, misses * own_misses)
    if answer { break }
  }

  @known[state] = answer
  answer
}
