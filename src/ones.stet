// Foresees that a grouping will fail `--keep ones`, before all of its patterns are chosen.
//
// This is for dice that all count from 1, so that a die's 1s are its pattern's 0s. Call a pattern's
// other labels its misses. The chance of no 1 is then the product of the patterns' misses, out of
// the product of their weights, which is the same for every grouping.
import ./dice { can_count_rolls }
import ./effects { Chance, Effect }
import ./factoring { Factoring }
import ./patterns { Pattern }
import ./request { Request }
import ./tolerance { Tenths, tenths_apart }

// This is made once for a request, and makes a Forecast for each choice of blanks.
pub type Forecaster {
  original: Chance,
  within: Tenths,
  rolls: Int,
  misses: List<Int>,        // The misses of each pattern, by its position.
  kinds: List<(Int, Int)>,  // Each weight and misses that some pattern has.
}

// Returns none unless the request keeps ones, and every die has to count from 1.
pub fn forecaster_for(request: Request, factoring: Factoring, patterns: [Pattern]) -> Forecaster? {
  if not request.keep.has(:a_one) or request.min != 1 or factoring.lowest_total != request.count {
    return none
  }

  misses = patterns.map(pattern => Int(pattern.labels.count(label => label != 0)))
  var kinds = Set<(Int, Int)>()
  for at, pattern in patterns { kinds.add((pattern.weight(), misses[at])) }

  Forecaster {
    original: Effect.a_one.chance(request.original),
    within: request.within,
    rolls: factoring.weight(),
    misses,
    kinds: kinds.keys(),
  }
}

// Returns none if these blanks have too many rolls to count. The search has to reach a set on them,
// as that refuses the request even if the set would fail.
pub fn Forecaster.forecast(self, shapes: [Int]) -> Forecast? {
  if not can_count_rolls(shapes) { return none }
  Forecast { forecaster: self, shapes }
}

pub type Forecast {
  forecaster: read Forecaster,
  shapes: [Int],
  // The answers of `may_finish` so far. They hold only for these shapes.
  known: Map<(Int, Int, Int), Bool> = Map(),
}

// The product of the chosen patterns' misses, which is all that a forecast needs to know of them.
pub type Outlook = Int where it >= 0

// `chosen` has the positions of the first blanks' patterns.
pub fn Forecast.outlook(self, chosen: [Int]) -> Outlook {
  var product = 1
  for at in chosen { product *= @forecaster.misses[at] }
  product
}

// The other blanks have to carry `weight`. Returns false only if no patterns for them can keep the
// chance.
pub fn Forecast.may_pass(edit self, chosen: [Int], weight: Int) -> Bool {
  @may_finish(chosen.size, weight, @outlook(chosen))
}

// The patterns before this blank have this product of misses.
fn Forecast.may_finish(edit self, blank: Int, weight: Int, misses: Int) -> Bool {
  decreases @shapes.size - blank

  faces = @shapes.get(blank) else return weight == 1 and @forecaster.is_near(misses)
  state = (blank, weight, misses)
  if @known.get(state) is some(answer) { return answer }
  var answer = false
  for (own_weight, own_misses) in @forecaster.kinds {
    if faces % own_weight != 0 or weight % own_weight != 0 { continue }
    answer = @may_finish(blank + 1, weight / own_weight, misses * own_misses)
    if answer { break }
  }

  @known[state] = answer
  answer
}

fn Forecaster.is_near(self, misses: Int) -> Bool {
  tenths_apart(@original, Chance { ways: @rolls - misses, rolls: @rolls }) <= @within
}
