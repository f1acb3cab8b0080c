// Shares all of the factors out among the blanks.
import ./blanks { for_each_choice, is_on_smallest_blanks, smallest_blanks, weight_left }
import ./dice { Die }
import ./factoring { Factoring, Powers, is_within, without }
import ./ones { Forecast, Forecaster, Outlook }
import ./patterns { Pattern, find_patterns, greatest_width }
import ./ranking { sort_best_first }
import ./request { Request }
import ./scaling { scaled }

// A pattern for each blank, with no factor left over.
pub data Grouping {
  dice: List<Die>,   // These count from 0, in the member's own numbers and not in steps.
  is_swapped: Bool,  // Whether it's an earlier grouping, with two patterns on each other's blanks.
}

// The groupings that a request allows, on every choice of blanks.
pub type Groupings {
  request: read Request,
  factoring: read Factoring,
  pub readonly patterns: List<Pattern>,
  smallest: Map<Int, Int>,  // The blanks that a set with the fewest faces may use.
}

// No die's numbers may be more than `width` apart.
pub fn Groupings.new(request: Request, factoring: Factoring, width: Int) -> Groupings {
  var patterns = find_patterns(factoring, request.blanks.keys(), width / factoring.step)
  sort_best_first(edit patterns, factoring)
  weights = Set.of(patterns.map(pattern => pattern.weight()))
  smallest = smallest_blanks(request.blanks, request.count, weights)
  Groupings { request, factoring, patterns, smallest }
}

// Of the choices of blanks that suit some patterns, the one with the fewest faces is met first.
// That's because it's no larger than any other, blank for blank, when both are in order of size.
// With a forecaster, this skips groupings that are sure to fail `--keep ones`.
pub fn Groupings.for_each<E>(self, forecaster: read Forecaster?, visit: fn(Grouping) fails E) {
  blanks = if @request.distinct { @smallest } else { @request.blanks }
  for_each_choice(blanks, @request.count, @factoring.weight(), shapes => {
    for_each_grouping(@factoring, @patterns, shapes, forecaster?.forecast(shapes), grouping => {
      if not @request.distinct or is_on_smallest_blanks(grouping.dice, @smallest) {
        visit(grouping)
      }
    })
  })
}

// If this is true, `for_each` has already visited a copy of the grouping.
pub fn Groupings.is_later_copy(self, grouping: Grouping) -> Bool {
  grouping.is_swapped or not is_on_smallest_blanks(grouping.dice, @smallest)
}

// Visits each grouping on one choice of blanks. `shapes` has each blank's faces, in order.
pub fn for_each_grouping<E>(
  factoring: Factoring,
  patterns: [Pattern],
  shapes: [Int],
  take forecast: Forecast?,
  visit: fn(Grouping) fails E,
) {
  require shapes.size >= 1 and shapes.is_sorted()

  var positions = Map<Powers, Int>()
  for at, pattern in patterns { positions[pattern.powers] = at }
  var search = GroupingSearch {
    patterns,
    positions,
    widest: greatest_width(patterns),
    step: factoring.step,
    shapes,
    forecast,
  }

  _ = search.share(factoring.powers, factoring.weight(), factoring.width(), visit)
}

type GroupingSearch {
  patterns: [Pattern],
  positions: Map<Powers, Int>,
  widest: Int,
  step: Int,
  shapes: [Int],
  forecast: Forecast?,
  chosen: List<Int> = [],  // The position of each blank's pattern, so far.
  // For a blank and the factors left, a position from which on no pattern leads anywhere.
  dead_ends: Map<(Int, Powers), Int> = Map(),
  // The same with a forecast, where it also depends on the outlook.
  foreseen_ends: Map<(Int, Powers, Outlook), Int> = Map(),
}

// Shares out the factors that are `left`, which have this weight and width. Returns whether there
// was any way.
fn GroupingSearch.share<E>(
  edit self,
  left: Powers,
  weight: Int,
  width: Int,
  visit: fn(Grouping) fails E,
) -> Bool {
  claim if succeeds { @chosen.size == old @chosen.size }
  decreases @shapes.size - @chosen.size

  blank: Int = @chosen.size
  faces = @shapes[blank]
  if width > (@shapes.size - blank) * @widest { return false }
  if edit @forecast is some(forecast) and not forecast.may_pass(@chosen, weight) { return false }

  // Blanks of one shape take patterns in order, so that swapping two doesn't make a new grouping.
  first = if blank > 0 and @shapes[blank - 1] == faces { @chosen[blank - 1] } else { 0 }
  if blank == @shapes.size - 1 {
    last = @positions.get(left) else return false
    if last < first or faces % weight != 0 { return false }
    visit(@grouping_of(@chosen + [last]))
    return true
  }

  var found = false
  end = @dead_end(left) else @patterns.size
  for at in first..end {
    pattern = @patterns[at]
    if faces % pattern.weight() != 0 or not is_within(pattern.powers, left) { continue }
    other_weight = weight / pattern.weight()
    if not can_carry(@shapes[blank + 1..], other_weight) { continue }

    others = without(left, pattern.powers)
    @chosen.push(at)
    if @share(others, other_weight, width - pattern.width(), visit) { found = true }
    @chosen.truncate(blank)
  }

  if not found { @note_dead_end(left, min(first, end)) }
  found
}

fn GroupingSearch.dead_end(self, left: Powers) -> Int? {
  blank: Int = @chosen.size
  forecast = @forecast else return @dead_ends.get((blank, left))
  @foreseen_ends.get((blank, left, forecast.outlook(@chosen)))
}

fn GroupingSearch.note_dead_end(edit self, left: Powers, position: Int) {
  blank: Int = @chosen.size
  if @forecast is some(forecast) {
    @foreseen_ends[(blank, left, forecast.outlook(@chosen))] = position
  } else {
    @dead_ends[(blank, left)] = position
  }
}

fn GroupingSearch.grouping_of(self, chosen: [Int]) -> Grouping {
  dice = List.filled_by(chosen.size, blank => {
    scaled(@patterns[chosen[blank]].on_blank(@shapes[blank]), @step)
  })

  Grouping { dice, is_swapped: @is_swapped(chosen) }
}

// Whether two patterns are out of order, though each would fit the other's blank.
fn GroupingSearch.is_swapped(self, chosen: [Int]) -> Bool {
  any later in 0..chosen.size {
    any earlier in 0..later {
      chosen[later] < chosen[earlier]
        and @shapes[earlier] % @patterns[chosen[later]].weight() == 0
        and @shapes[later] % @patterns[chosen[earlier]].weight() == 0
    }
  }
}

fn can_carry(shapes: [Int], take weight: Int) -> Bool {
  for faces in shapes { weight = weight_left(weight, faces) }
  weight == 1
}
