// Shares all of the factors out among chosen blanks.
import ./blanks { weight_left }
import ./dice { Die }
import ./factoring { Factoring, Powers, is_within, without }
import ./ones { Forecast, Outlook }
import ./patterns { Pattern, greatest_width }

// Visits each way to give every blank a pattern, so that no factor is left over. `shapes` has each
// blank's faces, in order. The dice that are visited count from 0. With a forecast, it skips
// groupings that are sure to fail `--keep ones`. `visit` is also told if the grouping is an earlier
// one with two patterns swapped.
pub fn for_each_grouping<E>(
  factoring: Factoring,
  patterns: [Pattern],
  shapes: [Int],
  take forecast: Forecast?,
  visit: fn([Die], Bool) fails E,
) {
  require shapes.size >= 1 and shapes.is_sorted()

  var positions = Map<Powers, Int>()
  for at, pattern in patterns { positions[pattern.powers] = at }
  var search = GroupingSearch {
    patterns,
    positions,
    widest: greatest_width(patterns),
    shapes,
    forecast,
  }

  _ = search.share(factoring.powers, factoring.weight(), factoring.width(), visit)
}

type GroupingSearch {
  patterns: [Pattern],
  positions: Map<Powers, Int>,
  widest: Int,
  shapes: [Int],
  forecast: Forecast?,
  chosen: List<Int> = [],  // The position of each blank's pattern, so far.
  // For a blank and the factors left, a position from which on no pattern leads anywhere.
  dead_ends: Map<(Int, Powers), Int> = Map(),
  // The same with a forecast, where it also depends on the outlook.
  foreseen_ends: Map<(Int, Powers, Outlook), Int> = Map(),
}

// Shares out the factors that are `left`, which have this weight and width. Returns whether there
// was any way.
fn GroupingSearch.share<E>(
  edit self,
  left: Powers,
  weight: Int,
  width: Int,
  visit: fn([Die], Bool) fails E,
) -> Bool {
  claim if succeeds { @chosen.size == old @chosen.size }
  decreases @shapes.size - @chosen.size

  blank: Int = @chosen.size
  faces = @shapes[blank]
  if width > (@shapes.size - blank) * @widest { return false }
  if edit @forecast is some(forecast) and not forecast.may_pass(@chosen, weight) { return false }

  // Blanks of one shape take patterns in order, so that swapping two doesn't make a new grouping.
  first = if blank > 0 and @shapes[blank - 1] == faces { @chosen[blank - 1] } else { 0 }
  if blank == @shapes.size - 1 {
    last = @positions.get(left) else return false
    if last < first or faces % weight != 0 { return false }
    chosen = @chosen + [last]
    visit(@dice_from(chosen), @is_swapped(chosen))
    return true
  }

  var found = false
  end = @dead_end(left) else @patterns.size
  for at in first..end {
    pattern = @patterns[at]
    if faces % pattern.weight() != 0 or not is_within(pattern.powers, left) { continue }
    other_weight = weight / pattern.weight()
    if not can_carry(@shapes[blank + 1..], other_weight) { continue }

    others = without(left, pattern.powers)
    @chosen.push(at)
    if @share(others, other_weight, width - pattern.width(), visit) { found = true }
    @chosen.truncate(blank)
  }

  if not found { @note_dead_end(left, min(first, end)) }
  found
}

fn GroupingSearch.dead_end(self, left: Powers) -> Int? {
  blank: Int = @chosen.size
  forecast = @forecast else return @dead_ends.get((blank, left))
  @foreseen_ends.get((blank, left, forecast.outlook(@chosen)))
}

fn GroupingSearch.note_dead_end(edit self, left: Powers, position: Int) {
  blank: Int = @chosen.size
  if @forecast is some(forecast) {
    @foreseen_ends[(blank, left, forecast.outlook(@chosen))] = position
  } else {
    @dead_ends[(blank, left)] = position
  }
}

fn GroupingSearch.dice_from(self, chosen: [Int]) -> List<Die> {
  List.filled_by(chosen.size, blank => @patterns[chosen[blank]].on_blank(@shapes[blank]))
}

// Whether two patterns are out of order, though each would fit the other's blank.
fn GroupingSearch.is_swapped(self, chosen: [Int]) -> Bool {
  any later in 0..chosen.size {
    any earlier in 0..later {
      chosen[later] < chosen[earlier]
        and @shapes[earlier] % @patterns[chosen[later]].weight() == 0
        and @shapes[later] % @patterns[chosen[earlier]].weight() == 0
    }
  }
}

fn can_carry(shapes: [Int], take weight: Int) -> Bool {
  for faces in shapes { weight = weight_left(weight, faces) }
  weight == 1
}
