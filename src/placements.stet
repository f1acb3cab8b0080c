// Shares out the totals' power of x: the number that each die counts from.
import ./dice { Die, highest, highest_total, lowest_total }
import ./request { Request }

// The dice's lowest labels have to add up to `lowest_total`, and every label has to be from `floor`
// to `ceiling`.
pub type Bounds { lowest_total: Int, floor: Int, ceiling: Int }

// With no --max, a die can go as high as the highest total allows.
pub fn Bounds.new(request: Request) -> Bounds {
  ceiling = request.max else (highest_total(request.original) - (request.count - 1) * request.min)
  Bounds { lowest_total: lowest_total(request.original), floor: request.min, ceiling }
}

// How far apart a die's labels may be.
pub fn Bounds.width(self) -> Int { @ceiling - @floor }

// Whether any of this many dice can count from above the floor.
pub fn Bounds.has_slack(self, count: Int) -> Bool { count * @floor < @lowest_total }

// Visits each way to raise dice that count from 0 into the bounds. An even way comes first.
pub fn Bounds.for_each_placement<E>(self, grouping: [Die], visit: fn([Die]) fails E) {
  search = PlacementSearch { dice: grouping.sorted(), floor: @floor, ceiling: @ceiling }
  search.place([], @lowest_total, visit)
}

type Placed { set: List<Die> }

pub fn Bounds.first_placement(self, grouping: [Die]) -> List<Die> {
  @for_each_placement(grouping, set => { fail Placed { set } }) catch placed { return placed.set }
  panic("with no obstacle, every grouping of narrow enough patterns can be placed")
}

type PlacementSearch { dice: List<Die>, floor: Int, ceiling: Int }

// The first dice count from `starts`, and the starts of the rest have to add up to `left`.
fn PlacementSearch.place<E>(self, starts: [Int], left: Int, visit: fn([Die]) fails E) {
  decreases @dice.size - starts.size

  if starts.size == @dice.size {
    return visit(List.filled_by(starts.size, at => raised(@dice[at], starts[at])))
  }

  (least, most) = @next_starts(starts, left)
  if least > most { return }
  even = left.floor_div(@dice.size - starts.size).clamp(least, most)
  for start in reverse least..=even { @place((copy starts) + [start], left - start, visit) }
  for start in even + 1..=most { @place((copy starts) + [start], left - start, visit) }
}

// The range of starts for the next die that leave a way to place the others. Dice that are alike
// take their starts in rising order, so that swapping two doesn't make a new placement.
fn PlacementSearch.next_starts(self, starts: [Int], left: Int) -> (Int, Int) {
  at = starts.size
  die = @dice[at]
  alike = @dice[at..].count(other => other == die)
  own_least = if at > 0 and @dice[at - 1] == die { starts[at - 1] } else { @floor }
  most_for_later = @dice[at + 1..].sum(later => @ceiling - highest(later))
  least_for_unlike = (@dice.size - at - alike) * @floor

  least = max(own_least, left - most_for_later)
  most = min(@ceiling - highest(die), (left - least_for_unlike).floor_div(alike))
  (least, most)
}

fn raised(die: Die, start: Int) -> Die { die.map(label => label + start) }
