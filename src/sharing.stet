// A quick look at whether the factors can be shared out at all. If they can't, the search would
// find that out afresh for every choice of blanks.
import ./factoring { Factoring, Powers, is_within, without }
import ./patterns { Pattern, greatest_width }

// After trying this many patterns, the look ends undecided, so that it never holds a search up.
const most_tries = 1_000_000

// Returns false only if no `count` of the patterns use up the factors, even on unlimited blanks.
pub fn may_share_out(factoring: Factoring, patterns: [Pattern], count: Int) -> Bool {
  var holders = List.filled(factoring.factors.size, List<Int>())
  for at, pattern in patterns {
    for factor, power in pattern.powers {
      if power > 0 { holders[factor].push(at) }
    }
  }

  var look = QuickLook { patterns, holders, widest: greatest_width(patterns) }
  look.may_use_up(factoring.powers, factoring.width(), count)
}

type QuickLook {
  patterns: [Pattern],
  holders: [List<Int>],  // For each factor, the positions of the patterns that have it.
  widest: Int,
  too_few: Map<Powers, Int> = Map(),  // For the factors left, a count that's known not to do.
  tries: Int = 0,
}

// Whether `count` patterns may use up the factors that are `left`, which have this width. Some die
// has to take each factor, so this starts with the one that the fewest patterns have.
fn QuickLook.may_use_up(edit self, left: Powers, width: Int, count: Int) -> Bool {
  if width > count * @widest { return false }
  if @too_few.get(left) is some(known) and count <= known { return false }
  remaining = List.filled_by(left.size, factor => Int(factor)).filter(factor => left[factor] > 0)
  hardest = remaining.min_by(factor => @holders[factor].size) else return true
  for at in @holders[hardest] {
    @tries += 1
    if @tries > most_tries { return true }
    pattern = @patterns[at]
    if not is_within(pattern.powers, left) { continue }
    if @may_use_up(without(left, pattern.powers), width - pattern.width(), count - 1) {
      return true
    }
  }

  @too_few[left] = count
  false
}
