// Why the counts of totals are right, and why it's enough to compare them in steps.
part of totals

proof fn one_more_die(totals: Totals, others: [Die], faces: [Int], at: Int) {
  require totals.describes(others)
  claim faces.sum(face => count_at(totals.counts, at - face))
    == faces.sum(face => ways(others, totals.lowest + at - face))

  prove every face in faces {
    count_at(totals.counts, at - face) == ways(others, totals.lowest + at - face)
  } by {
    covers_every_total(totals, others, totals.lowest + at - face)
  }
}

proof fn covers_every_total(totals: Totals, dice: [Die], total: Int) {
  require totals.describes(dice)
  claim ways(dice, total) == count_at(totals.counts, total - totals.lowest)

  if not (0 <= total - totals.lowest < totals.counts.size) { no_ways_outside(dice, total) }
}

proof fn no_ways_outside(dice: [Die], total: Int) {
  require total < dice.sum(die => die[0]) or total > dice.sum(die => die[die.size - 1])
  claim ways(dice, total) == 0
  decreases dice.size

  if dice.size > 0 {
    others = dice[..dice.size - 1]
    last = dice[dice.size - 1]
    prove every face in last { ways(others, total - face) == 0 } by {
      no_ways_outside(others, total - face)
    }
  }
}

// A total can be rolled only if it's a whole number of steps above the lowest.
proof fn ways_in_steps(dice: [Die], small: [Die], step: Int, total: Int, steps: Int, rest: Int) {
  require are_in_steps(small, dice, step), 0 <= rest < step
  require total == dice.sum(die => die[0]) + steps * step + rest
  claim ways(dice, total) == if rest == 0 { ways(small, steps) } else { 0 }
  claim small.sum(die => die[0]) == 0
  decreases dice.size

  if dice.size > 0 {
    last = dice.size - 1
    (others, small_others) = (dice[..last], small[..last])
    (die, small_die) = (dice[last], small[last])
    prove every at in 0..die.size {
      ways(others, total - die[at])
        == if rest == 0 { ways(small_others, steps - small_die[at]) } else { 0 }
    } by {
      ways_in_steps(others, small_others, step, total - die[at], steps - small_die[at], rest)
    }

    ways_in_steps(others, small_others, step, total - die[0], steps - small_die[0], rest)
  }
}

// A set with the same odds can roll the other's lowest and highest totals.
pub proof fn reaches_extremes(set: [Die], original: [Die], low: Int, high: Int) {
  require same_odds(set, original)
  require low == original.sum(die => die[0]), high == original.sum(die => die[die.size - 1])
  claim if Int.min_value() <= low <= Int.max_value() { set.sum(die => die[0]) <= low }
  claim if Int.min_value() <= high <= Int.max_value() { set.sum(die => die[die.size - 1]) >= high }

  rolls_extremes(original)
  if set.sum(die => die[0]) > low { no_ways_outside(set, low) }
  if set.sum(die => die[die.size - 1]) < high { no_ways_outside(set, high) }
}

proof fn rolls_extremes(dice: [Die]) {
  claim ways(dice, dice.sum(die => die[0])) >= 1
  claim ways(dice, dice.sum(die => die[die.size - 1])) >= 1
  decreases dice.size

  if dice.size > 0 { rolls_extremes(dice[..dice.size - 1]) }
}
