// How often dice roll each total. This counts from the faces alone, with no factors, so that it can
// judge what the search finds. It shares `scaling` with the search, and its proof covers that too.
part proofs/totals

import ./dice { Die, highest, lowest, lowest_total, roll_count, rolls }
import ./scaling { are_in_steps, common_step, in_steps }

// How many of the dice's rolls add up to `total`.
pub spec fn ways(dice: [Die], total: Int) -> Int {
  claim result >= 0

  if dice.size == 0 {
    return if total == 0 { 1 } else { 0 }
  }

  others = dice[..dice.size - 1]
  dice[dice.size - 1].sum(face => ways(others, total - face))
}

// Every total is as likely with one set as with the other. The fractions are cross-multiplied.
pub spec fn same_odds(a: [Die], b: [Die]) -> Bool {
  every total: Int { ways(a, total) * rolls(b) == ways(b, total) * rolls(a) }
}

// `counts[i]` rolls add up to `lowest + i`.
pub data Totals { lowest: Int, counts: List<Int> }

spec fn count_at(counts: [Int], at: Int) -> Int {
  if 0 <= at < counts.size { counts[at] } else { 0 }
}

spec fn Totals.describes(self, dice: [Die]) -> Bool {
  @lowest == dice.sum(die => die[0])
    and @lowest + @counts.size - 1 == dice.sum(die => die[die.size - 1])
    and every at in 0..@counts.size { @counts[at] == ways(dice, @lowest + at) }
}

pub fn count_totals(dice: [Die]) -> Totals {
  claim result.describes(dice)

  var totals = Totals { lowest: 0, counts: [1] }
  for at, die in dice {
    // The counts are right for the dice so far, and stay right when one more is rolled.
    invariant totals.describes(dice[..at])

    spec before = totals
    totals = totals.with_die(die)
    prove every i in 0..totals.counts.size {
      totals.counts[i] == ways(dice[..at + 1], totals.lowest + i)
    } by {
      one_more_die(before, dice[..at], die, i + die[0])
    }
  }

  totals
}

fn Totals.with_die(self, die: Die) -> Totals {
  claim result.lowest == @lowest + die[0]
  claim result.counts.size == @counts.size + die[die.size - 1] - die[0]
  claim every i in 0..result.counts.size {
    result.counts[i] == die.sum(face => count_at(@counts, i + die[0] - face))
  }

  var counts = List.filled(@counts.size + highest(die) - lowest(die), 0)
  for at, face in die {
    invariant every i in 0..counts.size {
      counts[i] == die[..at].sum(done => count_at(@counts, i + die[0] - done))
    }

    add_shifted(edit counts, @counts, face - lowest(die))
  }

  Totals { lowest: @lowest + lowest(die), counts }
}

fn add_shifted(edit sums: [Int], counts: [Int], shift: Int) {
  require 0 <= shift <= sums.size - counts.size
  claim every at in 0..sums.size { sums[at] == (old sums)[at] + count_at(counts, at - shift) }

  for done, count in counts { sums[shift + done] += count }
}

pub fn has_same_odds(a: [Die], b: [Die]) -> Bool {
  claim if succeeds and result { same_odds(a, b) }

  // These come first: once the rolls are known to fit in an Int, so does each total's count.
  (first_rolls, second_rolls) = (roll_count(a), roll_count(b))
  step = common_step(a + b)
  (small_a, small_b) = (in_steps(a, step), in_steps(b, step))
  (first, second) = (count_totals(small_a), count_totals(small_b))
  low = lowest_total(a)
  if low != lowest_total(b) or first.counts.size != second.counts.size { return false }
  for at, count in first.counts {
    if i128(count) * second_rolls != i128(second.counts[at]) * first_rolls { return false }
  }

  prove every total: Int { ways(a, total) * rolls(b) == ways(b, total) * rolls(a) } by {
    (steps, rest) = ((total - low).floor_div(step), (total - low).floor_mod(step))
    ways_in_steps(a, small_a, step, total, steps, rest)
    ways_in_steps(b, small_b, step, total, steps, rest)
    covers_every_total(first, small_a, steps)

    // Neither set can roll a total outside the range that was compared.
    covers_every_total(second, small_b, steps)
  }

  true
}
