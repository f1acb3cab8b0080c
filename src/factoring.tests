import ./helpers { SmallDie, dice_of, every_roll }
import ./polynomial { wrapping_multiply }
import ./totals { Totals, count_totals }

// The factors that the member is shown, and their powers.
fn Factoring.shown_factors(self) -> List<Factor> {
  @shown.map(piece => Factor { kind: piece.kind, polynomial: @shown_polynomial(piece) })
}

fn Factoring.shown_powers(self) -> List<Int> { @shown.map(piece => piece.power_in(@powers)) }

fn kinds_and_powers(text: Str) -> (List<Kind>, List<Int>) {
  factoring = factor_totals(dice_of(text))
  (factoring.shown_factors().map(factor => factor.kind), factoring.shown_powers())
}

test "divides out each cyclotomic factor as often as it goes" {
  expect kinds_and_powers("2d6") == ([:cyclotomic(2), :cyclotomic(3), :cyclotomic(6)], [2, 2, 2])
  expect kinds_and_powers("0,1,1,1,2,2,2,3") == ([:cyclotomic(2)], [3])
  expect kinds_and_powers("5,5,5") == ([], [])
}

test "keeps apart what's left of different dice" {
  expect kinds_and_powers("2x1,1,2 1,2,2,2,3,3")
    == ([:cyclotomic(2), :unsplit, :unsplit], [1, 2, 1])
}

test "the factors multiply back to the totals" (a: SmallDie, b: SmallDie) {
  set: List<Die> = [a.with_at_most(12), b.with_at_most(12)]
  factoring = factor_totals(set)
  var product: Polynomial = [factoring.repeats]
  for at, factor in factoring.shown_factors() {
    for _ in 0..factoring.shown_powers()[at] {
      product = wrapping_multiply(product, factor.polynomial)
    }

    match factor.kind {
      :cyclotomic(order) => expect factor.polynomial == cyclotomic(order)
      :unsplit => for order in 2..60 { expect divide(factor.polynomial, cyclotomic(order)) is none }
    }
  }

  expect Totals { lowest: factoring.lowest_total, counts: product } == count_totals(set)
}

// The orders of 1 + x^step + x^(2 step) + ..., which is (x^(faces step) - 1) / (x^step - 1).
fn orders_of_even_die(faces: Int, step: Int) -> List<Kind> {
  var kinds = List<Kind>()
  for order in 2..=faces * step {
    if faces * step % order == 0 and step % order != 0 { kinds.push(:cyclotomic(order)) }
  }

  kinds
}

type Faces = Int where 2 <= it <= 6
type Step = Int where 1 <= it <= 1000
type Heavy = Int where 2 <= it <= 5000

test "finds every cyclotomic factor of a wide, lopsided die" (
  faces: Faces,
  step: Step,
  heavy: Heavy,
  gap: Step,
) {
  set_time_limit(120s)

  // Each evenly spaced label is on many faces, and one more face is a gap above it.
  var labels = List<Int>()
  for at in 0..faces {
    labels.grow_by(heavy, at * step)
    labels.push(at * step + gap)
  }

  factors = factor_totals([labels.sorted()]).shown_factors()
  expect factors.map(factor => factor.kind) == orders_of_even_die(faces, step) + [:unsplit]
  expect factors[factors.size - 1].polynomial == [Int(heavy)] + List.filled(gap - 1, 0) + [1]
}

test "finds a factor that a wide die has several times" {
  expect kinds_and_powers("0,4096,4096,4096,8192,8192,8192,12288") == ([:cyclotomic(8192)], [3])

  // Beside a d3 there's no common step, so the die is factored at its full width.
  expect kinds_and_powers("0,4096,4096,4096,8192,8192,8192,12288 d3")
    == ([:cyclotomic(3), :cyclotomic(8192)], [1, 3])
}

test "a die with small factors isn't refused for what's left partway through dividing them out" {
  set_time_limit(120s)
  expect factor_totals(dice_of("0,15015,15015,15015,30030,30030,30030,45045")).shown_powers()
    == List.filled(32, 3)
  expect factor_totals(dice_of("0,15015,15015,15015,30030,30030,30030,45045 3d3")).shown_powers()
    == List.filled(33, 3)
}

type Copies = Int where 1 <= it <= 14

test "a die that stands for many coins has just their factors" (copies: Copies, other: Step) {
  set_time_limit(120s)
  steps = List.filled(copies, each(1, 15, 101, 105)) + [Int(other)]
  die: Die = every_roll(steps.map(step => [0, step])).map(roll => roll.sum()).sorted()
  expected = steps.flat_map(step => orders_of_even_die(2, step))
  factoring = factor_totals([die])
  expect Set.of(factoring.shown_factors().map(factor => factor.kind)) == Set.of(expected)
  for at, factor in factoring.shown_factors() {
    expect factoring.shown_powers()[at] == expected.count(kind => kind == factor.kind)
  }
}

type Multiplier = Int where 1 <= it <= 120

test "multiplied dice have the factors that dividing each die finds" (
  a: SmallDie,
  b: SmallDie,
  multiplier: Multiplier,
) {
  set_time_limit(120s)
  small: List<Die> = [a.with_at_most(6), [1, 2, 3, 4, 5, 6], b.with_at_most(4)]
  set: List<Die> = small.map(die => die.map(label => label * multiplier))
  by_die = set.map(die => factor_die(die))
  all = by_die.flat_map(copies => copies)
  factoring = factor_totals(set)
  expect factoring.shown_factors() == Set.of(all).keys().sorted_by(factor => factor.kind.rank())
  for at, factor in factoring.shown_factors() {
    expect factoring.shown_powers()[at] == all.count(other => other == factor)
    expect factoring.shown_stride(factoring.shown[at]) == stride_of(factor.polynomial)
    expect factoring.original_shares.map(share => factoring.shown[at].power_in(share))
      == by_die.map(copies => Int(copies.count(other => other == factor)))
  }
}
