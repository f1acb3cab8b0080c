import ./helpers { SmallDie, dice_of }
import ./polynomial { multiply }
import ./totals { Totals, count_totals }

fn kinds_and_powers(text: Str) -> (List<Kind>, Powers) {
  factoring = factor_totals(dice_of(text))
  (factoring.factors.map(factor => factor.kind), factoring.powers)
}

test "divides out each cyclotomic factor as often as it goes" {
  expect kinds_and_powers("2d6") == ([:cyclotomic(2), :cyclotomic(3), :cyclotomic(6)], [2, 2, 2])
  expect kinds_and_powers("0,1,1,1,2,2,2,3") == ([:cyclotomic(2)], [3])
  expect kinds_and_powers("5,5,5") == ([], [])
}

test "keeps apart what's left of different dice" {
  expect kinds_and_powers("2x1,1,2 1,2,2,2,3,3")
    == ([:cyclotomic(2), :unsplit, :unsplit], [1, 2, 1])
}

test "the factors multiply back to the totals" (a: SmallDie, b: SmallDie) {
  set: List<Die> = [a.with_at_most(12), b.with_at_most(12)]
  factoring = factor_totals(set)
  var product: Polynomial = [factoring.repeats]
  for at, factor in factoring.factors {
    for _ in 0..factoring.powers[at] { product = multiply(product, factor.polynomial) }
    match factor.kind {
      :cyclotomic(order) => expect factor.polynomial == cyclotomic(order)
      :unsplit => for order in 2..60 { expect divide(factor.polynomial, cyclotomic(order)) is none }
    }
  }

  expect Totals { lowest: factoring.lowest_total, counts: product } == count_totals(set)
}
