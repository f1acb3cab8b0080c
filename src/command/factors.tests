// The factors that the report prints, and its disclosure of those left unsplit.
import server/scenarios { CommandResult, run_command }
import ../cyclotomic { cyclotomic }
import ../draws { draw }
import ../helpers { SmallDie, every_roll }
import ../main { printout_of, with_tool }
import ../polynomial { Polynomial, divide }
import ../printout { Terms, read_factoring }

test "shows the factors, and discloses each that's left unsplit" with scenarios {
  with_tool(() => {
    split = run_command("2d6").stdout
    expect split.contains("= x^2 * C2^2 * C3^2 * C6^2\n") and not split.contains("Left unsplit")

    unsplit = run_command("1,1,2 1,2,4 1,1,2,2").stdout
    expect unsplit.contains("= 2x^3 * C2 * U1 * U2\n")
    expect unsplit.contains("  U1 = 2 + x\n  U2 = 1 + x + x^3\nLeft unsplit: U1, U2.")
  })
}

test "dice in steps of 10 are shown with the factors of their own numbers" with scenarios {
  expected = """
    Original: totals 20 to 60, in 12 rolls
      d3    10 10 20
      d4    10 20 30 40

    Totals = 2x^20 + 3x^30 + 3x^40 + 3x^50 + x^60
           = x^20 * C4 * C8 * C20 * C40 * U1
      C4 = 1 + x^2
      C8 = 1 + x^4
      C20 = 1 - x^2 + x^4 - x^6 + x^8
      C40 = 1 - x^4 + x^8 - x^12 + x^16
      U1 = 2 + x^10
    Left unsplit: U1. A factor that isn't cyclotomic is kept whole,
    so any set that needs a part of one is missed.

    New sets of 2 dice from 1d2, 1d6, numbered from 10 up:

    Set 1
      d2    10 30
      d6    10 10 20 20 20 30
        doubles         1/4 (25.0%), as before
        at least one 1  never, as before

    Set 2
      d2    10 20
      d6    10 10 20 30 30 40
        doubles         1/4 (25.0%), as before
        at least one 1  never, as before

    Found 2 new sets, with exactly the original chance of every total.
    """

  with_tool(() => {
    expect run_command("10,10,20 10,20,30,40 --shapes 1d2,1d6 --min 10")
      == CommandResult { stdout: "{expected}\n" }
  })
}

fn times(a: Terms, b: Terms) -> Terms {
  var product = Terms()
  for power, coefficient in a {
    for shift, scale in b {
      product.get_or_insert(power + shift, 0) += coefficient * scale
    }
  }

  product.retain((_, coefficient) => coefficient != 0)
  product
}

fn as_polynomial(terms: Terms) -> Polynomial {
  var coefficients = List.filled((terms.keys().max() else 0) + 1, 0)
  for power, coefficient in terms { coefficients[power] = coefficient }
  coefficients
}

test "the printed factors multiply back to the totals, and every unsplit one is named" (
  seed: Int,
  extra: List<SmallDie>,
) with scenarios {
  set_time_limit(120s)
  original = draw(seed).request.original + extra.first_items(2).map(die => die.with_at_most(6))
  var totals = Terms()
  for roll in every_roll(original) { totals.increment(roll.sum()) }
  words = original.map(die => die.map(label => "{label}").join(","))
  with_tool(() => {
    // With too few blanks, there's no search to wait for.
    printed = read_factoring(printout_of("{words.join(" ")} --shapes 1d2 --count 2").factoring)
    expect printed.totals == totals
    expect printed.scale.size == 1
    expect Set.of(printed.factors.map(factor => factor.name)).size == printed.factors.size

    var product = copy printed.scale, unsplit = List<Text>()
    for factor in printed.factors {
      expect factor.power >= 1
      for _ in 0..factor.power { product = times(product, factor.terms) }
      polynomial = as_polynomial(factor.terms)
      expect polynomial.size > 1
      if factor.name.strip_prefix("C")?.to_int() is some(order) {
        expect polynomial == cyclotomic(order)
      } else {
        // No die here is wider than 30, and no order above 120 has a degree that low.
        for order in 2..=120 { expect divide(polynomial, cyclotomic(order)) is none }
        unsplit.push(factor.name)
      }
    }

    expect product == totals
    if unsplit.is_empty() {
      expect printed.disclosure == "Every factor is cyclotomic, and none is left unsplit."
    } else {
      expect printed.disclosure.starts_with("Left unsplit: {unsplit.join(", ")}. ")
    }
  })
}
