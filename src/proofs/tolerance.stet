// Why chances can be compared in their lowest terms.
part of tolerance

proof fn same_gap(first: Chance, second: Chance, a: Int, b: Int, c: Int, d: Int, tenths: Int) {
  require b >= 1, d >= 1, first.ways * b == a * first.rolls, second.ways * d == c * second.rolls
  claim exceeds_by_at_most(first.ways, first.rolls, second.ways, second.rolls, tenths)
    == exceeds_by_at_most(a, b, c, d, tenths)
}
