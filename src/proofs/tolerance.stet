// Why chances can be compared in their lowest terms.
part of tolerance

proof fn judged_by_chances(
  set: [Die],
  original: [Die],
  effect: Effect,
  now: Chance,
  was: Chance,
  tenths: Int,
) {
  require is_chance_of(now, effect, set), is_chance_of(was, effect, original)
  claim keeps(set, original, effect, tenths)
    == (exceeds_by_at_most(now.ways, now.rolls, was.ways, was.rolls, tenths)
      and exceeds_by_at_most(was.ways, was.rolls, now.ways, now.rolls, tenths))

  // A chance is its count of rolls in lowest terms, and reducing two fractions keeps their gap.
  (ways_now, ways_before) = (effect.ways(set, []), effect.ways(original, []))
  same_gap(now, was, ways_now, rolls(set), ways_before, rolls(original), tenths)  // For a rise.
  same_gap(was, now, ways_before, rolls(original), ways_now, rolls(set), tenths)  // For a fall.
}

proof fn same_gap(first: Chance, second: Chance, a: Int, b: Int, c: Int, d: Int, tenths: Int) {
  require b >= 1, d >= 1, first.ways * b == a * first.rolls, second.ways * d == c * second.rolls
  claim exceeds_by_at_most(first.ways, first.rolls, second.ways, second.rolls, tenths)
    == exceeds_by_at_most(a, b, c, d, tenths)
}
