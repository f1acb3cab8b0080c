// Why no set is offered twice.
part of offers

// Two offers never differ only in the order of their dice.
pub proof fn appears_once(offers: Offers, a: List<Die>, b: List<Die>) {
  require offers.sets.has(a), offers.sets.has(b), is_permutation(a, b)
  claim a == b

  // In a lemma of its own, this is proved without the Offers' other claims in the way.
  one_sorted_order(a, b)
}
