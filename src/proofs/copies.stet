// Why copies have the same signature.
part of copies

spec fn entry_of(die: Die, label: Int) -> (Int, Int, Int) {
  common = die.count_of(label).gcd(die.size)
  (label, die.count_of(label) / common, die.size / common)
}

spec fn profile_of(die: Die) -> [(Int, Int, Int)] {
  die.deduped().map(label => entry_of(die, label))
}

spec fn is_signature_of(profiles: Signature, set: [Die]) -> Bool {
  profiles.is_sorted() and is_permutation(profiles, set.map(die => profile_of(die)))
}

proof fn copies_share_a_signature(a: [Die], of_a: Signature, b: [Die], of_b: Signature) {
  claim if are_copies(a, b) and is_signature_of(of_a, a) and is_signature_of(of_b, b) {
    of_a == of_b
  }

  if are_copies(a, b) and is_signature_of(of_a, a) and is_signature_of(of_b, b) {
    prove every partners: List<Die> {
      if is_permutation(partners, b) and pair_off(a, partners) { is_permutation(of_a, of_b) }
    } by {
      if is_permutation(partners, b) and pair_off(a, partners) {
        same_profiles(a, partners)
        permutation_map(partners, b, die => profile_of(die))
      }
    }

    one_sorted_order(of_a, of_b)
  }
}

proof fn same_profiles(a: [Die], b: [Die]) {
  require pair_off(a, b)
  claim a.map(die => profile_of(die)) == b.map(die => profile_of(die))

  prove every at in 0..a.size { profile_of(a[at]) == profile_of(b[at]) } by {
    same_profile(a[at], b[at])
  }
}

proof fn same_profile(a: Die, b: Die) {
  require show_alike(a, b)
  claim profile_of(a) == profile_of(b)

  same_labels(a, b)
  prove every label in a.deduped() { entry_of(a, label) == entry_of(b, label) } by {
    same_lowest_terms(a.count_of(label), a.size, b.count_of(label), b.size)
  }
}

proof fn same_labels(a: Die, b: Die) {
  require every label in a { b.has(label) }
  require every label in b { a.has(label) }
  claim a.deduped() == b.deduped()

  prove every label in a.deduped() { a.has(label) and b.deduped().has(label) }

  same_members_sorted(a.deduped(), b.deduped(), (first, second) => first < second)
}

proof fn same_lowest_terms(a: Size, b: Size, c: Size, d: Size) {
  require b >= 1, d >= 1, a * d == c * b

  spec (g, h) = (a.gcd(b), c.gcd(d))
  claim a / g == c / h and b / g == d / h

  // Both fractions are in lowest terms, so each one's bottom is a multiple of the other's.
  in_lowest_terms(a, b)
  in_lowest_terms(c, d)
  prove (a / g) * (d / h) == (c / h) * (b / g)
  is_a_multiple(a / g, b / g, c / h, d / h)
  is_a_multiple(c / h, d / h, a / g, b / g)
}

spec fn are_coprime(a: Int, b: Int) -> Bool {
  every divisor: Size {
    if divisor > 1 { a % divisor != 0 or b % divisor != 0 }
  }
}

proof fn in_lowest_terms(a: Size, b: Size) {
  require b >= 1
  claim are_coprime(a / a.gcd(b), b / a.gcd(b))

  g = a.gcd(b)
  prove every divisor: Size {
    if divisor > 1 { (a / g) % divisor != 0 or (b / g) % divisor != 0 }
  } by {
    if divisor > 1 and (a / g) % divisor == 0 and (b / g) % divisor == 0 {
      division_is_unique(a, g * divisor, a / g / divisor, 0)
    }
  }
}

// If a/b is in lowest terms and equals c/d, then d is a multiple of b. This follows Euclid's steps.
proof fn is_a_multiple(a: Size, b: Size, c: Int, d: Int) {
  require b >= 1, c >= 0, d >= 0, are_coprime(a, b), a * d == c * b
  claim d == d / b * b and c == d / b * a
  decreases a + b

  if a >= b {
    is_a_multiple(a - b, b, c - d, d)
  } else if a > 0 {
    is_a_multiple(a, b - a, c, d - c)
  }
}
