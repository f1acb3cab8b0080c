// Tells when two sets are the same dice on different blanks.
part proofs/copies

import ./dice { Die }
import ./effects { faces_showing }
import ./sorting { in_order, one_sorted_order }

// The two dice show every number with the same chance.
spec fn show_alike(a: Die, b: Die) -> Bool {
  every label: Int { a.count_of(label) * b.size == b.count_of(label) * a.size }
}

spec fn pair_off(a: [Die], b: [Die]) -> Bool {
  a.size == b.size and every at in 0..a.size { show_alike(a[at], b[at]) }
}

pub spec fn are_copies(a: [Die], b: [Die]) -> Bool {
  any partners: List<Die> { is_permutation(partners, b) and pair_off(a, partners) }
}

// Each number that a die shows, and the top and bottom of its chance in lowest terms.
type Profile = List<(Int, Int, Int)>

// Two sets are copies just if they have the same signature.
pub type Signature = List<Profile>

pub fn signature(set: [Die]) -> Signature {
  claim is_signature_of(result, set)

  in_order(set.map(die => profile(die)))
}

// Remembers sets, so as to know their copies.
pub type Seen { signatures: Set<Signature> = Set() }

pub fn Seen.new() -> Seen { Seen {} }

pub spec fn Seen.has(self, set: [Die]) -> Bool {
  any known in @signatures { is_signature_of(known, set) }
}

// Returns false if a copy of the set has been seen.
pub fn Seen.add(edit self, set: [Die]) -> Bool {
  claim @has(set)
  claim every other: List<Die> {
    if (old self).has(other) { @has(other) }
  }

  claim every other: List<Die> {
    if result and (old self).has(other) {
      not are_copies(set, other) and not are_copies(other, set)
    }
  }

  own = signature(set)
  prove every other: List<Die> {
    every known in @signatures {
      if is_signature_of(known, other) and (are_copies(set, other) or are_copies(other, set)) {
        known == own
      }
    }
  } by {
    copies_share_a_signature(set, own, other, known)
    copies_share_a_signature(other, known, set, own)
  }

  @signatures.add(own)
}

fn profile(die: Die) -> Profile {
  claim result == profile_of(die)

  var labels: List<Int> = copy die
  labels.dedup()
  labels.map(label => {
    faces = faces_showing(die, label)
    common = faces.gcd(die.size)
    (label, faces / common, die.size / common)
  })
}
