// How far a set's side effects are from the original's, as --within measures it.
part proofs/tolerance

import ./dice { Die, rolls }
import ./effects { Chance, Effect }

// Tenths of a percentage point.
pub type Tenths = Int where 0 <= it <= 1000

// a/b is at most this many tenths of a point above c/d. The fractions are cross-multiplied.
spec fn exceeds_by_at_most(a: Int, b: Int, c: Int, d: Int, tenths: Int) -> Bool {
  1000 * (a * d - c * b) <= tenths * b * d
}

// The effect's chance with the set is within this many tenths of its chance with the original.
pub spec fn keeps(set: [Die], original: [Die], effect: Effect, tenths: Int) -> Bool {
  (now, was) = (effect.ways(set, []), effect.ways(original, []))
  exceeds_by_at_most(now, rolls(set), was, rolls(original), tenths)
    and exceeds_by_at_most(was, rolls(original), now, rolls(set), tenths)
}

pub spec fn is_chance_of(chance: Chance, effect: Effect, dice: [Die]) -> Bool {
  chance.ways * rolls(dice) == effect.ways(dice, []) * chance.rolls
}

// The least tolerance that the set needs, to keep each of these effects at its chance.
pub fn tolerance_needed(
  set: [Die],
  kept: [(Effect, Chance)],
  original: ProofOnly<List<Die>>,
) -> Tenths {
  proved require every pair in kept { is_chance_of(pair.1, pair.0, original) }
  claim if succeeds {
    every tenths: Size {
      (tenths >= result) == kept.all(pair => keeps(set, original, pair.0, tenths))
    }
  }

  var needed: Tenths = 0
  for (effect, was) in kept {
    now = effect.chance(set)
    apart = tenths_apart(was, now)
    prove every tenths: Size { (tenths >= apart) == keeps(set, original, effect, tenths) } by {
      judged_by_chances(set, original, effect, now, was, tenths)
    }

    needed = max(needed, apart)
  }

  needed
}

// This is rounded up, so the chances are within a tolerance just if it's at least this.
pub fn tenths_apart(a: Chance, b: Chance) -> Tenths { max(tenths_above(a, b), tenths_above(b, a)) }

// Whole tenths are taken out first, since 1000 times a cross product may not fit in 128 bits.
fn tenths_above(a: Chance, b: Chance) -> Int {
  claim every tenths: Int {
    (tenths >= result) == exceeds_by_at_most(a.ways, a.rolls, b.ways, b.rolls, tenths)
  }

  (a_whole, a_rest) = in_tenths(a)
  (b_whole, b_rest) = in_tenths(b)
  a_whole - b_whole + if i128(a_rest) * b.rolls > i128(b_rest) * a.rolls { 1 } else { 0 }
}

// The whole tenths in a chance, and the part of a tenth that's left, out of `chance.rolls`.
fn in_tenths(chance: Chance) -> (Int, Int) {
  scaled = i128(chance.ways) * 1000
  (Int(scaled / chance.rolls), Int(scaled % chance.rolls))
}
