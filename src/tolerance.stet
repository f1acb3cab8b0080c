// How far a set's side effects are from the original's, as --within measures it.
import ./dice { Die }
import ./effects { Chance, Effect }

// Tenths of a percentage point.
pub type Tenths = Int where 0 <= it <= 1000

// The least tolerance that the set needs, to keep each of these effects at its chance.
pub fn tolerance_needed(set: [Die], kept: [(Effect, Chance)]) -> Tenths {
  var needed: Tenths = 0
  for (effect, was) in kept { needed = max(needed, tenths_apart(was, effect.chance(set))) }
  needed
}

// This is rounded up, so the chances are within a tolerance just if it's at least this.
fn tenths_apart(a: Chance, b: Chance) -> Tenths { max(tenths_above(a, b), tenths_above(b, a)) }

// Whole tenths are taken out first, since 1000 times a cross product may not fit in 128 bits.
fn tenths_above(a: Chance, b: Chance) -> Int {
  (a_whole, a_rest) = in_tenths(a)
  (b_whole, b_rest) = in_tenths(b)
  a_whole - b_whole + if i128(a_rest) * b.rolls > i128(b_rest) * a.rolls { 1 } else { 0 }
}

// The whole tenths in a chance, and the part of a tenth that's left, out of `chance.rolls`.
fn in_tenths(chance: Chance) -> (Int, Int) {
  scaled = i128(chance.ways) * 1000
  (Int(scaled / chance.rolls), Int(scaled % chance.rolls))
}
