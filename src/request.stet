// What a member asks for.
import ./dice { Die }
import ./effects { Effect }
import ./tolerance { Tenths }

// With more dice than this, even coins would have too many rolls to count in 64 bits.
pub type DiceCount = Int where 1 <= it <= 62

pub data Request {
  original: List<Die>,
  blanks: Map<Int, Int>,  // How many there are with each number of faces.
  count: DiceCount,       // How many dice a new set has.
  min: Int,
  max: Int?,
  keep: List<Effect> = [],  // A set has to keep these at their original chances,
  within: Tenths = 0,       // or this close to them.
  distinct: Bool = false,   // Whether copies are left out.
} where every _, quantity in blanks { quantity >= 1 }

pub fn Request.with_copies(self) -> Request { Request { ..self, distinct: false } }
