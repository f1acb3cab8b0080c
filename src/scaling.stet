// Dice such as 1000,2000,3000 are small dice in larger units. Polynomials and tables of totals grow
// with the gaps between faces, so they're worked out for the small dice.
import ./dice { Die, lowest }

// The largest number that divides every gap between two faces of a die, or 1 if there are no gaps.
pub fn common_step(dice: [Die]) -> Int {
  var step = 0
  for die in dice {
    for label in die { step = step.gcd(label - lowest(die)) }
  }

  max(step, 1)
}

spec fn is_in_steps(small: Die, die: Die, step: Int) -> Bool {
  small.size == die.size and every at in 0..die.size { die[at] == die[0] + small[at] * step }
}

pub spec fn are_in_steps(small: [Die], dice: [Die], step: Int) -> Bool {
  small.size == dice.size and every at in 0..dice.size { is_in_steps(small[at], dice[at], step) }
}

// Gives each face the number of steps that it's above its die's lowest.
pub fn in_steps(dice: [Die], step: Int) -> List<Die> {
  claim are_in_steps(result, dice, step)

  dice.map(die => die_in_steps(die, step))
}

fn die_in_steps(die: Die, step: Int) -> Die {
  require step >= 1, every label in die { (label - die[0]) % step == 0 }
  claim is_in_steps(result, die, step)

  die.map(label => (label - lowest(die)) / step)
}

pub fn scaled(die: Die, step: Int) -> Die { die.map(label => label * step) }
