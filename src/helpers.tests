// Dice for tests, and the slow, obvious way to roll them.
import ./dice { Die }
import ./effects { Effect }
import ./notation

// Reads dice as the command line does, as in `dice_of("2d6 1,2,2")`.
pub fn dice_of(text: Str) -> List<Die> {
  var set = List<Die>()
  for word in text.words() {
    (quantity, die) = notation.parse_dice(word) catch _ { panic("a test's dice can be read") }
    for _ in 0..quantity { set.push(die) }
  }

  set
}

pub type SmallLabel = Int where -2 <= it <= 6
pub data SmallDie { first: SmallLabel, second: SmallLabel, others: List<SmallLabel> }

pub fn SmallDie.with_at_most(self, faces: Int) -> Die {
  var labels: List<Int> = [@first, @second]
  for label in @others.first_items(faces - 2) { labels.push(label) }
  labels.sorted()
}

// Every way that the dice can land, as the number that each shows.
pub fn every_roll(set: [Die]) -> List<List<Int>> {
  var rolls: List<List<Int>> = [[]]
  for die in set {
    rolls = rolls.flat_map(roll => die.map(face => roll + [face]))
  }

  rolls
}

pub fn rolls_alike(a: [Die], b: [Die]) -> Bool {
  first = every_roll(a).map(roll => roll.sum())
  second = every_roll(b).map(roll => roll.sum())
  Set.of(first + second).all(total => {
    first.count(sum => sum == total) * second.size == second.count(sum => sum == total) * first.size
  })
}

pub fn happens(effect: Effect, roll: [Int]) -> Bool {
  match effect {
    :doubles => Set.of(roll).size < roll.size
    :all_alike => roll.size > 1 and Set.of(roll).size == 1
    :a_one => roll.has(1)
  }
}

// How many rolls the effect happens in, and how many there are.
pub fn count_rolls(effect: Effect, set: [Die]) -> (Int, Int) {
  rolls = every_roll(set)
  (rolls.count(roll => happens(effect, roll)), rolls.size)
}
