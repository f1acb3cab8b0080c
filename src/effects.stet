// What games look at besides the total, and new labels may change.
import ./dice { Die, highest, roll_count }

// A fraction in its lowest terms.
pub data Chance { ways: Int, rolls: Int } where 0 <= ways <= rolls and rolls >= 1

pub table Effect | title: Str       | fewest_dice: Int {
  doubles        | "doubles"        | 2
  all_alike      | "all alike"      | 3
  a_one          | "at least one 1" | 1
}

pub fn Effect.chance(self, dice: [Die]) -> Chance {
  rolls = roll_count(dice)
  ways = match self {
    :doubles => rolls - rolls_all_different(dice)
    :all_alike => rolls_all_alike(dice)
    :a_one => rolls - rolls_without(dice, 1)
  }

  common = ways.gcd(rolls)
  Chance { ways: ways / common, rolls: rolls / common }
}

fn faces_showing(die: Die, label: Int) -> Int {
  die.partition_point(face => face <= label) - die.partition_point(face => face < label)
}

fn labels_in_order(dice: [Die]) -> List<Int> {
  var labels = Set<Int>()
  for die in dice { labels.extend(die) }
  labels.keys().sorted()
}

fn rolls_without(dice: [Die], label: Int) -> Int {
  var ways = 1
  for die in dice { ways *= die.size - faces_showing(die, label) }
  ways
}

// One die has nothing to match.
fn rolls_all_alike(dice: [Die]) -> Int {
  if dice.size < 2 { return 0 }
  labels_in_order(dice).sum(label => {
    var ways = 1
    for die in dice { ways *= faces_showing(die, label) }
    ways
  })
}

// Goes up through the labels, and lets at most one die show each. A state says how many dice of
// each kind have yet to show a label.
fn rolls_all_different(dice: [Die]) -> Int {
  kinds = Set.of(dice).keys()
  var states = Map<List<Int>, Int>()
  states[kinds.map(kind => Int(dice.count(die => die == kind)))] = 1
  for label in labels_in_order(dice) {
    var next = copy states
    for at, kind in kinds {
      faces = faces_showing(kind, label)
      if faces == 0 { continue }
      for waiting, ways in states {
        if waiting[at] == 0 { continue }
        var fewer = copy waiting
        fewer[at] -= 1
        next.get_or_insert(fewer, 0) += ways * waiting[at] * faces
      }
    }

    // A die can't wait past its highest label.
    for at, kind in kinds {
      if highest(kind) == label { next.retain((waiting, _) => waiting[at] == 0) }
    }

    states = next
  }

  states.values().sum()
}
