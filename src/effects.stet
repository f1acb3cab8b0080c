// What games look at besides the total, and new labels may change.
part proofs/effects

import ./dice { Die, highest, roll_count, rolls }

// A fraction in its lowest terms.
pub data Chance { ways: Int, rolls: Int } where 0 <= ways <= rolls and rolls >= 1

pub table Effect | title: Str       | fewest_dice: Int {
  doubles        | "doubles"        | 2
  all_alike      | "all alike"      | 3
  a_one          | "at least one 1" | 1
}

// `roll` has the number that each die shows.
pub spec fn Effect.happens_in(self, roll: [Int]) -> Bool {
  match self {
    :doubles => any at in 0..roll.size { roll[..at].has(roll[at]) }
    :all_alike => roll.size >= 2 and every number in roll { number == roll[0] }
    :a_one => roll.has(1)
  }
}

// In how many rolls of the dice this happens, if other dice already show these numbers.
pub spec fn Effect.ways(self, dice: [Die], shown: [Int]) -> Int {
  if dice.size == 0 {
    return if @happens_in(shown) { 1 } else { 0 }
  }

  dice[dice.size - 1].sum(face => @ways(dice[..dice.size - 1], shown + [face]))
}

pub fn Effect.chance(self, dice: [Die]) -> Chance {
  claim if succeeds and self != :doubles {
    result.ways * rolls(dice) == @ways(dice, []) * result.rolls
  }

  all_rolls = roll_count(dice)
  ways = match self {
    :doubles => all_rolls - rolls_all_different(dice)
    :all_alike => rolls_all_alike(dice)
    :a_one => all_rolls - rolls_without(dice, 1)
  }

  proof a_one_or_none(dice, [])
  prove if self != :doubles { ways == @ways(dice, []) }
  common = ways.gcd(all_rolls)
  Chance { ways: ways / common, rolls: all_rolls / common }
}

fn faces_showing(die: Die, label: Int) -> Int {
  claim result == die.count_of(label)

  (start, end) =
    (die.partition_point(face => face < label), die.partition_point(face => face <= label))
  proof count_of_run(die, label, start, end)
  end - start
}

fn labels_in_order(dice: [Die]) -> List<Int> {
  claim every die in dice {
    every face in die { result.has(face) }
  }

  claim result.is_sorted() and has_no_repeats(result)

  var labels = Set<Int>()
  for at, die in dice {
    invariant every done in dice[..at] {
      every face in done { labels.has(face) }
    }

    labels.extend(die)
  }

  labels.keys().sorted()
}

fn rolls_without(dice: [Die], label: Int) -> Int {
  claim result == ways_without(dice, label)

  var ways = 1
  for die in dice { ways *= die.size - faces_showing(die, label) }
  ways
}

fn rolls_of_only(dice: [Die], label: Int) -> Int {
  claim result == ways_of_only(dice, label)

  var ways = 1
  for die in dice { ways *= faces_showing(die, label) }
  ways
}

// One die has nothing to match.
fn rolls_all_alike(dice: [Die]) -> Int {
  claim result == Effect.all_alike.ways(dice, [])

  if dice.size < 2 { return 0 }
  labels = labels_in_order(dice)
  proof alike_by_label(dice, labels)
  var ways = 0
  for at, label in labels {
    invariant ways == labels[..at].sum(done => ways_of_only(dice, done))

    ways += rolls_of_only(dice, label)
  }

  ways
}

// Goes up through the labels, and lets at most one die show each. A state says how many dice of
// each kind have yet to show a label.
fn rolls_all_different(dice: [Die]) -> Int {
  kinds = Set.of(dice).keys()
  var states = Map<List<Int>, Int>()
  states[kinds.map(kind => Int(dice.count(die => die == kind)))] = 1
  for label in labels_in_order(dice) {
    var next = copy states
    for at, kind in kinds {
      faces = faces_showing(kind, label)
      if faces == 0 { continue }
      for waiting, ways in states {
        if waiting[at] == 0 { continue }
        var fewer = copy waiting
        fewer[at] -= 1
        next.get_or_insert(fewer, 0) += ways * waiting[at] * faces
      }
    }

    // A die can't wait past its highest label.
    for at, kind in kinds {
      if highest(kind) == label { next.retain((waiting, _) => waiting[at] == 0) }
    }

    states = next
  }

  states.values().sum()
}
