// What games look at besides the total, and new labels may change.
part proofs/doubles, proofs/effects

import ./dice { Die, highest, roll_count, rolls }

// A fraction in its lowest terms.
pub data Chance { ways: Int, rolls: Int } where 0 <= ways <= rolls and rolls >= 1

// `word` is the name that --keep takes.
pub table Effect | title: Str       | word: Str | fewest_dice: Int {
  doubles        | "doubles"        | "doubles" | 2
  all_alike      | "all alike"      | "alike"   | 3
  a_one          | "at least one 1" | "ones"    | 1
}

// `roll` has the number that each die shows.
pub spec fn Effect.happens_in(self, roll: [Int]) -> Bool {
  match self {
    :doubles => any at in 0..roll.size { roll[..at].has(roll[at]) }
    :all_alike => roll.size >= 2 and every number in roll { number == roll[0] }
    :a_one => roll.has(1)
  }
}

// In how many rolls of the dice this happens, if other dice already show these numbers.
pub spec fn Effect.ways(self, dice: [Die], shown: [Int]) -> Int {
  if dice.size == 0 {
    return if @happens_in(shown) { 1 } else { 0 }
  }

  dice[dice.size - 1].sum(face => @ways(dice[..dice.size - 1], shown + [face]))
}

pub fn Effect.chance(self, dice: [Die]) -> Chance {
  claim if succeeds { result.ways * rolls(dice) == @ways(dice, []) * result.rolls }

  all_rolls = roll_count(dice)
  ways = match self {
    :doubles => all_rolls - rolls_all_different(dice)
    :all_alike => rolls_all_alike(dice)
    :a_one => all_rolls - rolls_without(dice, 1)
  }

  proof a_one_or_none(dice, [])
  common = ways.gcd(all_rolls)
  Chance { ways: ways / common, rolls: all_rolls / common }
}

pub fn faces_showing(die: Die, label: Int) -> Int {
  claim result == die.count_of(label)

  (start, end) =
    (die.partition_point(face => face < label), die.partition_point(face => face <= label))
  proof count_of_run(die, label, start, end)
  end - start
}

fn labels_in_order(dice: [Die]) -> List<Int> {
  claim every die in dice {
    every face in die { result.has(face) }
  }

  claim result.is_sorted() and has_no_repeats(result)

  var labels = Set<Int>()
  for at, die in dice {
    invariant every done in dice[..at] {
      every face in done { labels.has(face) }
    }

    labels.extend(die)
  }

  labels.keys().sorted()
}

fn rolls_without(dice: [Die], label: Int) -> Int {
  claim result == ways_without(dice, label)

  var ways = 1
  for die in dice { ways *= die.size - faces_showing(die, label) }
  ways
}

fn rolls_of_only(dice: [Die], label: Int) -> Int {
  claim result == ways_of_only(dice, label)

  var ways = 1
  for die in dice { ways *= faces_showing(die, label) }
  ways
}

// One die has nothing to match.
fn rolls_all_alike(dice: [Die]) -> Int {
  claim result == Effect.all_alike.ways(dice, [])

  if dice.size < 2 { return 0 }
  labels = labels_in_order(dice)
  proof alike_by_label(dice, labels)
  var ways = 0
  for label in labels { ways += rolls_of_only(dice, label) }

  ways
}

// Goes up through the labels, and lets at most one die show each. A state says how many dice of
// each kind have yet to show a label.
fn rolls_all_different(dice: [Die]) -> Int {
  claim result == rolls(dice) - Effect.doubles.ways(dice, [])

  kinds = Set.of(dice).keys()
  labels = labels_in_order(dice)
  var states = States()
  all_waiting = kinds.map(kind => Int(dice.count(die => die == kind)))
  states[all_waiting] = 1
  proof doubles_or_none(dice, [], labels)
  proof count_by_label(dice, kinds, all_waiting, labels)
  for at, label in labels {
    invariant endings_of_all(states, kinds, labels[at..]) == ways_apart(dice, labels)

    prove labels[at..][1..] == labels[at + 1..]
    prove every kind in kinds {
      if highest(kind) == label {
        every later in labels[at + 1..] { not kind.has(later) }
      }
    }

    var next = show_label(states, kinds, label, proof_only(labels[at + 1..]))
    drop_late_states(edit next, kinds, label, proof_only(labels[at + 1..]))
    states = next
  }

  proof all_have_finished(states, kinds)
  states.values().sum()
}

// For each state, the number of ways to reach it.
type States = Map<List<Int>, Int>

// Either no die shows the label, or one of those that are waiting does.
fn show_label(states: States, kinds: [Die], label: Int, later: ProofOnly<List<Int>>) -> States {
  proved require every waiting, _ in states { can_finish(waiting, kinds, [label] + later) }
  claim endings_of_all(result, kinds, later) == endings_of_all(states, kinds, [label] + later)
  claim every waiting, _ in result { can_finish(waiting, kinds, [label] + later) }

  var next = copy states
  for at, kind in kinds {
    invariant endings_of_all(next, kinds, later)
      == endings_of_all(states, kinds, later)
        + range_list(0, at).sum(done => endings_of_all_after(states, kinds, done, label, later))
    invariant every waiting, _ in next { can_finish(waiting, kinds, [label] + later) }

    faces = faces_showing(kind, label)
    if faces == 0 { continue }
    spec before = endings_of_all(next, kinds, later)
    spec var done = 0
    for waiting, ways in states {
      invariant 0 <= done <= states.size and _rest.entry_list() == states.entry_list()[done..]
      invariant endings_of_all(next, kinds, later)
        == before + states.entry_list()[..done]
          .sum(state => state.value * endings_after(state.key, kinds, at, label, later))
      invariant every other, _ in next { can_finish(other, kinds, [label] + later) }

      spec done += 1
      if waiting[at] == 0 { continue }
      var fewer = copy waiting
      fewer[at] -= 1
      prove states.entry_list()[done - 1].key == waiting
        and states.entry_list()[done - 1].value == ways
      prove endings_after(waiting, kinds, at, label, later)
        == waiting[at] * faces * endings(fewer, kinds, later)
      add_ways(edit next, fewer, ways * waiting[at] * faces, proof_only(kinds), later)
    }
  }

  proof one_label_for_all(states, kinds, label, later)
  next
}

fn add_ways(
  edit states: States,
  waiting: List<Int>,
  ways: Int,
  kinds: ProofOnly<List<Die>>,
  later: ProofOnly<List<Int>>,
) {
  claim endings_of_all(states, kinds, later)
    == endings_of_all(old states, kinds, later) + ways * endings(waiting, kinds, later)
  claim every other, _ in states { other == waiting or (old states).has(other) }

  states.get_or_insert(waiting, 0) += ways
}

// A die can't wait past its highest label.
fn drop_late_states(edit states: States, kinds: [Die], label: Int, later: ProofOnly<List<Int>>) {
  proved require every waiting, _ in states { can_finish(waiting, kinds, [label] + later) }
  proved require every kind in kinds {
    if highest(kind) == label {
      every other in later { not kind.has(other) }
    }
  }

  claim endings_of_all(states, kinds, later) == endings_of_all(old states, kinds, later)
  claim every waiting, _ in states { can_finish(waiting, kinds, later) }

  for at, kind in kinds {
    invariant endings_of_all(states, kinds, later) == endings_of_all(old states, kinds, later)
    invariant every waiting, _ in states { can_finish(waiting, kinds, [label] + later) }
    invariant every waiting, _ in states {
      every done in 0..at { highest(kinds[done]) != label or waiting[done] == 0 }
    }

    if highest(kind) == label {
      prove every waiting, _ in states {
        waiting[at] == 0 or endings(waiting, kinds, later) == 0
      } by {
        if waiting[at] != 0 { no_label_left(waiting, kinds, at, later) }
      }

      states.retain((waiting, _) => waiting[at] == 0)
    }
  }
}
