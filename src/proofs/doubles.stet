// Why going up through the labels counts the rolls that have no doubles. `ways_apart` counts them
// die by die, as `Effect.ways` does, and `endings` counts them label by label, as the code does.
part of effects

// The rolls in which each die shows a different one of the labels.
spec fn ways_apart(dice: [Die], labels: [Int]) -> Int {
  last = dice.last() else return 1
  last.sum(face => if labels.has(face) {
    ways_apart(dice[..dice.size - 1], other_than(labels, face))
  } else {
    0
  })
}

spec fn other_than(labels: [Int], used: Int) -> [Int] { labels.filter(label => label != used) }

// `free` has the labels that aren't shown yet.
proof fn doubles_or_none(dice: [Die], shown: [Int], free: [Int]) {
  require every die in dice {
    every face in die { free.has(face) != shown.has(face) }
  }

  claim Effect.doubles.ways(dice, shown)
    == rolls(dice) - if Effect.doubles.happens_in(shown) { 0 } else { ways_apart(dice, free) }
  decreases dice.size

  if dice.last() is some(last) {
    others = dice[..dice.size - 1]
    is_over = Effect.doubles.happens_in(shown)
    prove every face in last {
      Effect.doubles.ways(others, shown + [face])
        == rolls(others)
          - if not is_over and free.has(face) {
            ways_apart(others, other_than(free, face))
          } else {
            0
          }
    } by {
      doubles_or_none(others, shown + [face], other_than(free, face))
    }

    prove ways_apart(dice, free) == last.sum(face => ways_given(others, face, free))
    if is_over {
      sum_bounds(
        last,
        face => Effect.doubles.ways(others, shown + [face]),
        rolls(others),
        rolls(others),
      )
    } else {
      sum_of_sums(
        last,
        _ => rolls(others),
        face => Effect.doubles.ways(others, shown + [face]),
        face => ways_given(others, face, free),
      )
    }
  }
}

proof fn sum_of_sums(
  faces: [Int],
  whole: fn(Int) -> Int,
  first: fn(Int) -> Int,
  second: fn(Int) -> Int,
) {
  require every face in faces { whole(face) == first(face) + second(face) }
  claim faces.sum(whole) == faces.sum(first) + faces.sum(second)
}

// The rolls in which the die at this position shows the label, and the rest show different later
// ones.
spec fn ways_apart_with(dice: [Die], at: Int, label: Int, later: [Int]) -> Int {
  if 0 <= at < dice.size {
    dice[at].count_of(label) * ways_apart(dice.without(at), later)
  } else {
    0
  }
}

// Either no die shows the first label, or just one does.
proof fn first_label(dice: [Die], label: Int, later: [Int]) {
  require not later.has(label)
  claim ways_apart(dice, [label] + later)
    == ways_apart(dice, later)
      + range_list(0, dice.size).sum(at => ways_apart_with(dice, at, label, later))
  decreases dice.size

  if dice.last() is some(last) {
    others = dice[..dice.size - 1]
    positions = range_list(0, others.size)
    prove every face in last {
      ways_given(others, face, [label] + later)
        == ways_given(others, face, later)
          + (if face == label { ways_apart(others, later) } else { 0 })
          + positions.sum(at => ways_given_with(others, face, at, label, later))
    } by {
      if face == label {
        prove other_than([label] + later, face) == later
      } else {
        prove other_than([label] + later, face) == [label] + other_than(later, face)
        first_label(others, label, other_than(later, face))
      }
    }

    prove every at in positions {
      ways_apart_with(dice, at, label, later)
        == last.sum(face => ways_given_with(others, face, at, label, later))
    } by {
      prove dice.without(at) == others.without(at) + [last]
      sum_scaled(
        last,
        others[at].count_of(label),
        face => ways_given(others.without(at), face, later),
        face => ways_given_with(others, face, at, label, later),
      )
    }

    sum_by_rows_or_columns(
      last,
      positions,
      (face, at) => ways_given_with(others, face, at, label, later),
      face => positions.sum(at => ways_given_with(others, face, at, label, later)),
      at => ways_apart_with(dice, at, label, later),
    )

    sum_of_two_values(last, label, ways_apart(others, later), 0, face => if face == label {
      ways_apart(others, later)
    } else {
      0
    })

    prove dice.without(others.size) == others
    prove range_list(0, dice.size) == positions + [others.size]
    prove ways_apart(dice, [label] + later)
      == last.sum(face => ways_given(others, face, [label] + later))
    prove ways_apart(dice, later) == last.sum(face => ways_given(others, face, later))
    prove last.sum(face => ways_given(others, face, [label] + later))
      == last.sum(face => ways_given(others, face, later))
        + last.sum(face => if face == label { ways_apart(others, later) } else { 0 })
        + last.sum(face => positions.sum(at => ways_given_with(others, face, at, label, later)))
    prove ways_apart_with(dice, others.size, label, later)
      == last.count_of(label) * ways_apart(others, later)
    sum_join(positions, [others.size], at => ways_apart_with(dice, at, label, later))
  }
}

// `ways_apart` and `ways_apart_with`, once one more die has shown this face.
spec fn ways_given(others: [Die], face: Int, labels: [Int]) -> Int {
  if labels.has(face) { ways_apart(others, other_than(labels, face)) } else { 0 }
}

spec fn ways_given_with(others: [Die], face: Int, at: Int, label: Int, later: [Int]) -> Int {
  if later.has(face) { ways_apart_with(others, at, label, other_than(later, face)) } else { 0 }
}

// The ways for the waiting dice to show different ones of the labels.
spec fn endings(waiting: [Int], kinds: [Die], labels: [Int]) -> Int {
  decreases (labels.size, 0)

  label = labels.first() else return if waiting.all(count => count == 0) { 1 } else { 0 }
  endings(waiting, kinds, labels[1..])
    + range_list(0, kinds.size).sum(at => endings_after(waiting, kinds, at, label, labels[1..]))
}

// Those in which a die of the kind at this position shows the label.
spec fn endings_after(waiting: [Int], kinds: [Die], at: Int, label: Int, later: [Int]) -> Int {
  decreases (later.size, 1)

  if not (0 <= at < kinds.size and at < waiting.size) { return 0 }
  waiting[at] * kinds[at].count_of(label)
    * endings(waiting.with_item_at(at, waiting[at] - 1), kinds, later)
}

proof fn count_by_label(dice: [Die], kinds: [Die], waiting: [Int], labels: [Int]) {
  require has_no_repeats(kinds), has_no_repeats(labels), every die in dice { kinds.has(die) }
  require waiting == kinds.map(kind => dice.count_of(kind))
  claim ways_apart(dice, labels) == endings(waiting, kinds, labels)
  decreases labels.size

  if labels.first() is some(label) {
    later = labels[1..]
    first_label(dice, label, later)
    count_by_label(dice, kinds, waiting, later)
    prove every at in 0..dice.size {
      ways_apart_with(dice, at, label, later)
        == endings_without(dice, kinds, dice[at], label, later)
    } by {
      count_by_label(dice.without(at), kinds, counts_without(dice, kinds, dice[at]), later)
    }

    prove range_list(0, dice.size).sum(at => ways_apart_with(dice, at, label, later))
      == dice.sum(die => endings_without(dice, kinds, die, label, later))
    sum_by_kinds(dice, kinds, die => endings_without(dice, kinds, die, label, later))
    prove every at in 0..kinds.size {
      endings_after(waiting, kinds, at, label, later)
        == dice.count_of(kinds[at]) * endings_without(dice, kinds, kinds[at], label, later)
    } by {
      prove counts_without(dice, kinds, kinds[at]) == waiting.with_item_at(at, waiting[at] - 1)
    }

    prove range_list(0, kinds.size).sum(at => endings_after(waiting, kinds, at, label, later))
      == kinds.sum(kind => dice.count_of(kind) * endings_without(dice, kinds, kind, label, later))
  }
}

spec fn counts_without(dice: [Die], kinds: [Die], die: Die) -> [Int] {
  kinds.map(kind => dice.count_of(kind) - if kind == die { 1 } else { 0 })
}

spec fn endings_without(dice: [Die], kinds: [Die], die: Die, label: Int, later: [Int]) -> Int {
  die.count_of(label) * endings(counts_without(dice, kinds, die), kinds, later)
}

// Every die that's waiting still has its highest label to come.
spec fn can_finish(waiting: [Int], kinds: [Die], labels: [Int]) -> Bool {
  waiting.size == kinds.size and every at in 0..kinds.size {
    waiting[at] == 0 or labels.has(kinds[at][kinds[at].size - 1])
  }
}

proof fn no_label_left(waiting: [Int], kinds: [Die], at: Int, labels: [Int]) {
  require waiting.size == kinds.size, 0 <= at < kinds.size, waiting[at] != 0
  require every label in labels { not kinds[at].has(label) }
  claim endings(waiting, kinds, labels) == 0
  decreases labels.size

  if labels.first() is some(label) {
    no_label_left(waiting, kinds, at, labels[1..])
    prove every other in 0..kinds.size {
      endings_after(waiting, kinds, other, label, labels[1..]) == 0
    } by {
      if other != at {
        no_label_left(waiting.with_item_at(other, waiting[other] - 1), kinds, at, labels[1..])
      }
    }
  }
}

spec fn endings_of_all(states: States, kinds: [Die], labels: [Int]) -> Int {
  states.entry_list().sum(state => state.value * endings(state.key, kinds, labels))
}

spec fn endings_of_all_after(
  states: States,
  kinds: [Die],
  at: Int,
  label: Int,
  later: [Int],
) -> Int {
  states.entry_list().sum(state => state.value * endings_after(state.key, kinds, at, label, later))
}

proof fn one_label_for_all(states: States, kinds: [Die], label: Int, later: [Int]) {
  claim endings_of_all(states, kinds, [label] + later)
    == endings_of_all(states, kinds, later)
      + range_list(0, kinds.size).sum(at => endings_of_all_after(states, kinds, at, label, later))

  entries = states.entry_list()
  positions = range_list(0, kinds.size)
  prove every state in entries {
    state.value * endings(state.key, kinds, [label] + later)
        - state.value * endings(state.key, kinds, later)
      == positions.sum(at => state.value * endings_after(state.key, kinds, at, label, later))
  } by {
    sum_scaled(
      positions,
      state.value,
      at => endings_after(state.key, kinds, at, label, later),
      at => state.value * endings_after(state.key, kinds, at, label, later),
    )
  }

  sum_by_rows_or_columns(
    entries,
    positions,
    (state, at) => state.value * endings_after(state.key, kinds, at, label, later),
    state => state.value * endings(state.key, kinds, [label] + later)
      - state.value * endings(state.key, kinds, later),
    at => endings_of_all_after(states, kinds, at, label, later),
  )
}

proof fn all_have_finished(states: States, kinds: [Die]) {
  require every waiting, _ in states { can_finish(waiting, kinds, []) }
  claim endings_of_all(states, kinds, []) == states.values().sum()
}
