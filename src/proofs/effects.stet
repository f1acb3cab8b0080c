// Why each shortcut counts the same rolls as going through them all.
part of effects

spec fn has_no_repeats<T: Equal + Exact>(items: [T]) -> Bool {
  every item in items { items.count_of(item) == 1 }
}

proof fn count_of_run(faces: [Int], label: Int, start: Int, end: Int) {
  require 0 <= start <= end <= faces.size
  require every at in 0..faces.size { (faces[at] == label) == (start <= at < end) }
  claim faces.count_of(label) == end - start
}

// A sum can be added up kind by kind.
proof fn sum_by_kinds<T: Equal + Exact>(items: [T], kinds: [T], value: fn(T) -> Int) {
  require has_no_repeats(kinds), every item in items { kinds.has(item) }
  claim items.sum(value) == kinds.sum(kind => items.count_of(kind) * value(kind))

  prove every item in items {
    value(item) == kinds.sum(kind => if kind == item { value(kind) } else { 0 })
  } by {
    sum_of_one_kind(kinds, item, value)
  }

  prove every kind in kinds {
    items.count_of(kind) * value(kind)
      == items.sum(item => if item == kind { value(item) } else { 0 })
  }

  sum_by_rows_or_columns(
    items,
    kinds,
    (item, kind) => if item == kind { value(kind) } else { 0 },
    value,
    kind => items.count_of(kind) * value(kind),
  )
}

proof fn sum_of_one_kind<T: Equal + Exact>(items: [T], kind: T, value: fn(T) -> Int) {
  claim items.sum(item => if item == kind { value(item) } else { 0 })
    == items.count_of(kind) * value(kind)
}

// The rolls in which no die shows the label.
spec fn ways_without(dice: [Die], label: Int) -> Int {
  last = dice.last() else return 1
  ways_without(dice[..dice.size - 1], label) * (last.size - last.count_of(label))
}

proof fn a_one_or_none(dice: [Die], shown: [Int]) {
  claim Effect.a_one.ways(dice, shown)
    == rolls(dice) - if shown.has(1) { 0 } else { ways_without(dice, 1) }
  decreases dice.size

  if dice.last() is some(last) {
    others = dice[..dice.size - 1]
    missing = if shown.has(1) { 0 } else { ways_without(others, 1) }
    prove every face in last {
      Effect.a_one.ways(others, shown + [face])
        == if face == 1 { rolls(others) } else { rolls(others) - missing }
    } by {
      a_one_or_none(others, shown + [face])
    }

    sum_of_two_values(
      last,
      1,
      rolls(others),
      rolls(others) - missing,
      face => Effect.a_one.ways(others, shown + [face]),
    )
  }
}

proof fn sum_of_two_values(
  faces: [Int],
  label: Int,
  on_label: Int,
  elsewhere: Int,
  value: fn(Int) -> Int,
) {
  require every face in faces {
    value(face) == if face == label { on_label } else { elsewhere }
  }

  claim faces.sum(value)
    == faces.count_of(label) * on_label + (faces.size - faces.count_of(label)) * elsewhere
}

// The rolls in which every die shows the label.
spec fn ways_of_only(dice: [Die], label: Int) -> Int {
  last = dice.last() else return 1
  ways_of_only(dice[..dice.size - 1], label) * last.count_of(label)
}

proof fn alike_after_the_first(dice: [Die], shown: [Int]) {
  require shown.size >= 1, shown.size + dice.size >= 2
  claim Effect.all_alike.ways(dice, shown)
    == if shown.all(number => number == shown[0]) { ways_of_only(dice, shown[0]) } else { 0 }
  decreases dice.size

  if dice.last() is some(last) {
    others = dice[..dice.size - 1]
    matching = if shown.all(number => number == shown[0]) {
      ways_of_only(others, shown[0])
    } else {
      0
    }

    prove every face in last {
      Effect.all_alike.ways(others, shown + [face]) == if face == shown[0] { matching } else { 0 }
    } by {
      alike_after_the_first(others, shown + [face])
    }

    sum_of_two_values(
      last,
      shown[0],
      matching,
      0,
      face => Effect.all_alike.ways(others, shown + [face]),
    )
  }
}

proof fn alike_by_label(dice: [Die], labels: [Int]) {
  require dice.size >= 2, has_no_repeats(labels)
  require every face in dice[dice.size - 1] { labels.has(face) }
  claim Effect.all_alike.ways(dice, []) == labels.sum(label => ways_of_only(dice, label))

  others = dice[..dice.size - 1]
  last = dice[dice.size - 1]
  prove every face in last {
    Effect.all_alike.ways(others, [face]) == ways_of_only(others, face)
  } by {
    alike_after_the_first(others, [face])
  }

  sum_by_kinds(last, labels, face => ways_of_only(others, face))
}
