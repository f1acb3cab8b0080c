// Why an obstacle rules out every set.
part of search

proof fn obstacles_are_real(request: Request) {
  spec low = request.original.sum(die => die[0])
  spec high = request.original.sum(die => die[die.size - 1])
  claim if request.blanks.values().sum() < request.count { is_impossible(request) }
  claim if Int.min_value() <= low < request.count * request.min <= Int.max_value() {
    is_impossible(request)
  }

  claim if request.max is some(top)
      and Int.min_value() <= request.count * top < high <= Int.max_value() {
    is_impossible(request)
  }

  prove every set: List<Die> {
    if fits_blanks(set, request) { request.count <= request.blanks.values().sum() }
  } by {
    if fits_blanks(set, request) { needs_a_blank_for_each_die(set, request) }
  }

  prove every set: List<Die> {
    if same_odds(set, request.original)
        and fits_blanks(set, request)
        and within_limits(set, request) {
      (if Int.min_value() <= low <= Int.max_value() { request.count * request.min <= low })
        and (if request.max is some(top) and Int.min_value() <= high <= Int.max_value() {
          request.count * top >= high
        })
    }
  } by {
    if same_odds(set, request.original)
        and fits_blanks(set, request)
        and within_limits(set, request) {
      totals_are_within_limits(set, request)
      reaches_extremes(set, request.original, low, high)
    }
  }
}

proof fn totals_are_within_limits(set: [Die], request: Request) {
  require within_limits(set, request)
  claim set.sum(die => die[0]) >= set.size * request.min
  claim if request.max is some(top) { set.sum(die => die[die.size - 1]) <= set.size * top }
}

// The dice are counted shape by shape.
proof fn needs_a_blank_for_each_die(set: [Die], request: Request) {
  require fits_blanks(set, request)
  claim set.size <= request.blanks.values().sum()

  entries = request.blanks.entry_list()
  sum_by_rows_or_columns(
    set,
    entries,
    (die, entry) => if die.size == entry.key { 1 } else { 0 },
    die => entries.count(entry => die.size == entry.key),
    entry => set.count(die => die.size == entry.key),
  )

  sum_le(set, _ => 1, die => entries.count(entry => die.size == entry.key))
  sum_le(entries, entry => set.count(die => die.size == entry.key), entry => entry.value)
}
