// What a request allows, worked out with no polynomials and with none of the search's code. It
// writes on the blanks one face at a time, which is slow, but quick enough for real game dice.
import ./dice { Die }
import ./helpers { count_rolls }
import ./request { Request }

pub fn every_new_set(request: Request) -> List<List<Die>> {
  every_set(request).filter(set => set != request.original.sorted())
}

// Every set that the request allows, in order. The original may be one.
pub fn every_set(request: Request) -> List<List<Die>> {
  lowest_total = request.original.sum(die => die[0])
  var sets = Set<List<Die>>()
  for shapes in every_choice_of_blanks(request) {
    for labeling in labelings_from_zero(request.original, shapes) {
      for extras in splits(lowest_total - request.count * request.min, request.count) {
        set: List<Die> =
          List.filled_by(request.count, at => labeling[at].map(n => n + request.min + extras[at]))
        if request.max is some(top) and set.any(die => die.any(label => label > top)) { continue }
        sets.add(set.sorted())
      }
    }
  }

  sets.keys().sorted()
}

// Whether each chance that's to be kept is within this many tenths of a point of the original's.
pub fn is_near(set: [Die], request: Request, tenths: Int) -> Bool {
  request.keep.all(effect => {
    (ways, rolls) = count_rolls(effect, set)
    (ways_before, rolls_before) = count_rolls(effect, request.original)
    (ways * rolls_before - ways_before * rolls).abs() * 1000 <= tenths * rolls * rolls_before
  })
}

// What --distinct leaves of a full list.
pub fn without_copies(full: [List<Die>], original: [Die]) -> List<List<Die>> {
  var best = List<List<Die>>()
  for set in full.sorted_by(set => set.sum(die => die.size)) {
    if not are_copies(set, original) and not best.any(other => are_copies(set, other)) {
      best.push(set)
    }
  }

  full.filter(set => best.has(set))
}

// Whether the dice pair off, so that the two in each pair show every number with the same chance.
pub fn are_copies(a: [Die], b: [Die]) -> Bool {
  var unpaired = copy b
  for die in a {
    partner = unpaired.find_where(other => show_alike(die, other)) else return false
    _ = unpaired.remove(partner)
  }

  unpaired.is_empty()
}

fn show_alike(a: Die, b: Die) -> Bool {
  a.all(label => a.count(face => face == label) * b.size == b.count(face => face == label) * a.size)
}

// Each way to pick the right number of blanks, as their numbers of faces.
pub fn every_choice_of_blanks(request: Request) -> List<List<Int>> {
  shapes = request.blanks.keys()
  rising_lists(request.count, 0, shapes.size - 1)
    .map(picks => picks.map(at => shapes[at]))
    .filter(choice => choice.all(faces => choice.count(n => n == faces) <= request.blanks[faces]))
}

pub fn rising_lists(size: Int, low: Int, high: Int) -> List<List<Int>> {
  if size == 0 { return [[]] }
  var lists = List<List<Int>>()
  for shorter in rising_lists(size - 1, low, high) {
    for next in (shorter.last() else low)..=high { lists.push(shorter + [next]) }
  }

  lists
}

// Each way to write `total` as a sum of this many numbers that aren't negative.
fn splits(total: Int, parts: Int) -> List<List<Int>> {
  if parts == 0 {
    return if total == 0 { [[]] } else { [] }
  }

  var lists = List<List<Int>>()
  for last in 0..=total {
    for others in splits(total - last, parts - 1) { lists.push(others + [last]) }
  }

  lists
}

// How many rolls of these blanks have to give each total, from the lowest up. It's none if one of
// those isn't a whole number.
pub fn rolls_needed(original: [Die], shapes: [Int]) -> List<Int>? {
  counts = tally(original.map(die => die.map(label => label - die[0])))
  var rolls = 1
  for faces in shapes { rolls *= faces }
  if counts.any(count => count * rolls % counts.sum() != 0) { return none }
  counts.map(count => count * rolls / counts.sum())
}

// How many rolls give each total from 0 up.
fn tally(dice: [List<Int>]) -> List<Int> {
  var counts: List<Int> = [1]
  for die in dice {
    var next = List.filled(counts.size + die[die.size - 1], 0)
    for label in die {
      for total, count in counts { next[total + label] += count }
    }

    counts = next
  }

  counts
}

data Blank { faces: Int, labels: List<Int> }
Blank is Ordered

// Each way to label the blanks, each from 0, so that they roll the original's totals less its
// lowest. If faces are written in rising order, the next has to show the lowest total that's still
// short of rolls: a lower number would add to a total that's complete, and a higher can't help.
fn labelings_from_zero(original: [Die], shapes: [Int]) -> List<List<List<Int>>> {
  needed = rolls_needed(original, shapes) else return []
  var unfinished = Set.of([shapes.map(faces => Blank { faces, labels: [0] })])
  var finished = List<List<List<Int>>>()
  while not unfinished.is_empty() {
    var longer = Set<List<Blank>>()
    for blanks in unfinished {
      dice = blanks.map(blank => blank.labels)
      var counts = tally(dice)
      if counts.size > needed.size { continue }
      counts.grow_to(needed.size, 0)
      missing = List.filled_by(needed.size, total => needed[total] - counts[total])
      if missing.any(rolls => rolls < 0) { continue }
      short = missing.find_where(rolls => rolls > 0) else {
        finished.push(dice)
        continue
      }

      for at, blank in blanks {
        if blank.labels.size == blank.faces { continue }
        var written = copy blanks
        written[at].labels.push(short)
        longer.add(written.sorted())
      }
    }

    unfinished = longer
  }

  finished
}
