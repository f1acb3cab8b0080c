// Chooses which of the member's blanks a set is made from.
import ./dice { Die }

// Visits each choice of `count` blanks whose number of rolls is a multiple of `weight`, as no other
// can give the same chances. A choice lists the blanks' faces, fewest first. Choices that need a
// larger blank come later.
pub fn for_each_choice<E>(
  blanks: Map<Int, Int>,
  count: Int,
  weight: Int,
  visit: fn([Int]) fails E,
) {
  var search = ChoiceSearch { blanks }
  _ = search.choose(blanks.keys().sorted(), [], count, weight, visit)
}

// The blanks that a set with the fewest faces may use, if each die needs a multiple of one of these
// weights. Any other is no use, as one of `count` smaller blanks would be free to take its place.
pub fn smallest_blanks(blanks: Map<Int, Int>, count: Int, weights: Set<Int>) -> Map<Int, Int> {
  shapes = blanks.keys().sorted()
  var useful = Map<Int, Int>()
  for weight in weights {
    var smaller = 0
    for faces in shapes {
      if smaller >= count { break }
      if faces % weight != 0 { continue }
      useful[faces] = blanks[faces]
      smaller += blanks[faces]
    }
  }

  useful
}

// Whether no copy of the set can be made from these blanks with fewer faces. If one can, then some
// die can give up its blank, and perhaps take another die's, which may take a third's, until the
// last takes a spare blank that's smaller than the one given up.
pub fn is_on_smallest_blanks(set: [Die], blanks: Map<Int, Int>) -> Bool {
  spare = blanks.keys().filter(faces => set.count(die => die.size == faces) < blanks[faces])
  weights = set.map(die => fewest_faces(die))
  for given_up in Set.of(set.map(die => die.size)) {
    var vacated: List<Size> = [given_up]
    for turn in 0..set.size {
      shape = vacated.get(turn) else break
      for at, die in set {
        if die.size != shape { continue }
        if spare.any(faces => faces < given_up and faces % weights[at] == 0) { return false }
        for other in set {
          if other.size % weights[at] == 0 { vacated.push_unique(other.size) }
        }
      }
    }
  }

  true
}

// The smallest blank that can show the die's numbers with the same chances.
fn fewest_faces(die: Die) -> Int {
  var repeats: Int = die.size
  for at in 1..die.size {
    if die[at] != die[at - 1] { repeats = repeats.gcd(at) }
  }

  die.size / repeats
}

// The part of `weight` that other dice have to supply, beside one with this many faces.
pub fn weight_left(weight: Int, faces: Int) -> Int { weight / weight.gcd(faces) }

type ChoiceSearch {
  blanks: read Map<Int, Int>,
  // For a count and a weight, how many of the smallest shapes are known to lead nowhere.
  dead_ends: Map<(Int, Int), Int> = Map(),
}

// Adds `count` blanks of these shapes to those chosen. Returns whether there was any way to.
fn ChoiceSearch.choose<E>(
  edit self,
  shapes: [Int],
  chosen: [Int],
  count: Int,
  weight: Int,
  visit: fn([Int]) fails E,
) -> Bool {
  // This is never deeper than a set has dice, however many shapes there are.
  claim terminates
  decreases count

  if count == 0 {
    if weight == 1 { visit(chosen) }
    return weight == 1
  }

  var found = false
  for at in (@dead_ends.get((count, weight)) else 0)..shapes.size {
    largest = shapes[at]
    var longer = copy chosen, left = weight
    for used in 1..=min(count, @blanks[largest]) {
      longer.insert(0, largest)
      left = weight_left(left, largest)
      if @choose(shapes[..at], longer, count - used, left, visit) { found = true }
    }

    if not found { @dead_ends[(count, weight)] = at + 1 }
  }

  found
}
