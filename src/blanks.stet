// Chooses which of the member's blanks a set is made from.

// Visits each choice of `count` blanks whose number of rolls is a multiple of `weight`, as no other
// can give the same chances. A choice lists the blanks' faces, fewest first. Choices that need a
// larger blank come later.
pub fn for_each_choice<E>(
  blanks: Map<Int, Int>,
  count: Int,
  weight: Int,
  visit: fn([Int]) fails E,
) {
  var search = Search { blanks }
  _ = search.choose(blanks.keys().sorted(), [], count, weight, visit)
}

// The part of `weight` that other dice have to supply, beside one with this many faces.
pub fn weight_left(weight: Int, faces: Int) -> Int { weight / weight.gcd(faces) }

type Search { blanks: read Map<Int, Int>, dead_ends: Set<(Int, Int, Int)> = Set() }

// Adds `count` blanks of these shapes to those chosen. Returns whether there was any way to.
fn Search.choose<E>(
  edit self,
  shapes: [Int],
  take chosen: List<Int>,
  count: Int,
  take weight: Int,
  visit: fn([Int]) fails E,
) -> Bool {
  // This is never deeper than a set has dice, however many shapes there are.
  claim terminates
  decreases count

  if count == 0 {
    if weight == 1 { visit(chosen) }
    return weight == 1
  }

  largest = shapes.last() else return false
  state = (Int(shapes.size), count, weight)
  if @dead_ends.has(state) { return false }

  var found = false
  for used in 0..=min(count, @blanks[largest]) {
    if @choose(shapes[..shapes.size - 1], copy chosen, count - used, weight, visit) { found = true }
    chosen.insert(0, largest)
    weight = weight_left(weight, largest)
  }

  if not found { @dead_ends.add(state) }
  found
}
