// Requests that a member might make, drawn from a seed. Generated values lean so far toward small
// numbers that few would have any set, so the mix is chosen here, and the tests that use it check
// that it has every kind of request.
import random { Rng }
import ./effects { Effect }
import ./helpers { dice_of }
import ./request { Request }

// A command line, and the request that README.md says it makes.
pub data Draw { arguments: Text, request: Request }

const game_dice: List<Text> = [
  "d2", "d3", "d4", "d4", "d6", "d6", "d6", "d8", "d10", "0..9", "d12", "d20", "-1,0,1",
  "-1,-1,0,0,1,1", "2,3,3,4,4,5", "0,0,1,1,2,2", "0,10,20,30",
]

// Each has an unsplit factor, and the last three have one that could be split.
const odd_dice: List<Text> = [
  "1,1,2", "1,2,2", "1,2,4", "1,1,2,2,2,3", "2,2,3,3,3,3,3,4,4", "0,0,0,0,1,1,1,1,2",
  "0,0,1,1,1,2,3,3,4",
]

const shapes = [2, 3, 4, 5, 6, 8, 9, 10, 12, 16, 18, 20]

// The model's time grows quickly with the rolls of a set, so these bound what's drawn.
const most_original_rolls = 300
const most_new_rolls = 1300

pub fn draw(seed: Int) -> Draw {
  var rng = random.new(seed)
  loop {
    drawn = draw_any(edit rng)
    if is_small_enough(drawn.request) { return drawn }
  }
}

// The request of `draw(seed)`, with options that narrow its list.
pub fn draw_narrowed(seed: Int) -> Draw {
  var drawn = draw(seed), rng = random.new(seed +% 1)
  for (effect, word) in [(Effect.doubles, "doubles"), (:all_alike, "alike"), (:a_one, "ones")] {
    if rng.chance(0.5) {
      drawn.request.keep.push(effect)
      drawn.arguments.add(" --keep {word}")
    }
  }

  if not drawn.request.keep.is_empty() and rng.chance(0.5) {
    tenths = rng.between(0, if rng.chance(0.8) { 100 } else { 1000 })
    drawn.request.within = tenths
    drawn.arguments.add(" --within {tenths / 10}.{tenths % 10}")
  }

  if rng.chance(0.6) {
    drawn.request.distinct = true
    drawn.arguments.add(" --distinct")
  }

  drawn
}

fn draw_any(edit rng: Rng) -> Draw {
  var words = List<Text>()
  for _ in 0..rng.between(1, 4) {
    words.push(if not words.is_empty() and rng.chance(0.4) { words[0] } else { draw_die(edit rng) })
  }

  original = dice_of(words.join(" ")).sorted()
  var count: Int = original.size
  if rng.chance(0.4) {
    count = rng.between(1, 5)
    words.push("--count {count}")
  }

  var blanks = Map.of(original, die => (Int(die.size), count))
  if rng.chance(0.8) {
    // Most boxes have the original shapes among others, or few requests would have a set.
    named = blanks.keys().filter(_ => rng.chance(0.7)) + rng.sample(shapes, Size(rng.between(1, 4)))
    blanks = Map()
    var list = List<Text>()
    for faces in named {
      is_scarce = rng.chance(0.5)
      quantity = if is_scarce { rng.between(1, 2) } else { count }
      list.push(if is_scarce { "{quantity}d{faces}" } else { "d{faces}" })
      blanks.get_or_insert(faces, 0) += quantity
    }

    words.push("--shapes {list.join(",")}")
  }

  // The limits fall on both sides of the tightest that could reach the lowest and highest totals.
  var floor = min(1, original[0][0]), top: Int? = none
  if rng.chance(0.6) or count * floor < original.sum(die => die[0]) - 12 {
    floor = original.sum(die => die[0]).floor_div(count) + rng.between(-2, 1)
    words.push("--min {floor}")
  }

  if rng.chance(0.5) {
    tightest = original.sum(die => die[die.size - 1]).ceil_div(count)
    highest = max(floor, tightest + rng.between(-1, 5))
    top = highest
    words.push("--max {highest}")
  }

  Draw {
    arguments: words.join(" "),
    request: Request { original, blanks, count, min: floor, max: top },
  }
}

fn draw_die(edit rng: Rng) -> Text {
  match rng.below(8) {
    0 => odd_dice[rng.below(odd_dice.size)]
    1 => List.filled_by(Size(rng.between(2, 6)), _ => "{rng.between(-2, 6)}").join(",")
    else => game_dice[rng.below(game_dice.size)]
  }
}

fn is_small_enough(request: Request) -> Bool {
  var box = List<Int>()
  for faces, quantity in request.blanks { box.grow_by(quantity, faces) }
  product(request.original.map(die => Int(die.size))) <= most_original_rolls
    and product(box.sorted().last_items(request.count)) <= most_new_rolls
}

fn product(numbers: [Int]) -> Int {
  var result = 1
  for number in numbers { result *= number }
  result
}
