// Reads the command line into a request. The comments on Options and its fields are the --help.
import cli
import ./dice { Die, lowest, roll_count }
import ./effects { Effect }
import ./notation { Label }
import ./request { DiceCount, Request }
import ./tolerance { Tenths }

// Finds new face numbers for dice that roll exactly the same totals.
pub data Options {
  dice: List<Text>,  // the original dice, such as d6, 2d6, 0..9, 1,2,2,3 or 4x-1,0,1
  shapes: List<Text>,  // your blanks, such as d4,d6,1d12 (default: the original shapes)
  count: DiceCount?,  // how many dice a new set has (default: as many as the original)
  min: Label?,  // the lowest number allowed on a face (default: 1, or the original's if lower)
  max: Label?,  // the highest number allowed on a face
  keep: List<Text>,  // show only sets that keep these chances: any of doubles,alike,ones
  within: Text?,  // let each kept chance differ by up to P percentage points (default: 0)
  distinct: Bool,  // leave out sets that only repeat another, or the original, on other blanks
  limit: Limit = 20,  // print at most this many sets
  csv: Bool,  // print only a line for each die, to import: its set's number, its shape, its faces
} where dice.size > 0, "name the original dice, as in: redice 2d6"

// Each Bool field of Options has to be listed here too, so that `refuse_stray_die` knows that it
// takes no value. A test compares this with --help.
const flags: List<Text> = ["--csv", "--distinct"]

// The search looks for one more than this, to learn whether the list was cut short.
pub type Limit = Int where 1 <= it < Int.max_value(), "has to be at least 1, and below 2^63 - 1"

pub Options is cli.Cli {
  dice as "DICE", shapes as "--shapes SHAPES", keep as "--keep NAMES", within as "--within P"
}

pub data BadRequest { message: Text }

pub fn read_request(options: Options) -> Request {
  original = read_original(options.dice)
  count = options.count else DiceCount(original.size)
  blanks = if options.shapes.is_empty() {
    Map.of(original, die => (Int(die.size), Int(count)))
  } else {
    read_blanks(options.shapes, count)
  }

  floor = options.min else min(1, lowest(original[0]))
  if options.max is some(top) and top < floor {
    fail BadRequest { message: "--max is below --min, which is {floor}" }
  }

  Request {
    original,
    blanks,
    count,
    min: floor,
    max: options.max,
    keep: read_keep(options.keep),
    within: read_within(options),
    distinct: options.distinct,
  }
}

// Returns the dice in order, so the first has the lowest label.
fn read_original(words: [Text]) -> List<Die> {
  var original = List<Die>()
  for word in words {
    (quantity, die) = notation.parse_dice(word) catch mistake {
      fail BadRequest { message: "can't read \"{word}\": {mistake.advice}" }
    }

    for _ in 0..quantity {
      original.push(die)
      _ = roll_count(original)  // Too many dice are refused before they can fill memory.
    }
  }

  original.sorted()
}

// A shape with no quantity stands for as many blanks as a set can use.
fn read_blanks(lists: [Text], count: DiceCount) -> Map<Int, Int> {
  var blanks = Map<Int, Int>()
  for list in lists {
    for word in list.split(',') {
      (quantity, faces) = notation.parse_shape(word.trim()) catch mistake {
        fail BadRequest { message: "can't read the shape \"{word}\": {mistake.advice}" }
      }

      blanks.get_or_insert(faces, 0) += quantity else count
    }
  }

  blanks
}

// Returns each named effect once, in their usual order.
fn read_keep(lists: [Text]) -> List<Effect> {
  var named = List<Effect>()
  for list in lists {
    for word in list.split(',') {
      effect = Effect.all.first_where(known => known.word == word.trim())
        else fail BadRequest { message: "can't --keep \"{word}\": name doubles, alike or ones" }
      named.push(effect)
    }
  }

  Effect.all.filter(effect => named.has(effect))
}

fn read_within(options: Options) -> Tenths {
  text = options.within else return 0
  if options.keep.is_empty() {
    fail BadRequest { message: "--within needs --keep, to say which chances it's for" }
  }

  notation.parse_points(text)
    else fail BadRequest { message: "--within has to be from 0 to 100, with at most one decimal" }
}

// In `2d6 --shapes d12 d6`, the d6 is likely meant as a shape. Options has lost the order of the
// arguments, so this looks at them again, once they're known to parse.
pub fn refuse_stray_die(arguments: [Text]) {
  var at = 0, has_dice = false, follows_shapes = false
  while arguments.get(at) is some(word) and word != "--" {
    if word.starts_with("--") {
      (name, value) = word.cut('=')
      follows_shapes = has_dice and name == "--shapes"
      at += if value is none and not flags.has(name) { 2 } else { 1 }
    } else if follows_shapes {
      fail BadRequest {
        message: "\"{word}\" comes straight after --shapes, but shapes are joined by commas, as in "
          + "d4,d6. If it's an original die, put it before --shapes",
      }
    } else {
      has_dice = true
      at += 1
    }
  }
}
