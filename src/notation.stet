// How a member writes dice and tolerances on the command line.
import ./dice { Die }
import ./tolerance { Tenths }

// A polynomial takes memory for every number between a die's lowest and highest, so a slip of the
// finger is refused before it can fill the machine.
pub const largest_number = 1_000_000

pub type Label = Int where -largest_number <= it <= largest_number
pub type Quantity = Int where 1 <= it <= largest_number

pub table Mistake | advice: Str {
  not_dice        | "write dice as d6, 2d6, 0..9, 1,2,2,3 or 4x-1,0,1"
  not_a_shape     | "write a shape as d12, or as 2d12 if there are only two"
  too_few_faces   | "a die needs at least 2 faces"
  bad_quantity    | "the number of dice has to be at least 1"
  out_of_range    | "numbers have to be between -1000000 and 1000000"
  separators      | "write numbers without thousands separators, such as 1000 for one thousand"
}

// Reads one or more dice that are alike, such as `d6`, `2d6`, `0..9`, `1,2,2,3` or `4x-1,0,1`.
pub fn parse_dice(text: Str) -> (Quantity, Die) {
  if text.cut('d') is (quantity, some(faces)) {
    die = die_of(numbers_between(1, parse_number(faces)))
    return (if quantity.is_empty() { 1 } else { parse_quantity(quantity) }, die)
  }

  if text.cut('x') is (quantity, some(faces)) {
    return (parse_quantity(quantity), parse_faces(faces))
  }

  (1, parse_faces(text))
}

// Reads `d12` or `2d12` as how many blanks there are, if it says, and their number of faces.
pub fn parse_shape(text: Str) -> (Quantity?, Int) {
  (quantity, some(digits)) = text.cut('d') else fail Mistake.not_a_shape
  faces = parse_number(digits) catch :not_dice { fail Mistake.not_a_shape }
  if faces < 2 { fail Mistake.too_few_faces }
  if quantity.is_empty() { return (none, faces) }
  (parse_quantity(quantity) catch :not_dice { fail Mistake.not_a_shape }, faces)
}

// Reads percentage points from 0 to 100, such as `2` or `5.6`.
pub fn parse_points(text: Str) -> Tenths? {
  (whole, decimals) = text.cut('.')
  decimal = decimals else "0"
  if whole.is_empty() or decimal.size != 1 { return none }
  Tenths.of(try "{whole}{decimal}".parse_digits(10))
}

fn parse_faces(text: Str) -> Die {
  if text.cut_text("..") is (low, some(high)) {
    return die_of(numbers_between(parse_number(low), parse_number(high)))
  }

  var labels = List<Int>()
  for word in text.split(',') {
    face = word.trim()
    label = parse_number(face)

    // The 000 of 1,000 isn't meant as a face. The 500 of 1,500 can't be told from one.
    if not labels.is_empty() and face.size == 3 and face.starts_with("0") {
      fail Mistake.separators
    }

    labels.push(label)
  }

  die_of(labels)
}

fn numbers_between(low: Label, high: Label) -> List<Int> {
  var numbers = List<Int>()
  for number in low..=high { numbers.push(number) }
  numbers
}

fn die_of(labels: [Int]) -> Die {
  if labels.size < 2 { fail Mistake.too_few_faces }
  labels.sorted()
}

fn parse_quantity(text: Str) -> Quantity {
  Quantity.of(parse_number(text)) else fail Mistake.bad_quantity
}

fn parse_number(text: Str) -> Label {
  number = text.to_int() else fail Mistake.not_dice
  Label.of(number) else fail Mistake.out_of_range
}
