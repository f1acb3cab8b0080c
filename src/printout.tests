// Reads a printed report back, as a member would. A line that it doesn't expect is a panic.
import ./dice { Die }

pub data Printout {
  heading: Text,
  original: List<Die>,
  factoring: List<Text>,  // The lines from "Totals =" to the disclosure.
  request: Text,
  sets: List<PrintedSet>,
  verdict: Text,
}

// `dice` is sorted, as the model's sets are.
pub data PrintedSet { dice: List<Die>, as_printed: List<Die>, effects: List<Text> }

pub fn read_printout(text: Str) -> Printout {
  paragraphs = text.split_text("\n\n").map(paragraph => paragraph.lines().map(line => Text(line)))
  [opening, factoring, [request], .., [verdict]] = paragraphs else panic("a whole report")
  var sets = List<PrintedSet>()
  for lines in paragraphs[3..paragraphs.size - 1] {
    if lines[0] != "Set {sets.size + 1}" { panic("sets are numbered from 1") }
    end = lines.find_where(line => line.starts_with("    ")) else panic("a set has side effects")
    as_printed = read_dice(lines[1..end])
    sets.push(PrintedSet { dice: as_printed.sorted(), as_printed, effects: lines[end..] })
  }

  Printout {
    heading: opening[0],
    original: read_dice(opening[1..]).sorted(),
    factoring,
    request,
    sets,
    verdict,
  }
}

// Reads lines such as "  2d4   1 2 2 3", and returns the dice in the order of the lines.
fn read_dice(lines: [Text]) -> List<Die> {
  var set = List<Die>()
  for line in lines {
    words = line.words().list()
    (quantity, some(faces)) = words[0].cut('d') else panic("a line begins with its shape")
    labels = words[1..].map(word => number(word))
    if labels.size != number(faces) { panic("a die has one number on every face") }
    for _ in 0..(if quantity.is_empty() { 1 } else { number(quantity) }) { set.push(labels) }
  }

  set
}

// A polynomial as the coefficient of each power, leaving out those that are 0.
pub type Terms = Map<Int, Int>

// Reads a formula such as "x^-1 + 1 - 2x".
pub fn read_formula(text: Str) -> Terms {
  var terms = Terms()
  for term in text.replace(" - ", " + -").split_text(" + ") {
    (digits, after_x) = term.cut('x')
    coefficient = match digits {
      "" => 1
      "-" => -1
      else => number(digits)
    }

    power = if after_x is some(exponent) { read_exponent(exponent) } else { 0 }
    if terms.has(power) { panic("each power is written once") }
    terms[power] = coefficient
  }

  terms
}

// Reads what follows a base, which is nothing or a text such as "^2".
fn read_exponent(text: Str) -> Int {
  if text.is_empty() { 1 } else { number(text.strip_prefix("^") else panic("a power has a ^")) }
}

pub data PrintedFactor { name: Text, power: Int, terms: Terms }

pub data PrintedFactoring {
  totals: Terms,
  scale: Terms,
  factors: List<PrintedFactor>,
  disclosure: Text,
}

pub fn read_factoring(lines: [Text]) -> PrintedFactoring {
  totals = lines[0].strip_prefix("Totals = ") else panic("the totals come first")
  product = lines[1].trim().strip_prefix("= ") else panic("their factors come next")
  pieces = product.split_text(" * ").list()
  var factors = List<PrintedFactor>()
  for at, piece in pieces[1..] {
    (name, _) = piece.cut('^')
    formula = lines[2 + at].strip_prefix("  {name} = ") else panic("each factor is written out")
    factors.push(PrintedFactor {
      name,
      power: read_exponent(piece[name.size..]),
      terms: read_formula(formula),
    })
  }

  PrintedFactoring {
    totals: read_formula(totals),
    scale: read_formula(pieces[0]),
    factors,
    disclosure: lines[2 + factors.size..].join(" "),
  }
}

fn number(text: Str) -> Int { text.to_int() else panic("a whole number") }
