// Reads a printed report back, as a member would. A line that it doesn't expect is a panic.
import ./dice { Die }

pub data Printout {
  heading: Text,
  original: List<Die>,
  factoring: List<Text>,  // The lines from "Totals =" to the disclosure.
  request: Text,
  sets: List<PrintedSet>,
  verdict: Text,
}

pub data PrintedSet { dice: List<Die>, effects: List<Text> }

pub fn read_printout(text: Str) -> Printout {
  paragraphs = text.split_text("\n\n").map(paragraph => paragraph.lines().map(line => Text(line)))
  [opening, factoring, [request], .., [verdict]] = paragraphs else panic("a whole report")
  var sets = List<PrintedSet>()
  for lines in paragraphs[3..paragraphs.size - 1] {
    if lines[0] != "Set {sets.size + 1}" { panic("sets are numbered from 1") }
    end = lines.find_where(line => line.starts_with("    ")) else panic("a set has side effects")
    sets.push(PrintedSet { dice: read_dice(lines[1..end]), effects: lines[end..] })
  }

  Printout {
    heading: opening[0],
    original: read_dice(opening[1..]),
    factoring,
    request,
    sets,
    verdict,
  }
}

// Reads lines such as "  2d4   1 2 2 3", and returns the dice in order.
fn read_dice(lines: [Text]) -> List<Die> {
  var set = List<Die>()
  for line in lines {
    words = line.words().list()
    (quantity, some(faces)) = words[0].cut('d') else panic("a line begins with its shape")
    labels = words[1..].map(word => number(word))
    if labels.size != number(faces) { panic("a die has one number on every face") }
    for _ in 0..(if quantity.is_empty() { 1 } else { number(quantity) }) { set.push(labels) }
  }

  set.sorted()
}

fn number(text: Str) -> Int { text.to_int() else panic("a whole number") }
