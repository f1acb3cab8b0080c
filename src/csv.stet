// The file that --csv writes, for a spreadsheet or a label maker.
import ./dice { Die }
import ./offers { Offers }
import ./report { by_shape }

// What the file has for one die: "1,d4", say, and then a comma and the number on each face.
spec fn line_for(set_number: Int, die: Die) -> [u8] {
  signed_decimal(set_number)
    + ",d"
    + signed_decimal(die.size)
    + die.flat_map(label => [','] + signed_decimal(label))
    + "\n"
}

// The whole file for these sets, which are numbered from 1.
pub spec fn file_for(sets: [List<Die>]) -> [u8] {
  last = sets.last() else return []
  file_for(sets[..sets.size - 1]) + by_shape(last).flat_map(die => line_for(sets.size, die))
}

// The sets of `report.describe_offers`, with a line for each die and nothing else.
pub fn offers_as_csv(offers: Offers, limit: Int) -> Text {
  require limit >= 1
  claim result.bytes == file_for(offers.sets.keys().first_items(limit))

  // There's no word, space or quote to delete.
  claim every byte in result.bytes { byte is '0'..='9' | '-' | 'd' | ',' | '\n' }

  sets = offers.sets.keys()
  shown = sets.first_items(limit)
  var text = ""
  for at, set in shown {
    invariant text.bytes == file_for(shown[..at])

    text.add(set_as_csv(at + 1, set))
  }

  text
}

fn set_as_csv(set_number: Int, set: [Die]) -> Text {
  claim result.bytes == by_shape(set).flat_map(die => line_for(set_number, die))

  var text = ""
  for die in by_shape(set) { text.add(die_as_csv(set_number, die)) }
  text
}

fn die_as_csv(set_number: Int, die: Die) -> Text {
  claim result.bytes == line_for(set_number, die)

  var line = "{set_number},d{die.size}"
  for label in die { line.add(",{label}") }
  line + "\n"
}
