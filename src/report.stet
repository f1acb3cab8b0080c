// The text that a member reads.
import ./dice { Die, highest_total, lowest_total, roll_count }

pub fn describe_original(original: [Die]) -> Text {
  rolls = roll_count(original).with_commas()
  "Original: totals {lowest_total(original)} to {highest_total(original)}, in {rolls} rolls\n"
    + describe_dice(original)
}

fn describe_dice(dice: [Die]) -> Text {
  var text = ""
  for alike in dice.chunks_by(die => die[..]) {
    die = alike[0]
    shape = if alike.size == 1 { "d{die.size}" } else { "{alike.size}d{die.size}" }
    labels = die.map(label => "{label}").join(" ")
    text.add("  {shape.pad_end(5)} {labels}\n")
  }

  text
}
