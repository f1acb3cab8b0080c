// The text that a member reads.
import ./dice { Die, highest_total, lowest_total, roll_count }
import ./factoring { Factoring }
import ./polynomial { formula }
import ./totals { count_totals }

pub fn describe_original(original: [Die]) -> Text {
  rolls = roll_count(original).with_commas()
  "Original: totals {lowest_total(original)} to {highest_total(original)}, in {rolls} rolls\n"
    + describe_dice(original)
}

pub fn describe_factoring(original: [Die], factoring: Factoring) -> Text {
  totals = count_totals(original)
  var product = formula([factoring.repeats], shift: factoring.lowest_total)
  var legend = "", unsplit = List<Text>()
  for at, factor in factoring.factors {
    name = match factor.kind {
      :cyclotomic(order) => "C{order}"
      :unsplit => "U{unsplit.size + 1}"
    }

    if factor.kind is :unsplit { unsplit.push(name) }
    power = factoring.powers[at]
    product.add(if power == 1 { " * {name}" } else { " * {name}^{power}" })
    legend.add("  {name} = {formula(factor.polynomial)}\n")
  }

  "Totals = {formula(totals.counts, shift: totals.lowest)}\n       = {product}\n"
    + legend
    + disclose(unsplit)
}

fn disclose(unsplit: [Text]) -> Text {
  if unsplit.is_empty() {
    return "Every factor is cyclotomic, and none is left unsplit.\n"
  }

  "Left unsplit: {unsplit.join(", ")}. A factor that isn't cyclotomic is kept whole,\n"
    + "so any set that needs a part of one is missed.\n"
}

fn describe_dice(dice: [Die]) -> Text {
  var text = ""
  for alike in dice.chunks_by(die => die[..]) {
    die = alike[0]
    shape = if alike.size == 1 { "d{die.size}" } else { "{alike.size}d{die.size}" }
    labels = die.map(label => "{label}").join(" ")
    text.add("  {shape.pad_end(5)} {labels}\n")
  }

  text
}
