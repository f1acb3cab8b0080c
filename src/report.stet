// The text of the usual report, in the order that a member reads it.
part proofs/report

import ./dice { Die, highest_total, lowest_total, roll_count }
import ./effects { Chance, Effect }
import ./factoring { Factoring, ShownFactor }
import ./offers { Offers }
import ./polynomial { formula }
import ./request { Request }
import ./search { Obstacle, is_impossible }
import ./tolerance { Tenths }
import ./totals { count_totals }

pub fn describe_original(original: [Die]) -> Text {
  rolls = roll_count(original).with_commas()
  "Original: totals {lowest_total(original)} to {highest_total(original)}, in {rolls} rolls\n"
    + describe_dice(original)
}

pub fn describe_factoring(factoring: Factoring) -> Text {
  totals = count_totals(factoring.small_dice)
  var product = formula([factoring.repeats], shift: factoring.lowest_total)
  for at, name in factor_names(factoring.shown) {
    power = factoring.shown[at].power_in(factoring.powers)
    product.add(if power == 1 { " * {name}" } else { " * {name}^{power}" })
  }

  sum = formula(totals.counts, shift: factoring.lowest_total, step: factoring.step)
  "Totals = {sum}\n       = {product}\n" + describe_factors(factoring, factoring.shown)
}

// The end of `describe_factoring`, from the first unsplit factor on, if there is one.
pub fn describe_unsplit(factoring: Factoring) -> Text {
  first = factoring.shown.find_where(piece => piece.kind is :unsplit) else return ""
  describe_factors(factoring, factoring.shown[first..])
}

// Writes each of these factors out, and then discloses those that are unsplit.
fn describe_factors(factoring: Factoring, shown: [ShownFactor]) -> Text {
  var legend = "", unsplit = List<Text>()
  for at, name in factor_names(shown) {
    legend.add("  {name} = {formula(factoring.shown_polynomial(shown[at]))}\n")
    if shown[at].kind is :unsplit { unsplit.push(name) }
  }

  legend + disclose(unsplit)
}

fn factor_names(shown: [ShownFactor]) -> List<Text> {
  var unsplit = 0
  shown.map(piece => match piece.kind {
    :cyclotomic(order) => "C{order}"
    :unsplit => {
      unsplit += 1
      "U{unsplit}"
    }
  })
}

fn disclose(unsplit: [Text]) -> Text {
  if unsplit.is_empty() {
    return "Every factor is cyclotomic, and none is left unsplit.\n"
  }

  "Left unsplit: {unsplit.join(", ")}. A factor that isn't cyclotomic is kept whole,\n"
    + "so any set that needs a part of one is missed.\n"
}

pub fn describe_request(request: Request) -> Text {
  shapes = request.blanks.keys().sorted().map(faces => {
    available = request.blanks[faces]
    if available < request.count { "{available}d{faces}" } else { "d{faces}" }
  })

  upper = if request.max is some(top) { "to {top}" } else { "up" }
  "New sets of {dice_in_set(request)} from {shapes.join(", ")}, numbered from {request.min} {upper}"
    + "{describe_narrowing(request)}:\n"
}

fn describe_narrowing(request: Request) -> Text {
  var text = ""
  if not request.keep.is_empty() {
    text.add(", keeping {request.keep.map(effect => effect.word).join(" and ")}")
  }

  if request.within > 0 {
    text.add(" within {with_one_decimal(request.within)} points")
  }

  if request.distinct { text.add(", without copies") }
  text
}

fn with_one_decimal(tenths: Int) -> Text { "{tenths / 10}.{tenths % 10}" }

fn dice_in_set(request: Request) -> Text { request.count.with_noun("die", "dice") }

pub fn describe_offers(offers: Offers, limit: Int) -> Text {
  require limit >= 1
  spec sets = offers.sets.keys()

  // The report has the first offers, as many as the limit allows, and no other set goes through
  // `describe_dice`. What else is in the text is only tested.
  claim if succeeds {
    every at in 0..min(limit, sets.size) {
      result.contains("Set {at + 1}\n{describe_dice(sets[at])}")
    }
  }

  claim before describe_dice(set) {
    describe_dice.calls.size < min(limit, sets.size) and set == sets[describe_dice.calls.size]
  }

  // Its last line says whether any was left out.
  claim if succeeds {
    result.ends_with(if sets.size > limit { stopped_at(limit) } else { found_all(sets.size) })
  }

  original = offers.request.original
  most_dice = max(Int(original.size), offers.request.count)
  effects =
    Effect.all.filter(effect => effect.fewest_dice <= most_dice or offers.request.keep.has(effect))
  before = effects.map(effect => (effect, effect.chance(original)))

  var text = ""
  for at, set in offers.sets.keys() {
    invariant at <= limit and describe_dice.calls.size == at
    invariant every done in 0..at { text.contains("Set {done + 1}\n{describe_dice(sets[done])}") }

    if at == limit { return text + stopped_at(limit) }
    text.add("Set {at + 1}\n{describe_dice(set)}")
    text.add("{describe_effects(set, before)}\n")
  }

  text + found_all(offers.sets.size)
}

// Dice that are alike share a line.
data Row { quantity: Int, die: Die }

// The dice that the rows stand for, with "2d4" as two of them.
spec fn written_out(rows: [Row]) -> [Die] {
  last = rows.last() else return []
  written_out(rows[..rows.size - 1]) + range_list(0, last.quantity).map(_ => last.die)
}

// What a member reads on a row: "2d4", say, and then the number on each face.
spec fn words_of(row: Row) -> [List<u8>] {
  quantity = if row.quantity == 1 { [] } else { signed_decimal(row.quantity) }
  [quantity + "d" + signed_decimal(row.die.size)] + row.die.map(label => signed_decimal(label))
}

fn describe_dice(dice: [Die]) -> Text {
  claim result.word_list() == rows_of(dice).flat_map(row => words_of(row))

  rows = rows_of(dice)
  var text = ""
  for at, row in rows {
    invariant text.word_list() == rows[..at].flat_map(done => words_of(done))
    invariant text.size == 0 or text[text.size - 1] == '\n'

    text.add(describe_row(row))
  }

  text
}

// The order in which a set's dice are printed.
pub fn by_shape(dice: [Die]) -> List<Die> {
  claim is_permutation(result, dice)

  dice.sorted_by(die => die.size)
}

fn rows_of(dice: [Die]) -> List<Row> {
  // The rows stand for these dice: none is lost, added or changed.
  claim every die: Die {
    result.sum(row => if row.die == die { row.quantity } else { 0 })
      == dice.count(other => other == die)
  }

  claim every row in result { row.quantity >= 1 }

  // They're in the order that --csv gives them.
  claim written_out(result) == by_shape(dice)

  ordered = by_shape(dice)
  var rows = List<Row>()
  for at, die in ordered {
    invariant every kind: Die {
      rows.sum(row => if row.die == kind { row.quantity } else { 0 })
        == ordered[..at].count(other => other == kind)
    }

    if rows.size > 0 and rows[rows.size - 1].die == die {
      rows[rows.size - 1].quantity += 1
    } else {
      rows.push(Row { quantity: 1, die })
    }
  }

  rows
}

fn describe_row(row: Row) -> Text {
  claim result.word_list() == words_of(row)
  claim result.size > 0 and result[result.size - 1] == '\n'

  shape = if row.quantity == 1 { "d{row.die.size}" } else { "{row.quantity}d{row.die.size}" }
  var line = "  {shape.pad_end(5)}"
  prove line.word_list() == [shape.bytes] by {
    one_word("  ", shape, repeated_byte(' ', 5 - shape.char_count()))
  }

  for at, label in row.die {
    invariant line.word_list() == [shape.bytes] + row.die[..at].map(done => signed_decimal(done))

    proof one_word(" ", signed_decimal(label), "")
    proof words_join(line, " " + signed_decimal(label))
    line.add(" {label}")
  }

  proof words_join(line, "\n")
  line + "\n"
}

fn describe_effects(set: [Die], before: [(Effect, Chance)]) -> Text {
  var text = ""
  for (effect, was) in before {
    text.add("    {effect.title.pad_end(15)} {describe_change(was, effect.chance(set))}\n")
  }

  text
}

fn describe_change(was: Chance, now: Chance) -> Text {
  if now == was { return "{describe_chance(now)}, as before" }
  direction = if i128(now.ways) * was.rolls > i128(was.ways) * now.rolls { "up" } else { "down" }
  "{describe_chance(now)}, {direction} from {describe_chance(was)}"
}

// The percentage is rounded, but never to 0 or 100, which would promise too much.
fn describe_chance(chance: Chance) -> Text {
  if chance.ways == 0 { return "never" }
  if chance.ways == chance.rolls { return "always" }
  tenths = chance.ways.mul_div(1000, chance.rolls, :half_even) else panic("a chance is at most 1")
  percent = match tenths {
    0 => "under 0.1"
    1000 => "over 99.9"
    else => with_one_decimal(tenths)
  }

  "{chance.ways}/{chance.rolls} ({percent}%)"
}

// The "Stopped" line, if the limit leaves an offer out.
pub fn describe_stop(offers: Offers, limit: Int) -> Text {
  claim result.is_empty() == (offers.sets.size <= limit)

  if offers.sets.size > limit { "{stopped_at(limit)}\n" } else { "" }
}

fn stopped_at(shown: Int) -> Text {
  "Stopped at {shown.with_noun("set")}. There are more: raise --limit to see them."
}

fn found_all(shown: Int) -> Text {
  "Found {shown.with_noun("new set")}, with exactly the original chance of every total."
}

pub fn explain_no_sets(request: Request, obstacle: Obstacle?) -> Text {
  proved require if obstacle is some(:too_few_blanks | :min_too_high | :max_too_low) {
    is_impossible(request)
  }

  dice = dice_in_set(request)
  known =
    obstacle else return "Found no new set. Try other --shapes, another --count or wider limits."
  "No set exists: " + match known {
    :too_few_blanks =>
      "there aren't enough blanks for {dice}. Try more --shapes or a lower --count."
    :min_too_high =>
      "{dice} can't total as little as {lowest_total(request.original)}. Try a lower --min."
    :max_too_low =>
      "{dice} can't total as much as {highest_total(request.original)}. Try a higher --max."
    :wrong_shapes(weight) =>
      "the numbers of faces have to multiply to a multiple of {weight}. Try other --shapes."
  }
}

pub fn explain_only_copies() -> Text {
  "Found only copies of the original. Leave out --distinct to see them."
}

pub fn explain_nearest(needed: Tenths) -> Text {
  "Found no set that keeps that. The nearest needs --within {with_one_decimal(needed)}."
}
