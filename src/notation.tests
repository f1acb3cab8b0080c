test "reads each way of writing dice" {
  expect parse_dice("d4") == (1, [1, 2, 3, 4])
  expect parse_dice("3d2") == (3, [1, 2])
  expect parse_dice("0..3") == (1, [0, 1, 2, 3])
  expect parse_dice("3, 1,2,2") == (1, [1, 2, 2, 3])
  expect parse_dice("4x-1,0,1") == (4, [-1, 0, 1])
  expect parse_dice("2x-1..1") == (2, [-1, 0, 1])
  expect parse_dice("10,00,20") == (1, [0, 10, 20])
  expect parse_dice("1,500") == (1, [1, 500])
  expect parse_dice("1,-012,0012") == (1, [-12, 1, 12])
}

test "refuses what isn't a die, and says why" {
  expect parse_dice(each("", "d", "2d", "six", "1,,2", "2d6+1", "x1,2", "1.5,2")) fails :not_dice
  expect parse_dice(each("6", "d1", "d0", "d-4", "5..1")) fails :too_few_faces
  expect parse_dice(each("0d6", "-1x1,2")) fails :bad_quantity
  expect parse_dice(each("d1000001", "-1000001,0")) fails :out_of_range
}

test "faces read back in order, however they were written" (a: Label, b: Label, rest: List<Label>) {
  labels = (rest + [a, b]).map(label => Int(label))
  expect parse_dice(labels.map(label => "{label}").join(",")).1 == labels.sorted()
}

test "reads a shape, with or without a quantity" {
  expect parse_shape("d12") == (none, 12)
  expect parse_shape("2d4") == (2, 4)
  expect parse_shape(each("", "6", "dx", "twod6")) fails :not_a_shape
  expect parse_shape("d1") fails :too_few_faces
}

test "reads points with at most one decimal, from 0 to 100" {
  (text, tenths) =
    each(("0", 0), ("0.1", 1), ("2", 20), ("5.6", 56), ("100", 1000), ("100.0", 1000))
  expect parse_points(text) == tenths
}

test "refuses other points" {
  expect parse_points(each("100.1", "101", "-1", "-0.5", "99999999999999999999")) is none
  expect parse_points(each("", ".", ".5", "2.", "2.55", "2.50", "2.x", "1e1", "+2", "2%")) is none
}

type Short = Int where 0 <= it <= 120
type Digits = Int where 1 <= it <= 4

test "a list is refused just if a face after the first has three digits and begins with 0" (
  first: (Short, Digits),
  second: (Short, Digits),
  rest: List<(Short, Digits)>,
) {
  faces = [first, second] + rest.first_items(3)
  text = each("", "2x") + faces.map(face => face.0.zero_pad(face.1)).join(each(",", ", "))
  if faces[1..].any(face => face.0 < 100 and face.1 == 3) {
    expect advice_for(text).contains("separators")
  } else {
    expect parse_dice(text).1 == faces.map(face => Int(face.0)).sorted()
  }
}

test "round amounts that are written with separators are never read as other faces" (
  thousands: Short,
  other: Label,
) {
  amount = ((thousands + 1) * each(1000, -1000, 5000)).with_commas()
  expect advice_for(each("{amount},{other}", "{other},{amount}")).contains("separators")
}

fn advice_for(text: Str) -> Text {
  _ = parse_dice(text) catch mistake { return mistake.advice }
  "it was read as a die"
}
