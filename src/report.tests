import ./factoring { factor_totals }
import ./helpers { dice_of }

fn change(was: (Int, Int), now: (Int, Int)) -> Text {
  describe_change(Chance { ways: was.0, rolls: was.1 }, Chance { ways: now.0, rolls: now.1 })
}

test "says which way a chance moved, and never rounds one to a certainty" {
  expect change((1, 6), (1, 6)) == "1/6 (16.7%), as before"
  expect change((0, 1), (1, 7776)) == "1/7776 (under 0.1%), up from never"
  expect change((1, 1), (7775, 7776)) == "7775/7776 (over 99.9%), down from always"
}

test "CSV has a line for each die of the first sets, with smaller shapes first" {
  blanks = Map.of_pairs([(2, 3), (4, 1)])
  var offers =
    Offers.new(Request { original: dice_of("2d2 d4"), blanks, count: 3, min: -1000, max: none })
  expect offers_as_csv(offers, limit: 1) == ""

  _ = offers.propose(dice_of("-1000..-997 1001,1002 2,3"))
  _ = offers.propose(dice_of("-1..2 2x2,3"))
  first = "1,d2,2,3\n1,d2,1001,1002\n1,d4,-1000,-999,-998,-997\n"
  second = "2,d2,2,3\n2,d2,2,3\n2,d4,-1,0,1,2\n"
  expect offers_as_csv(offers, limit: 1) == first
  expect offers_as_csv(offers, limit: each(2, 3)) == first + second
}

test "the unsplit factors can be disclosed without the rest of the working" {
  expect describe_unsplit(factor_totals(dice_of("2d6"))) == ""
  expect describe_unsplit(factor_totals(dice_of("1,1,2 1,2,4 d4")))
    == "  U1 = 2 + x\n  U2 = 1 + x + x^3\n"
      + "Left unsplit: U1, U2. A factor that isn't cyclotomic is kept whole,\n"
      + "so any set that needs a part of one is missed.\n"
}
