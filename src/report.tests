import ./factoring { factor_totals }
import ./helpers { dice_of }

fn change(was: (Int, Int), now: (Int, Int)) -> Text {
  describe_change(Chance { ways: was.0, rolls: was.1 }, Chance { ways: now.0, rolls: now.1 })
}

test "says which way a chance moved, and never rounds one to a certainty" {
  expect change((1, 6), (1, 6)) == "1/6 (16.7%), as before"
  expect change((0, 1), (1, 7776)) == "1/7776 (under 0.1%), up from never"
  expect change((1, 1), (7775, 7776)) == "7775/7776 (over 99.9%), down from always"
}

test "the unsplit factors can be disclosed without the rest of the working" {
  expect describe_unsplit(factor_totals(dice_of("2d6"))) == ""
  expect describe_unsplit(factor_totals(dice_of("1,1,2 1,2,4 d4")))
    == "  U1 = 2 + x\n  U2 = 1 + x + x^3\n"
      + "Left unsplit: U1, U2. A factor that isn't cyclotomic is kept whole,\n"
      + "so any set that needs a part of one is missed.\n"
}
