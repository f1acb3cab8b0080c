import ./helpers { dice_of }
import ./request { Request }

test "CSV has a line for each die of the first sets, with smaller shapes first" {
  blanks = Map.of_pairs([(2, 3), (4, 1)])
  var offers =
    Offers.new(Request { original: dice_of("2d2 d4"), blanks, count: 3, min: -1000, max: none })
  expect offers_as_csv(offers, limit: 1) == ""

  _ = offers.propose(dice_of("-1000..-997 1001,1002 2,3"))
  _ = offers.propose(dice_of("-1..2 2x2,3"))
  first = "1,d2,2,3\n1,d2,1001,1002\n1,d4,-1000,-999,-998,-997\n"
  second = "2,d2,2,3\n2,d2,2,3\n2,d4,-1,0,1,2\n"
  expect offers_as_csv(offers, limit: 1) == first
  expect offers_as_csv(offers, limit: each(2, 3)) == first + second
}
