import ./helpers { dice_of }

fn two_d6() -> Request {
  Request {
    original: dice_of("2d6"),
    blanks: Map.of_pairs([(6, 2), (4, 1)]),
    count: 2,
    min: 1,
    max: 8,
  }
}

test "a set is offered once, and the original never" {
  var offers = Offers.new(two_d6())
  expect offers.propose(dice_of("2d6")) == :not_new
  expect offers.propose(dice_of("1,2,2,3,3,4 1,3,4,5,6,8")) == :added
  expect offers.propose(dice_of("8,6,5,4,3,1 1,2,2,3,3,4")) == :not_new
  expect offers.sets.keys() == [dice_of("1,2,2,3,3,4 1,3,4,5,6,8")]
}

test "a set that moves a kept chance too far is turned down" {
  var offers = Offers.new(Request { ..two_d6(), keep: [:doubles] })
  expect offers.propose(dice_of("1,2,2,3,3,4 1,3,4,5,6,8")) == :too_far
  expect offers.sets.is_empty() and offers.nearest == 56
}

test "a set can be made only from the blanks, and within the limits" {
  expect can_be_made(dice_of(each("2d6", "d4 3..8")), two_d6())
  expect not can_be_made(
    dice_of(each("d6", "2d6 d4", "2d4", "d6 d8", "d6 0..5", "d6 4..9")),
    two_d6(),
  )
}
