import ./helpers { dice_of }

test "starts evenly, keeps to the limits, and doesn't swap dice that are alike" {
  var found = List<List<Die>>()
  bounds = Bounds { lowest_total: 2, floor: -5, ceiling: 8 }
  bounds.for_each_placement(dice_of("2x0..5"), set => found.push(set))
  expect found == [dice_of("2d6"), dice_of("0..5 2..7"), dice_of("-1..4 3..8")]
}
