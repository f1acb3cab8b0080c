import ./helpers { SmallDie, dice_of, every_roll, rolls_alike }

test "counts the totals of 2d6" {
  expect count_totals(dice_of("2d6"))
    == Totals { lowest: 2, counts: [1, 2, 3, 4, 5, 6, 5, 4, 3, 2, 1] }
}

test "compares chances, and not counts of rolls" {
  expect has_same_odds(dice_of("2d6"), dice_of("1,2,2,3,3,4 1,3,4,5,6,8"))
  expect has_same_odds(dice_of("d3"), dice_of("1,1,2,2,3,3"))
  expect not has_same_odds(dice_of("2d6"), dice_of(each("d4 d8", "d6 0..5", "d6 d7", "2..12")))
}

test "agrees with listing every roll" (a: SmallDie, b: SmallDie, c: SmallDie) {
  set: List<Die> = [a.with_at_most(6), b.with_at_most(6), c.with_at_most(6)]
  totals = count_totals(set)
  sums = every_roll(set).map(roll => roll.sum())
  expect totals.counts.sum() == sums.size
  for at, count in totals.counts { expect count == sums.count(sum => sum == totals.lowest + at) }
  expect has_same_odds(set[..2], set[1..]) == rolls_alike(set[..2], set[1..])
}

test "dice in large steps have the same odds only if they also start alike, and step alike" {
  money = dice_of("2x1000,2000,3000,4000")
  expect has_same_odds(money, dice_of("999,1999,1999,2999 1001,3001,3001,5001"))
  expect not has_same_odds(money, dice_of("999,1999,1999,2999 1000,3000,3000,5000"))
  expect not has_same_odds(money, dice_of("2x1000,1001,1002,1003"))
}
