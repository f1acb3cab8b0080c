import ./helpers { SmallDie, dice_of, every_roll, happens }

test "Sicherman's dice roll doubles one time in nine" {
  expect Effect.doubles.chance(dice_of("2d6")) == Chance { ways: 1, rolls: 6 }
  expect Effect.doubles.chance(dice_of("1,2,2,3,3,4 1,3,4,5,6,8")) == Chance { ways: 1, rolls: 9 }
}

test "agrees with listing every roll" (first: SmallDie, others: List<SmallDie?>, effect: Effect) {
  var set: List<Die> = [first.with_at_most(5)]
  for other in others.first_items(4) { set.push((other else first).with_at_most(5)) }
  rolls = every_roll(set)
  chance = effect.chance(set)
  expect chance.ways * rolls.size == rolls.count(roll => happens(effect, roll)) * chance.rolls
  expect chance.ways.gcd(chance.rolls) == 1
}

test "counts sets whose rolls only just fit" {
  expect Effect.doubles.chance(dice_of(each("62d2", "39d3", "24d6")))
    == Chance { ways: 1, rolls: 1 }
}

test "large sets have the textbook chances" {
  expect Effect.doubles.chance(dice_of("14d20"))
    == in_lowest_terms(20.pow(14) - falling_product(20, 14), 20.pow(14))
  expect Effect.doubles.chance(dice_of("9d100"))
    == in_lowest_terms(100.pow(9) - falling_product(100, 9), 100.pow(9))

  // Each die in turn has to miss the numbers that the smaller ones show.
  expect Effect.doubles.chance(dice_of("d4 d6 d8 2d10 d12 d20"))
    == in_lowest_terms(4_608_000 - 4 * 5 * 6 * 7 * 6 * 7 * 14, 4_608_000)
  expect Effect.all_alike.chance(dice_of("24d6")) == Chance { ways: 1, rolls: 6.pow(23) }
  expect Effect.a_one.chance(dice_of("24d6")) == in_lowest_terms(6.pow(24) - 5.pow(24), 6.pow(24))
}

fn in_lowest_terms(ways: Int, rolls: Int) -> Chance {
  Chance { ways: ways / ways.gcd(rolls), rolls: rolls / ways.gcd(rolls) }
}

fn falling_product(first: Int, count: Int) -> Int {
  var product = 1
  for taken in 0..count { product *= first - taken }
  product
}
