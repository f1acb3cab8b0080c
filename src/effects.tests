import ./helpers { SmallDie, dice_of, every_roll }

test "Sicherman's dice roll doubles one time in nine" {
  expect Effect.doubles.chance(dice_of("2d6")) == Chance { ways: 1, rolls: 6 }
  expect Effect.doubles.chance(dice_of("1,2,2,3,3,4 1,3,4,5,6,8")) == Chance { ways: 1, rolls: 9 }
}

fn happens(effect: Effect, roll: [Int]) -> Bool {
  match effect {
    :doubles => Set.of(roll).size < roll.size
    :all_alike => roll.size > 1 and Set.of(roll).size == 1
    :a_one => roll.has(1)
  }
}

test "agrees with listing every roll" (first: SmallDie, others: List<SmallDie?>, effect: Effect) {
  var set: List<Die> = [first.with_at_most(5)]
  for other in others.first_items(4) { set.push((other else first).with_at_most(5)) }
  rolls = every_roll(set)
  chance = effect.chance(set)
  expect chance.ways * rolls.size == rolls.count(roll => happens(effect, roll)) * chance.rolls
  expect chance.ways.gcd(chance.rolls) == 1
}

test "counts sets whose rolls only just fit" {
  expect Effect.doubles.chance(dice_of(each("62d2", "39d3", "24d6")))
    == Chance { ways: 1, rolls: 1 }
}
