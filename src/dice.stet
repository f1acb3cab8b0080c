// Dice, and the plain facts about a set of them.

// The number on each face, lowest first, so that there's only one way to write a die.
pub type Die = List<Int> where it.size >= 2 and it.is_sorted()

// A count doesn't fit in 64 bits, so no exact answer can be given.
pub data TooLarge {}

pub fn lowest(die: Die) -> Int { die[0] }
pub fn highest(die: Die) -> Int { die[die.size - 1] }

pub fn lowest_total(dice: [Die]) -> Int { dice.sum(die => lowest(die)) }
pub fn highest_total(dice: [Die]) -> Int { dice.sum(die => highest(die)) }

// How many equally likely ways the dice can land.
pub spec fn rolls(dice: [Die]) -> Int {
  claim result >= 1

  if dice.size == 0 { 1 } else { rolls(dice[..dice.size - 1]) * dice[dice.size - 1].size }
}

pub fn roll_count(dice: [Die]) -> Int {
  claim if succeeds { result == rolls(dice) }

  checked_product(dice, die => die.size) else fail TooLarge {}
}

// Whether `roll_count` would succeed for dice with these numbers of faces.
pub fn can_count_rolls(shapes: [Int]) -> Bool {
  checked_product(shapes, faces => faces) is not none
}

fn checked_product<T>(items: [T], value: fn(T) -> Int) -> Int? {
  var product = 1
  for item in items { product = try product.checked_mul(value(item)) }
  product
}
