import ./helpers { SmallDie, dice_of }
import ./model

fn match_up(a: Str, b: Str) -> Bool { signature(dice_of(a)) == signature(dice_of(b)) }

test "copies may be on any blanks, and in any order" {
  expect match_up("d6 d4", "1,1,2,2,3,3,4,4 1,1,2,2,3,3,4,4,5,5,6,6")
  expect match_up("1,1,2,2", "1,1,1,2,2,2")
  expect match_up("3,3", "3,3,3")
}

test "other numbers, other chances or other quantities aren't copies" {
  expect not match_up("2d6", "0..5 2..7")
  expect not match_up("1,1,2", "1,2,2")
  expect not match_up("2d2 d3", "d2 2d3")
  expect not match_up("d2", "2d2")
}

test "agrees with pairing the dice off" (a: SmallDie, b: SmallDie, c: SmallDie) {
  (first, second, third) = (a.with_at_most(4), b.with_at_most(3), c.with_at_most(3))
  set: List<Die> = [first, second]
  other: List<Die> = [each(second, third), (first + first).sorted()]
  expect (signature(set) == signature(other)) == model.are_copies(set, other)
}
