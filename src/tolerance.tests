import ./helpers { dice_of }

fn apart(a: (Int, Int), b: (Int, Int)) -> Int {
  tenths_apart(Chance { ways: a.0, rolls: a.1 }, Chance { ways: b.0, rolls: b.1 })
}

test "a gap is rounded up to a tenth of a point, whichever chance is larger" {
  (a, b, tenths) = each(
    ((1, 6), (1, 6), 0),
    ((1, 10), (2, 25), 20),
    ((1, 6), (1, 9), 56),
    ((1, 4), (3, 16), 63),
    ((0, 1), (1, 7776), 1),
    ((0, 1), (1, 1), 1000),
  )

  expect apart(a, b) == tenths and apart(b, a) == tenths
}

test "chances are compared exactly, even if their rolls only just fit" {
  most = Int.max_value()
  expect apart((most - 1, most), (most - 2, most - 1)) == 1
  expect apart((1, most), (most - 1, most)) == 1000
  expect apart((most / 2, most), (1, 1)) == 501
  expect apart((most / 2 + 1, most), (1, 1)) == 500
}

test "a set needs the tolerance of the effect that moves most" {
  sicherman = dice_of("1,2,2,3,3,4 1,3,4,5,6,8")
  doubles = (Effect.doubles, Chance { ways: 1, rolls: 6 })
  ones = (Effect.a_one, Chance { ways: 11, rolls: 36 })
  expect tolerance_needed(sicherman, [], proof_only(dice_of("2d6"))) == 0
  expect tolerance_needed(sicherman, [ones], proof_only(dice_of("2d6"))) == 0
  expect tolerance_needed(sicherman, [doubles, ones], proof_only(dice_of("2d6"))) == 56
}
