import ./helpers { dice_of }

test "the step is common to the gaps of all the dice, wherever they start" {
  expect common_step(dice_of("10,40,70 -5,15")) == 10
  expect common_step(dice_of("1000,2000 d2")) == 1
  expect common_step(dice_of("7,7 0,6")) == 6
  expect common_step(dice_of("7,7")) == 1
}

test "dice in steps count from 0" {
  expect in_steps(dice_of("10,40,70 -5,15 7,7"), step: 10) == dice_of("0,3,6 0,2 0,0")
}
