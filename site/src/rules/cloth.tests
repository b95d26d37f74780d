const middle = Spot { x: 8, y: 8 }

test "wear makes a cell thin, and then a hole" {
  var cloth = Cloth(16, 16)
  cloth.wear(middle, 300)
  expect cloth.is_sound(middle)
  cloth.wear(middle, 1)
  expect not cloth.is_sound(middle) and not cloth.is_hole(middle)
  cloth.wear(middle, 1000)
  expect cloth.is_hole(middle)
}

test "the hem outlasts any wear" {
  var cloth = Cloth(20, 16)
  for spot in cloth.spots() { cloth.wear(spot, 1000) }
  expect cloth.spots().count(spot => cloth.is_sound(spot)) == 20 * 16 - 14 * 10
  expect cloth.original_percent() == 0
}

test "a darn makes a hole sound, but doesn't bring the old fabric back" {
  var cloth = Cloth(16, 16)
  cloth.wear(middle, 1000)
  cloth.cover(spot => spot == middle)
  expect cloth.is_sound(middle) and cloth.at(middle).original == 0
  expect cloth.original_percent() == 99
}

expect not Cloth(16, 16).is_sound(Spot { x: each(-1, 16), y: 3 })
