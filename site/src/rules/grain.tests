test "an upright darn's warps are the cloth's columns" {
  expect Grain.upright.spot_of(Crossing { warp: 3, weft: 8 }) == Spot { x: 3, y: 8 }
}

test "five steps on the bias go four cells across and three down" {
  expect Grain.falling_37.spot_of(Crossing { warp: 0, weft: 5 }) == Spot { x: 4, y: 3 }
  expect Grain.falling_37.spot_of(Crossing { warp: 5, weft: 0 }) == Spot { x: 3, y: -4 }
}

test "every cell is within half a diagonal of its crossing" (grain: Grain, x: u8, y: u8) {
  (right, down) = grain.place_of(grain.crossing_at(Spot { x, y }))
  expect 2 * ((right - Int(x) * parts).pow(2) + (down - Int(y) * parts).pow(2)) <= parts * parts
}

expect Pass { role: :weft, line: 2, from: 9, to: -3 }.length() == 12
