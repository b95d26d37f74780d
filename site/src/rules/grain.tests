test "an upright darn's warps are the cloth's columns" {
  expect Grain.upright.spot_of(Crossing { warp: 3, weft: 8 }) == Spot { x: 3, y: 8 }
}

test "five steps on the bias go four cells across and three down" {
  expect Grain.falling_37.spot_of(Crossing { warp: 0, weft: 5 }) == Spot { x: 4, y: 3 }
  expect Grain.falling_37.spot_of(Crossing { warp: 5, weft: 0 }) == Spot { x: 3, y: -4 }
}

test "every cell is within half a diagonal of its crossing" (grain: Grain, x: u8, y: u8) {
  (right, down) = grain.place_of(grain.crossing_at(Spot { x, y }))
  expect 2 * ((right - Int(x) * parts).pow(2) + (down - Int(y) * parts).pow(2)) <= parts * parts
}

expect Pass { role: :weft, line: 2, from: 9, to: -3 }.length() == 12

test "a pass is near the cells that are near any point of it" (grain: Grain, role: Role, line: i8) {
  pass = Pass { role, line, from: 9, to: 4 }
  (start, end) = (grain.place_of(pass.crossing(9)), grain.place_of(pass.crossing(4)))
  points = List.filled_by(126, k => {
    (start.0 * 125 + (end.0 - start.0) * k, start.1 * 125 + (end.1 - start.1) * k)
  })

  (middle, cell) = (grain.spot_of(pass.crossing(6)), 125 * parts)
  for k in 0..15 * 15 {
    spot = Spot { x: middle.x + k % 15 - 7, y: middle.y + k / 15 - 7 }
    for cells in [1, 3] {
      expect grain.is_near(pass, spot, cells) == points.any(((x, y)) => {
        (x - spot.x * cell).pow(2) + (y - spot.y * cell).pow(2) < (cells * cell).pow(2)
      })
    }
  }
}
