import ../helpers { wear_block }

// Each repair's count of holes and of cells.
fn repairs(cloth: Cloth) -> List<(Int, Int)> {
  find_damage(cloth).map(damage => (damage.hole_count, damage.spots.size))
}

test "a thin place is left alone until there's a hole in it, and is then mended with it" {
  var cloth = Cloth(40, 30)
  wear_block(edit cloth, 10, 10, 6, 6, amount: 500)
  expect repairs(cloth) == []
  wear_block(edit cloth, 12, 12, 2, 2)
  expect repairs(cloth) == [(1, 36)]
}

test "holes six cells apart share a repair, and holes seven apart don't" {
  var close = Cloth(40, 30), far = Cloth(40, 30)
  wear_block(edit close, 10, 10, 2, 2)
  wear_block(edit close, 17, 10, 3, 2)
  wear_block(edit far, 10, 10, 2, 2)
  wear_block(edit far, 18, 10, 3, 2)
  expect repairs(close) == [(2, 10)]
  expect repairs(far) == [(1, 4), (1, 6)]
}

test "a flap becomes an island when its last side is torn" {
  var cloth = Cloth(40, 30)
  wear_block(edit cloth, 10, 10, 5, 1)
  wear_block(edit cloth, 10, 14, 5, 1)
  wear_block(edit cloth, 10, 10, 1, 5)
  expect find_islands(cloth) == []
  wear_block(edit cloth, 14, 10, 1, 5)
  expect find_islands(cloth).size == 9
}
