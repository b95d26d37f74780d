import ./rules/cloth { Cloth, Spot, Strength }

// Wears a rectangle of cells, whose top left is at x and y.
pub fn wear_block(
  edit cloth: Cloth,
  x: Int,
  y: Int,
  width: Int,
  height: Int,
  amount: Strength = 1000,
) {
  for row in y..y + height {
    for column in x..x + width { cloth.wear(Spot { x: column, y: row }, amount) }
  }
}
