import shading { Vec2 }
import ./rules/cloth { Cloth, Spot, Strength }
import ./scene/strand { Strand }

// Wears a rectangle of cells, whose top left is at x and y.
pub fn wear_block(
  edit cloth: Cloth,
  x: Int,
  y: Int,
  width: Int,
  height: Int,
  amount: Strength = 1000,
) {
  for row in y..y + height {
    for column in x..x + width { cloth.wear(Spot { x: column, y: row }, amount) }
  }
}

pub fn lies_over(piece: Strand, place: Vec2) -> Bool {
  heading = (piece.to - piece.from).normalize_or_zero()
  0 < (place - piece.from).dot(heading) < (piece.to - piece.from).length()
    and (place - piece.from).cross(heading).abs() < piece.radius
}
