import shading { Vec2, vec2 }
import ./rules/cloth { Cloth, Spot, Strength }
import ./scene/strand { Strand }

// Wears a rectangle of cells, whose top left is at x and y.
pub fn wear_block(
  edit cloth: Cloth,
  x: Int,
  y: Int,
  width: Int,
  height: Int,
  amount: Strength = 1000,
) {
  for row in y..y + height {
    for column in x..x + width { cloth.wear(Spot { x: column, y: row }, amount) }
  }
}

pub fn lies_over(piece: Strand, place: Vec2) -> Bool {
  heading = (piece.to - piece.from).normalize_or_zero()
  0 < (place - piece.from).dot(heading) < (piece.to - piece.from).length()
    and (place - piece.from).cross(heading).abs() < piece.radius
}

// A line round a rectangle of cells, whose top left is at x and y. Its left side is still open.
pub fn loop_round(x: Int, y: Int, width: Int, height: Int) -> List<Vec2> {
  corners = [(x, y), (x + width, y), (x + width, y + height), (x, y + height)]
  corners.map(((right, down)) => vec2(F32(right), F32(down)) - 0.5)
}

// The cells of that rectangle, row by row.
pub fn block(x: Int, y: Int, width: Int, height: Int) -> List<Spot> {
  List.filled_by(width * height, k => Spot { x: x + k % width, y: y + k / width })
}
