// Helpers for the tests of several modules.
import shading { Vec2, vec2 }
import ./mending/plan { Plan }
import ./rules/basket { Dye }
import ./rules/bench { Scuff }
import ./rules/cloth { Cloth, Spot, Strength }
import ./rules/darn { Darn, Thread }
import ./rules/grain { Role }
import ./scene/strand { Strand }

// Wears a rectangle of cells, whose top left is at x and y.
pub fn wear_block(
  edit cloth: Cloth,
  x: Int,
  y: Int,
  width: Int,
  height: Int,
  amount: Strength = 1000,
) {
  for row in y..y + height {
    for column in x..x + width { cloth.wear(Spot { x: column, y: row }, amount) }
  }
}

pub fn lies_over(piece: Strand, place: Vec2) -> Bool {
  heading = (piece.to - piece.from).normalize_or_zero()
  0 < (place - piece.from).dot(heading) < (piece.to - piece.from).length()
    and (place - piece.from).cross(heading).abs() < piece.radius
}

// A line round a rectangle of cells, whose top left is at x and y. Its left side is still open.
pub fn loop_round(x: Int, y: Int, width: Int, height: Int) -> List<Vec2> {
  corners = [(x, y), (x + width, y), (x + width, y + height), (x, y + height)]
  corners.map(((right, down)) => vec2(F32(right), F32(down)) - 0.5)
}

// The cells of that rectangle, row by row.
pub fn block(x: Int, y: Int, width: Int, height: Int) -> List<Spot> {
  List.filled_by(width * height, k => Spot { x: x + k % width, y: y + k / width })
}

pub fn scuffs_of(spots: [Spot], amount: Strength = 1000) -> List<Scuff> {
  spots.map(spot => Scuff { spot, amount })
}

// The darn that a plan would make. Only its passes say what it covers, so any weave and dye will
// do.
pub fn darn_of(plan: Plan) -> Darn {
  threads = plan.passes.map(pass => Thread { pass, dye: :sky })
  Darn { grain: plan.grain, weave: :plain, threads }
}

// The colors of a darn's warp or weft in the order that they're used, with each run given once.
pub fn dyes_of(darn: Darn, role: Role) -> List<Dye> {
  var runs = List<Dye>()
  for thread in darn.threads {
    if thread.pass.role == role and runs.last() != thread.dye { runs.push(thread.dye) }
  }

  runs
}
