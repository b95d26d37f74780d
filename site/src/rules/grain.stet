// Where a darn's threads lie on the cloth. Each darn has a square grid of its own, turned to its
// grain, and the threads run along that grid's lines.
import ./cloth { Spot }

// Exact places are measured in this many parts of a cell.
pub const parts = 25

// The ways that a warp can run, as one step along it. Each step is the long side of a Pythagorean
// triangle, so a thread on the bias has a length in whole numbers, just as a straight one does.
pub table Grain | right: Int | down: Int {
  across        | 25         | 0
  falling_16    | 24         | 7
  falling_37    | 20         | 15
  falling_53    | 15         | 20
  falling_74    | 7          | 24
  upright       | 0          | 25
  rising_74     | -7         | 24
  rising_53     | -15        | 20
  rising_37     | -20        | 15
  rising_16     | -24        | 7
}

pub fn Grain.is_straight(self) -> Bool { self is :across | :upright }

// The warp is laid first, and the weft is woven through it.
pub type Role = warp | weft

pub fn Role.other(self) -> Role {
  if self == :warp { :weft } else { :warp }
}

// A point of a darn's grid, named by the numbers of the two lines that meet there.
pub data Crossing { warp: Int, weft: Int }

// How far a crossing is from the middle of the cloth's first cell, in parts.
pub fn Grain.place_of(self, crossing: Crossing) -> (Int, Int) {
  (crossing.weft * @right + crossing.warp * @down, crossing.weft * @down - crossing.warp * @right)
}

fn nearest_cell(distance: Int) -> Int { (distance + parts / 2).floor_div(parts) }

// The cell that a crossing lies in.
pub fn Grain.spot_of(self, crossing: Crossing) -> Spot {
  claim 2 * (result.x * parts - @place_of(crossing).0).abs() < parts
  claim 2 * (result.y * parts - @place_of(crossing).1).abs() < parts

  (x, y) = @place_of(crossing)
  Spot { x: nearest_cell(x), y: nearest_cell(y) }
}

// Whether the middle of a cell is under both threads of a crossing, each of which is a cell wide.
pub spec fn Grain.is_over(self, crossing: Crossing, spot: Spot) -> Bool {
  right = spot.x * parts - @place_of(crossing).0
  down = spot.y * parts - @place_of(crossing).1
  2 * (right * @down - down * @right).abs() < parts * parts
    and 2 * (right * @right + down * @down).abs() < parts * parts
}

// The crossing that's nearest to the middle of a cell.
pub fn Grain.crossing_at(self, spot: Spot) -> Crossing {
  claim @is_over(result, spot)

  Crossing {
    warp: nearest_cell(spot.x * @down - spot.y * @right),
    weft: nearest_cell(spot.x * @right + spot.y * @down),
  }
}

// The number of a line of the grid. On any grain, those that touch the cloth are well within this.
pub type Line = Int where -2 * cloth.max_side <= it <= 2 * cloth.max_side

// One trip of the needle along a line of the grid. `to` may be less than `from`.
pub data Pass { role: Role, line: Line, from: Line, to: Line }

pub fn Pass.low(self) -> Int { min(@from, @to) }
pub fn Pass.high(self) -> Int { max(@from, @to) }

// This is for claims alone, so that one slip can't change both them and the code.
pub spec fn Pass.runs_past(self, step: Int) -> Bool { @from <= step <= @to or @to <= step <= @from }

// The length is in cells, as wool is measured.
pub fn Pass.length(self) -> Int { @high() - @low() }

// Whether the two run along the same line, and share a step of it.
pub fn Pass.overlaps(self, other: Pass) -> Bool {
  claim result
    == (@role == other.role
      and @line == other.line
      and any step: Line { @runs_past(step) and other.runs_past(step) })

  @role == other.role and @line == other.line and @low() <= other.high() and other.low() <= @high()
}

// Where this pass meets the other role's line of this number.
pub fn Pass.crossing(self, step: Int) -> Crossing {
  match @role {
    :warp => Crossing { warp: @line, weft: step }
    :weft => Crossing { warp: step, weft: @line }
  }
}

// The cells that a pass starts and ends in.
pub fn Grain.ends_of(self, pass: Pass) -> (Spot, Spot) {
  (@spot_of(pass.crossing(pass.from)), @spot_of(pass.crossing(pass.to)))
}

// Whether the middle of a cell is less than this many cells from a pass.
pub fn Grain.is_near(self, pass: Pass, spot: Spot, cells: Int) -> Bool {
  (warp, weft) = (spot.x * @down - spot.y * @right, spot.x * @right + spot.y * @down)
  (line, step) = if pass.role == :warp { (warp, weft) } else { (weft, warp) }
  beyond = max(max(pass.low() * parts - step, step - pass.high() * parts), 0)
  is_shorter(line - pass.line * parts, beyond, cells)
}

// Whether a distance of so many parts each way is less than this many cells.
fn is_shorter(across: Int, along: Int, cells: Int) -> Bool {
  claim if cells >= 1 and across.abs() <= 17 and along.abs() <= 17 { result }

  across * across + along * along < (cells * parts) * (cells * parts)
}

// On any grain, a pass's length is the true distance between its ends.
pub proof fn length_is_distance(grain: Grain, pass: Pass) {
  spec start = grain.place_of(pass.crossing(pass.from))
  spec end = grain.place_of(pass.crossing(pass.to))
  spec right = end.0 - start.0
  spec down = end.1 - start.1
  claim right * right + down * down == (pass.length() * parts) * (pass.length() * parts)
}

// On any grain, just one crossing lies over a cell. So no cell is too awkwardly placed to be
// mended, and none is mended from afar: half of a cell's diagonal is 17.7 parts.
pub proof fn one_crossing_is_over(grain: Grain, x: i32, y: i32, warp: i32, weft: i32) {
  spec spot = Spot { x, y }
  spec crossing = Crossing { warp, weft }
  claim grain.is_over(crossing, spot) == (crossing == grain.crossing_at(spot))
  claim if grain.is_over(crossing, spot) {
    (grain.place_of(crossing).0 - spot.x * parts).abs() <= 17
      and (grain.place_of(crossing).1 - spot.y * parts).abs() <= 17
  }
}

// On any grain, a pass is near each cell that it runs through. So a tear there cuts it, and a hole
// there is under it.
pub proof fn own_cells_are_near(grain: Grain, pass: Pass, step: Line) {
  require pass.runs_past(step)

  spec spot = grain.spot_of(pass.crossing(step))
  claim grain.is_near(pass, spot, 1) and grain.is_near(pass, spot, 3)
}

// A warp and a weft agree on where they meet, so each is anchored on the line that it covers.
pub proof fn passes_meet(warp: Pass, weft: Pass) {
  require warp.role == :warp and weft.role == :weft

  spec meeting = Crossing { warp: warp.line, weft: weft.line }
  claim warp.crossing(weft.line) == meeting and weft.crossing(warp.line) == meeting
}
