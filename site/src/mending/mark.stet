// A place that the viewer has chalked, and how they'd like it darned.
import shading { Vec2 }
import ../rules/basket { Dye }
import ../rules/cloth { Cloth, Spot }
import ../rules/grain { Grain, Role }
import ../rules/weave { Weave }
import ../stage
import ./survey

pub const fewest_cells = 16
pub const most_marks = 5

// Whatever is none is left to the mender.
pub data Choices {
  weave: Weave? = none,
  grain: Grain? = none,
  warp: Dye? = none,
  weft: Dye? = none,
}

pub fn Choices.wool_for(self, role: Role) -> Dye? {
  if role == :warp { @warp } else { @weft }
}

pub fn Choices.has_wool(self, dye: Dye) -> Bool { @warp == dye or @weft == dye }

// `outline` has the short strokes that go round the cells, in no order.
pub data Mark { cells: Set<Spot>, choices: Choices, outline: List<(Vec2, Vec2)> }

pub fn Mark.new(spots: [Spot], choices: Choices) -> Mark {
  cells = Set.of(spots)
  Mark { cells, choices, outline: spots.flat_map(spot => strokes_beside(spot, cells)) }
}

// From the middle of each of a cell's outer sides, a stroke goes clockwise to that of the next. It
// turns an inside corner, goes straight on, or turns an outside one.
fn strokes_beside(spot: Spot, cells: Set<Spot>) -> List<(Vec2, Vec2)> {
  var strokes = List<(Vec2, Vec2)>()
  for (right, down) in [(0, -1), (1, 0), (0, 1), (-1, 0)] {
    outside = Spot { x: spot.x + right, y: spot.y + down }
    if cells.has(outside) { continue }
    ahead = Spot { x: spot.x - down, y: spot.y + right }
    diagonal = Spot { x: ahead.x + right, y: ahead.y + down }
    end = if cells.has(diagonal) {
      between(diagonal, outside)
    } else if cells.has(ahead) {
      between(ahead, diagonal)
    } else {
      between(spot, ahead)
    }

    strokes.push((between(spot, outside), end))
  }

  strokes
}

fn between(a: Spot, b: Spot) -> Vec2 { stage.place_of(a).mix(stage.place_of(b), 0.5) }

// Why a loop made no mark.
pub type Refusal = too_small | too_many

pub fn Mark.is_within(self, reach: Int, spot: Spot) -> Bool {
  survey.disc(reach)
    .any(((right, down)) => @cells.has(Spot { x: spot.x + right, y: spot.y + down }))
}

pub spec fn Mark.is_darned_on(self, cloth: Cloth) -> Bool {
  every spot in @cells {
    if cloth.has(spot) { cloth.at(spot).is_darned and cloth.at(spot).strength == 1000 }
  }
}
