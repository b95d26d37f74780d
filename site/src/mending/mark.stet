// A place that the viewer has chalked, and how they'd like it darned.
import ../rules/basket { Dye }
import ../rules/cloth { Spot }
import ../rules/grain { Grain, Role }
import ../rules/weave { Weave }
import ./survey

pub const fewest_cells = 16
pub const most_marks = 5

// Whatever is none is left to the mender.
pub data Choices {
  weave: Weave? = none,
  grain: Grain? = none,
  warp: Dye? = none,
  weft: Dye? = none,
}

pub fn Choices.wool_for(self, role: Role) -> Dye? {
  if role == :warp { @warp } else { @weft }
}

pub fn Choices.has_wool(self, dye: Dye) -> Bool { @warp == dye or @weft == dye }

pub data Mark { cells: Set<Spot>, choices: Choices }

// Why a loop made no mark.
pub type Refusal = too_small | too_many

pub fn Mark.is_within(self, reach: Int, spot: Spot) -> Bool {
  survey.disc(reach)
    .any(((right, down)) => @cells.has(Spot { x: spot.x + right, y: spot.y + down }))
}
