// The viewer's hand, which rubs the cloth, tears it or chalks on it.
import shading { Vec2, noise, vec2 }
import ./abrasion { scuffs_around }
import ./rules/bench { Scuff }
import ./rules/cloth { Cloth, Spot }
import ./stage

pub type Tool = rub | tear | chalk

// A hand that has just lifted may come down again, so the mender waits this long for it.
const lingering_seconds: F32 = 0.8

// A press of the chalk that never strays over this many cells is a tap.
const tap_reach: F32 = 2

// `cuts` are the cells that a tear has pressed on, whether or not they have any cloth left.
pub data Harm { scuffs: List<Scuff> = [], cuts: List<Spot> = [] }

// Whether the hand has been at the cloth. The bare table counts only where that wears the cloth
// too.
pub fn Harm.reaches(self, cloth: Cloth) -> Bool {
  @scuffs.any(scuff => cloth.can_wear(scuff.spot)) or @cuts.any(spot => cloth.has(spot))
}

// `at` is where it last rubbed or tore, `over` is where it is now, and `harm` is what it has done
// since the last step. `line` is what it has drawn, if it's holding the chalk down.
pub type Hand {
  pub readonly at: Vec2,
  pub readonly over: Vec2? = none,
  pub readonly line: List<Vec2> = [],
  held: Tool? = none,
  lingering: F32 = 0,
  harm: Harm = Harm {},
}

pub fn Hand.new(at: Vec2) -> Hand { Hand { at } }

pub fn Hand.is_busy(self) -> Bool { @lingering > 0 }

pub fn Hand.is_tapping(self) -> Bool {
  @line.all(place => (place - @line[0]).length() <= tap_reach)
}

pub fn Hand.press(edit self, at: Vec2, tool: Tool) {
  (@over, @held) = (at, tool)
  if tool == :chalk {
    @line = [at]
    return
  }

  (@at, @lingering) = (at, lingering_seconds)
  @harm.dab(tool, at, 3)
}

pub fn Hand.drag(edit self, to: Vec2) {
  @over = to
  tool = @held else return
  if tool == :chalk { return @line.push(to) }
  distance = (to - @at).length()
  dabs = distance.ceil().to_int_clamped(0, 1000)
  for k in 1..=dabs {
    @harm.dab(tool, @at.mix(to, F32(k) / F32(dabs)), distance / F32(dabs))
  }

  @at = to
}

// The hand forgets its tool and its line of chalk. Whether that line counts is up to the world.
pub fn Hand.let_go(edit self) { (@held, @over, @line) = (none, none, []) }

// Returns the harm that's been done. A thumb that's held still works its way through as well, and a
// tear that's held still cuts whatever is laid under it.
pub fn Hand.step(edit self, seconds: F32) -> Harm {
  match @held {
    none | some(:chalk) => @lingering -= seconds
    some(:rub) => @harm.dab(:rub, @at, seconds * 11)
    some(:tear) => @harm.dab(:tear, @at, 0)
  }

  replace(edit @harm, Harm {})
}

// Adds the harm of moving this many cells at one place. A tear wanders a little from the hand's
// path in the cloth, but not in the wool that it cuts.
fn Harm.dab(edit self, tool: Tool, at: Vec2, distance: F32) {
  match tool {
    :rub => @scuffs += scuffs_around(at, 6, 70 * distance)
    :tear => {
      wander = vec2(noise(at * 0.4), noise(at * 0.4 + 17)) - 0.5
      @scuffs += scuffs_around(at + wander * 1.6, 2.8, 1100 * distance)
      @cuts.push(stage.spot_at(at))
    }
    :chalk => {}
  }
}
