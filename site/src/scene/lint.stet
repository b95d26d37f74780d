// Loose fibers and ends of wool, which curl up and blow away.
import math { tau }
import random { Rng }
import shading { Rgb, Vec2, direction, exp, sin, smoothstep, vec2 }
import ./strand { Strand }

const most_fibers = 240
const draft = vec2(-3, -5)

// A wisp curls as it ages. `half` reaches from its middle to one end.
data Wisp { at: Vec2, half: Vec2, velocity: Vec2, color: Rgb, radius: F32, life: F32, age: F32 = 0 }

// Every length of `wool` is seen until it has blown away, however many `fibers` there are.
pub type Lint { wool: List<Wisp> = [], fibers: List<Wisp> = [], rng: Rng }

pub fn Lint.new(seed: Int) -> Lint { Lint { rng: random.new(seed) } }

// Sets a length of wool adrift.
pub fn Lint.add(edit self, loose: Strand) { @wool.push(Wisp(loose, edit @rng)) }

fn Wisp.new(loose: Strand, edit rng: Rng) -> Wisp {
  (angle, vigor) = rng.float32_pair()
  Wisp {
    at: loose.from.mix(loose.to, 0.5),
    half: (loose.to - loose.from) / 2,
    velocity: direction(angle * tau) * (4 + 14 * vigor),
    color: loose.color,
    radius: loose.radius,
    life: 1.2 + 1.3 * vigor,
  }
}

// Sets a fiber adrift from this place, with some probability. If the air is full, it takes the
// place of another.
pub fn Lint.shed(edit self, at: Vec2, color: Rgb, chance: F64) {
  if not @rng.chance(chance) { return }
  (angle, size) = @rng.float32_pair()
  half = direction(angle * tau) * (0.7 + size)
  fiber =
    Wisp(Strand { from: at - half, to: at + half, color, radius: 0.08 + 0.07 * size }, edit @rng)
  if @fibers.size >= most_fibers { _ = @fibers.swap_remove(@rng.below(most_fibers)) }
  @fibers.push(fiber)
}

pub fn Lint.step(edit self, seconds: F32) {
  drift(edit @wool, seconds)
  drift(edit @fibers, seconds)
}

fn drift(edit wisps: List<Wisp>, seconds: F32) {
  for edit wisp in wisps {
    wisp.velocity = draft.mix(wisp.velocity, exp(-2.5 * seconds))
    wisp.at += wisp.velocity * seconds
    wisp.age += seconds
  }

  wisps.retain(wisp => wisp.age < wisp.life)
}

pub fn Lint.strands(self) -> List<Strand> { (@wool + @fibers).flat_map(wisp => wisp.strands()) }

fn Wisp.strands(self) -> List<Strand> {
  (curl, left) = (1 - 0.6 * exp(-3 * @age), smoothstep(@life + 0.1, @life * 0.55, @age))
  aside = @half.normalize_or_zero().perpendicular() * min(@half.length() * 0.35, 1.2) * curl
  count = (@half.length() * 2).to_int_clamped(6, 24)
  path = List.filled_by(count + 1, k => {
    t = 2 * F32(k) / F32(count) - 1
    wave = sin(t * F32(count) * 0.4 + @life * 40 + @age * 2)
    @at + (@half * t * (1 - 0.3 * curl) + aside * wave) * left
  })

  strand.along_path(path, @color, radius: @radius * left.sqrt(), lift: 0.5 * curl)
}
