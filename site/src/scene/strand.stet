// A straight piece of wool. Darns, loose yarn and lint are all drawn from these.
import shading { Quad, Rgb, Rgba, Vec2, abs, fract, mix, noise, smoothstep, sqrt, vec2 }
import ./table { shadow_fall }

pub const wool_radius: F32 = 0.45

// `dives` is 1 for each end that goes down out of sight, and 0 for one that joins another strand.
// `twist` is how far along its thread it begins, so that the plies of joined strands line up, and
// `lift` is its height above whatever its shadow falls on.
pub data Strand {
  from: Vec2,
  to: Vec2,
  color: Rgb,
  radius: F32 = wool_radius,
  dives: Vec2 = vec2(0, 0),
  twist: F32 = 0,
  lift: F32 = 0.2,
}

// There's room round the wool for its fuzz and its shadow.
pub fn Strand.quad(self) -> Quad { Quad.stroke(@from, @to, @radius * 1.7 + @lift) }

// A place as the strand sees it: how far along it is, how far from its core, and how far below the
// surface the strand has dived there, from 0 to 1.
data Nearest { along: F32, away: Vec2, depth: F32 }

fn Strand.nearest(self, at: Vec2) -> Nearest {
  (length, heading) = ((@to - @from).length(), (@to - @from).normalize_or_zero())
  along = (at - @from).dot(heading)
  inset = @dives * min(@radius * 0.7, length / 2)
  core = @from + heading * min(max(along, inset.x), length - inset.y)
  depth = max(@dives.x * smoothstep(0.7, 0, along), @dives.y * smoothstep(0.7, 0, length - along))
  Nearest { along, away: at - core, depth }
}

// The color is premultiplied, and includes the strand's shadow. `pixel` is a pixel's width.
pub fn Strand.color_at(self, at: Vec2, pixel: F32) -> Rgba {
  near = @nearest(at)
  across = near.away.cross((@to - @from).normalize_or_zero()) / @radius

  // Two plies wind round each other, and each is made of finer fibers.
  turn = (near.along + @twist) * 1.15 + across * 0.62
  ply = 1 - (2 * fract(turn) - 1).powi(2)
  fibers = mix(noise(vec2(turn * 9, across * 1.2 + @twist)), 0.5, smoothstep(0.05, 0.2, pixel))
  out = near.away.length() / (@radius * (0.9 + 0.13 * ply - 0.22 * near.depth))
  blur = pixel * 0.7 / @radius
  fuzz = smoothstep(1.5, 0.9, out) * fibers * fibers * 0.7
  cover = max(smoothstep(1 + blur, 1 - blur, out), fuzz)

  roundness = sqrt(max(1 - out * out * 0.8, 0)) - near.away.dot(shadow_fall) / @radius * 0.35
  light = (0.5 + 0.55 * roundness) * (0.66 + 0.24 * ply + 0.3 * fibers) * (1 - 0.35 * near.depth)
  wool = @color * (light * cover)
  wool.with_alpha(mix(@shadow_at(at), 1, cover))
}

// Where two strands join, each one's shadow stops short, so that it doesn't fall on the other.
fn Strand.shadow_at(self, at: Vec2) -> F32 {
  along = @nearest(at).along
  if (along < 0 and @dives.x == 0) or (along > (@to - @from).length() and @dives.y == 0) {
    return 0
  }

  distance = @nearest(at - shadow_fall * @lift).away.length()
  smoothstep(1.6, 0.5, distance / @radius) * 0.55 / (1 + abs(@lift) * 0.4)
}
