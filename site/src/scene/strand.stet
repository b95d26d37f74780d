// A straight piece of wool. Darns, loose yarn and lint are all drawn from these.
import gpu
import graphics { RenderPass }
import shading { Quad, Rgb, Rgba, Vec2, abs, fract, mix, noise, smoothstep, sqrt, vec2 }
import ./table { shadow_fall }

pub const wool_radius: F32 = 0.45

// `dives` is 1 for each end that goes down out of sight, and 0 for one that joins another strand.
// `twist` is how far along its thread it begins, so that the plies of joined strands line up, and
// `lift` is its height above whatever its shadow falls on. `gloom` spreads that shadow farther.
pub data Strand {
  from: Vec2,
  to: Vec2,
  color: Rgb,
  radius: F32 = wool_radius,
  dives: Vec2 = vec2(0, 0),
  twist: F32 = 0,
  lift: F32 = 0.2,
  gloom: F32 = 0,
}

// Loose wool through these places. It rises to `lift` in the middle.
pub fn along_path(
  path: [Vec2],
  color: Rgb,
  radius: F32 = wool_radius,
  lift: F32 = 0,
) -> List<Strand> {
  var strands = List<Strand>(), twist: F32 = 0
  for k in 1..path.size {
    (from, to, t) = (path[k - 1], path[k], F32(k) / F32(path.size))
    strands.push(Strand { from, to, color, radius, twist, lift: 0.2 + 4 * t * (1 - t) * lift })
    twist += (to - from).length()
  }

  strands
}

// There's room round the wool for its fuzz and its shadow.
pub fn Strand.quad(self) -> Quad { Quad.stroke(@from, @to, @radius * 1.7 + @lift + @gloom) }

// A place as the strand sees it: how far along it is, how far from its core, and how far below the
// surface the strand has dived there, from 0 to 1.
data Nearest { along: F32, away: Vec2, depth: F32 }

fn Strand.nearest(self, at: Vec2) -> Nearest {
  (length, heading) = ((@to - @from).length(), (@to - @from).normalize_or_zero())
  along = (at - @from).dot(heading)
  inset = @dives * min(@radius * 0.7, length / 2)
  core = @from + heading * min(max(along, inset.x), length - inset.y)
  depth = max(@dives.x * smoothstep(0.7, 0, along), @dives.y * smoothstep(0.7, 0, length - along))
  Nearest { along, away: at - core, depth }
}

// The color is premultiplied, and includes the strand's shadow. `pixel` is a pixel's width.
pub fn Strand.color_at(self, at: Vec2, pixel: F32) -> Rgba {
  near = @nearest(at)
  across = near.away.cross((@to - @from).normalize_or_zero()) / @radius
  is_on_neighbor = @is_past_a_join(near.along) and abs(across) < 1
  shadow = @shadow_at(at, is_on_neighbor)
  if near.away.length() > @radius * 1.7 + pixel { return shading.black.with_alpha(shadow) }

  // Two plies wind round each other, and each is made of finer fibers.
  turn = (near.along + @twist) * 1.15 + across * 0.62
  ply = 1 - (2 * fract(turn) - 1).powi(2)
  fibers = mix(noise(vec2(turn * 9, across * 1.2)), 0.5, smoothstep(0.05, 0.2, pixel))
  out = near.away.length() / (@radius * (0.9 + 0.13 * ply - 0.22 * near.depth))
  blur = pixel * 0.7 / @radius
  fuzz = smoothstep(1.5, 0.9, out) * fibers * fibers * 0.7
  cover = max(smoothstep(1 + blur, 1 - blur, out), fuzz)

  // An end that overlaps its neighbor is lit as a side is, so that the join doesn't show.
  bulge = if is_on_neighbor { abs(across) } else { out }
  glare = across * (@to - @from).normalize_or_zero().cross(shadow_fall)
  roundness = sqrt(max(1 - bulge * bulge * 0.8, 0)) + glare * 0.35
  light = (0.5 + 0.55 * roundness) * (0.58 + 0.3 * ply + 0.34 * fibers) * (1 - 0.4 * near.depth)
  (@color * (light * cover)).with_alpha(mix(shadow, 1, cover))
}

fn Strand.is_past_a_join(self, along: F32) -> Bool {
  (along < 0 and @dives.x == 0) or (along > (@to - @from).length() and @dives.y == 0)
}

// A shadow mustn't fall on the strand that this one joins, nor double that one's shadow.
fn Strand.shadow_at(self, at: Vec2, is_on_neighbor: Bool) -> F32 {
  caster = @nearest(at - shadow_fall * @lift)
  if is_on_neighbor or @is_past_a_join(caster.along) { return 0 }
  smoothstep(@radius * 1.6 + @gloom, @radius * 0.5, caster.away.length()) * 0.58 / (1 + @lift * 0.5)
}

pub fn draw(edit pass: RenderPass, strands: [Strand], pixel_size: F32) {
  pass.draw_quads(
    gpu.Buffer.of(strands),
    :premultiplied,
    piece => piece.quad(),
    (pixel, piece) => piece.color_at(pixel.position_2d(), pixel_size),
  )
}
