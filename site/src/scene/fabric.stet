// The old cloth, which is drawn thread by thread so that it can fray.
import graphics { Sampler, Texture }
import math { pi }
import shading { Rgb, Rgba, Vec2, abs, cos, floor, fract, mix, noise, rgb, smoothstep, step, vec2 }
import ../rules/cloth { Cloth, full_strength }
import ../stage
import ./pattern { Pattern }
import ./table { shadow_fall }

const threads_per_cell = 2

// A pixel for each cell, whose red is how much of the old fabric is left there.
pub fn wear_map(cloth: Cloth) -> Texture {
  pixels = cloth.spots().map(spot => u32(cloth.at(spot).original * 255 / full_strength))
  graphics.create_texture(pixels, cloth.width, Sampler {
    repeats: false,
    srgb: false,
    mipmaps: false,
  })
}

// `pixel` is the width of one pixel, in cells.
pub data Fabric { pattern: Pattern, size: Vec2, pixel: F32 }

// The cloth, on the table.
pub fn Fabric.color_at(self, wear: Texture, place: Vec2) -> Rgb {
  at = place - stage.sag(place) + 0.5
  beyond = @past_edge(at)
  beneath = table.wood(place) * (1 - 0.7 * @shadow(wear, at))
  if max(beyond.x, beyond.y) > 3 { return beneath }

  // Each thread breaks at a place of its own, and the weft gives way before the warp.
  grid = @thread_grid(wear, at)
  lane = grid.map(floor)
  reach = (vec2(noise(vec2(lane.y * 7, 3)), noise(vec2(lane.x * 7, 5))) - 0.5) * 3
  warp_left = wear.sample((at + vec2(0, reach.y)) / @size).r * fringe(beyond.y, beyond.x)
  weft_left = wear.sample((at + vec2(reach.x, 0)) / @size).r.powi(2) * fringe(beyond.x, beyond.y)

  offset = (lane + 0.5) / threads_per_cell - @size / 2
  weft_dye = @pattern.ground.mix(@pattern.dye(offset.y), @pattern.checks)
  warp_rise = cos((grid.y - 0.5 + lane.x) * pi)
  weft_rise = -cos((grid.x - 0.5 + lane.y) * pi)
  warp = thread(grid, warp_rise, warp_left, @pattern.dye(offset.x), @pixel)
  weft = thread(vec2(grid.y + 400, grid.x), weft_rise, weft_left, weft_dye, @pixel)
  (low, high) = if warp_rise > weft_rise { (weft, warp) } else { (warp, weft) }

  // In sound cloth, fluff fills the gaps between the threads.
  light = creases(at, @size) * hem(at, beyond)
  fluff = smoothstep(0.45, 0.95, min(warp_left, weft_left))
  beneath
    .mix(weft_dye * light * 0.5, fluff)
    .mix(low.rgb() * light, low.a)
    .mix(high.rgb() * light, high.a)
}

// How far a place is beyond the cloth's edge, each way. It's negative on the cloth.
fn Fabric.past_edge(self, at: Vec2) -> Vec2 { (at - @size / 2).abs() - @size / 2 }

// A place as counted in threads, which drift together where the cloth is slack.
fn Fabric.thread_grid(self, wear: Texture, at: Vec2) -> Vec2 {
  beyond = @past_edge(at)
  slack =
    smoothstep(0.8, 0.1, wear.sample(at / @size).r) + smoothstep(0, 3, max(beyond.x, beyond.y))
  drift = vec2(noise(at * vec2(0.9, 0.3)), noise(at * vec2(0.3, 0.9) + 9)) - 0.5
  at * threads_per_cell + drift * (0.3 + 1.3 * slack)
}

// Past the cloth's edge a thread goes on a little way as a fringe, and there are none alongside.
fn fringe(past_end: F32, past_side: F32) -> F32 {
  mix(1, 0.3 * smoothstep(3, 0, past_end), smoothstep(-0.3, 0.3, past_end)) * step(past_side, 0)
}

// One thread of the cloth. `grid.x` counts threads across it, and `grid.y` runs along it. It's at
// the top of the weave where `rise` is 1, and `left` is how much of its strength remains.
fn thread(grid: Vec2, rise: F32, left: F32, dye: Rgb, pixel: F32) -> Rgba {
  seed = floor(grid.x) * 13
  slub = noise(vec2(seed, grid.y * 0.09))
  toughness = noise(vec2(seed + 5, grid.y * 0.03))
  health = smoothstep(0, 0.9, left)
  radius = mix(0.17, 0.38 + 0.12 * slub, health)
  across = fract(grid.x) - 0.5 + (noise(vec2(seed, grid.y * 0.35)) - 0.5) * 0.5 * (1 - health)
  blur = pixel * threads_per_cell * 0.6
  is_there = smoothstep(0, 0.02, left - 0.3 * toughness * toughness)
  shade = (0.84 + 0.14 * rise * health) * (1 - 0.22 * min((across / radius).powi(2), 1))
    * (0.9 + 0.26 * slub)
  faded = dye.mix(rgb(0.8, 0.75, 0.65), 0.55 * (1 - health))
  fibers =
    (noise(vec2(grid.x * 7 + grid.y * 2, grid.y * 1.3)) - 0.5) * smoothstep(0.08, 0.03, pixel)
  (faded * (shade + 0.25 * fibers)).with_alpha(
    smoothstep(blur, -blur, abs(across) - radius) * is_there
  )
}

// The folds from the drawer, soft rumples, and the stains of age.
fn creases(at: Vec2, size: Vec2) -> Rgb {
  from_fold = at - size * vec2(0.52, 0.47) + (noise(at * 0.08) - 0.5) * 1.5
  folds = from_fold.map(away => away / (0.5 + away * away))
  slant = vec2(at.x + at.y * 0.6, at.y * 0.5 - at.x * 0.2) * 0.09
  rumples = noise(slant + 0.25) - noise(slant)
  stain = smoothstep(0.5, 1, noise(at * 0.07 + 40) * 0.8 + noise(at * 0.4) * 0.2)
  rgb(1, 1, 1).mix(rgb(0.92, 0.84, 0.7), stain) * (1 + (folds.x + folds.y) * 0.1 + rumples * 0.36)
}

// The hem is turned under, and held by a line of small stitches.
fn hem(at: Vec2, beyond: Vec2) -> F32 {
  from_seam = max(beyond.x, beyond.y) + 2.5
  along = if beyond.x > beyond.y { at.y } else { at.x }
  stitch =
    smoothstep(0.2, 0.08, abs(from_seam)) * smoothstep(0.38, 0.28, abs(fract(along * 0.7) - 0.5))
  (1 - 0.2 * smoothstep(0.7, 0, abs(from_seam)) + 0.08 * smoothstep(0, 1, from_seam))
    * (1 - 0.5 * stitch)
}

fn Fabric.shadow(self, wear: Texture, at: Vec2) -> F32 {
  caster = at - shadow_fall * 0.9
  beyond = @past_edge(caster)
  smoothstep(0.05, 0.6, wear.sample(caster / @size).r)
    * smoothstep(1.6, -0.4, max(beyond.x, beyond.y))
}
