// The scraps, each wound into a ball that turns and shrinks as its wool is drawn.
import gpu
import graphics { RenderPass }
import math
import shading {
  Quad, Rgb, Rgba, Vec2, Vec3, abs, direction, exp, fract, mix, noise, smoothstep, sqrt, srgb, vec2,
}
import ../rules/basket { Scrap }
import ./table { shadow_fall }

const windings = 7

// `length` follows the scrap's own, a little behind. `raised` is 1 for a ball that's been picked.
pub data Ball { at: Vec2, color: Rgb, length: F32, turn: F32, raised: F32 = 0 }

pub fn Ball.new(scrap: Scrap, at: Vec2) -> Ball {
  Ball { at, color: srgb(scrap.dye.color), length: F32(scrap.length), turn: F32(scrap.length % 7) }
}

// The wool is wound on a small core.
pub fn Ball.radius(self) -> F32 { (1 + @length * 0.08).pow(1.0 / 3.0) }

pub fn Ball.step(edit self, seconds: F32, scrap: Scrap, home: Vec2, is_picked: Bool) {
  ease = 1 - exp(-5 * seconds)
  (unwound, rolled) = ((@length - F32(scrap.length)) * ease, (home - @at) * ease)
  @turn = shading.modulo(@turn + (unwound * 0.3 + rolled.length()) / @radius(), math.tau)
  @length -= unwound
  @at += rolled
  @raised = mix(@raised, if is_picked { 1 } else { 0 }, ease)
}

pub fn Ball.quad(self) -> Quad { Quad.square(@at, @radius() * 1.8 + 2) }

// The color is premultiplied, and includes the ball's shadow.
pub fn Ball.color_at(self, at: Vec2, pixel: F32) -> Rgba {
  radius = @radius() * (1 + 0.1 * @raised)
  flat = (at - @at) / radius
  normal = Vec3.of(flat, sqrt(max(1 - flat.length_squared(), 0)))
  wound = winding(Vec3.of(flat.rotate(direction(@turn)), normal.z), radius)
  light = 0.2 + 0.95 * max(normal.dot(Vec3.of(shadow_fall * -0.55, 0.85)), 0)
  cover = smoothstep(pixel, -pixel, (flat.length() - 1) * radius + 0.3 * (1 - wound))
  shadow = 0.7 * smoothstep(1.3, 0.7, (flat - shadow_fall * 0.35).length())
  ring = @raised * smoothstep(0.15 + pixel, 0.05, abs((flat.length() - 1) * radius - 0.9))
  (@color * (wound * light * cover) + ring * 0.8).with_alpha(mix(shadow, 1, max(cover, ring)))
}

// How light the wool is at a point of the unit sphere. It's wound in bands of parallel turns, each
// round an axis of its own, and each shading those beneath it.
fn winding(point: Vec3, radius: F32) -> F32 {
  var light: F32 = 0
  for k in 0..windings {
    band = F32(k)
    axis = Vec3.of(direction(band * 2.2), shading.sin(band * 4.1) * 0.55).normalize_or_zero()
    (height, half_width) = (point.dot(axis), if k == 0 { 2 } else { 0.52 - band * 0.04 })
    across = 2 * fract((height + half_width) * radius / 0.62) - 1
    along = point.cross(axis).z * radius
    ply = noise(vec2(along * 3.5 + across, height * radius * 1.6 + band * 9))
    light = if abs(height) < half_width {
      (1 - 0.55 * across * across) * (0.8 + 0.35 * ply)
    } else {
      light * mix(0.45, 1, smoothstep(0, 0.16, abs(height) - half_width))
    }
  }

  light
}

pub fn draw(edit pass: RenderPass, all: [Ball], pixel_size: F32) {
  pass.draw_quads(
    gpu.Buffer.of(all),
    :premultiplied,
    ball => ball.quad(),
    (pixel, ball) => ball.color_at(pixel.position_2d(), pixel_size),
  )
}
