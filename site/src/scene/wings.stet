// How a moth looks.
import gpu
import graphics { RenderPass }
import shading {
  Quad, Rgb, Rgba, Vec2, abs, cos, direction, mix, noise, rgb, sin, smoothstep, transparent, vec2,
}
import ../moths { Moth }
import ./table { shadow_fall }

const dust: Rgb = rgb(0.62, 0.42, 0.2)
const umber: Rgb = rgb(0.045, 0.022, 0.01)

// `spread` is the angle from the tail to the front wings, and `flatness` is 1 when they're level.
pub data Wings { at: Vec2, heading: Vec2, height: F32, spread: F32, flatness: F32 }

pub fn Wings.of(moth: Moth) -> Wings {
  flying = smoothstep(0, 0.3, moth.height)
  Wings {
    at: moth.at,
    heading: moth.heading,
    height: moth.height,
    spread: mix(0.72 + 0.08 * sin(moth.age * 5), 1.5 + 0.25 * sin(moth.age * 43), flying),
    flatness: mix(1, 0.72 + 0.28 * cos(moth.age * 43), flying),
  }
}

pub fn Wings.quad(self) -> Quad { Quad.square(@at, 6 + @height * 7) }

// The color is premultiplied, and includes the moth's shadow.
pub fn Wings.color_at(self, at: Vec2, pixel: F32) -> Rgba {
  shadow = @paint(at - shadow_fall * (0.45 + @height * 5), 0.3 + @height * 0.4).a
  moth = @paint(at, pixel)
  moth.rgb().with_alpha(mix(shadow * (0.55 - 0.25 * @height), 1, moth.a))
}

fn Wings.paint(self, place: Vec2, blur: F32) -> Rgba {
  // The two sides are alike. x runs toward the tail, and y out from the body.
  away = (place - @at) / (1 + 0.3 * @height)
  at = vec2(-away.dot(@heading), abs(away.cross(@heading)))
  raised = vec2(at.x + 0.3, at.y / @flatness)
  hind = wing(raised.rotate(direction(-@spread * 0.5)) / 3.2, blur / 3.2)
  fore = wing(raised.rotate(direction(-@spread)) / 4.3, blur / 4.3)

  trunk = ((at - vec2(0.5, 0)) / vec2(1.75, 0.5)).length()
  fur = dust.mix(umber, 0.25 + 0.65 * trunk * trunk + 0.15 * sin(at.x * 9))
  off_feeler = abs((at - vec2(-0.8, 1.7)).length() - 1.6) - 0.03 * sin(at.y * 22)
  feeler = smoothstep(0.07 + blur, 0.02, off_feeler) * smoothstep(1.5, 1.3, at.y)
    * smoothstep(-0.9, -1, at.x)
  transparent
    .mix((hind.rgb() * 0.7).opaque(), hind.a)
    .mix(fore.rgb().opaque(), fore.a)
    .mix(umber.opaque(), feeler)
    .mix(fur.opaque(), smoothstep(1 + blur * 2, 1 - blur * 2, trunk))
}

// A wing that reaches from the origin to (1, 0), with dark bands, veins and an eyespot.
fn wing(at: Vec2, blur: F32) -> Rgba {
  edge = ((at - vec2(0.5, 0)) / vec2(0.5, 0.08 + 0.3 * shading.saturate(at.x))).length()
  bands = smoothstep(0.3, 0.9, sin(at.x * 17 + sin(at.y * 30) * 0.7)) * 0.65
  veins = sin(at.y / (abs(at.x) + 0.05) * 40) * 0.08
  spot = smoothstep(0.08, 0.05, (at - vec2(0.63, 0.03)).length())
  dark = bands + veins + spot + smoothstep(0.7, 1, edge) * 0.7 + noise(at * 30) * 0.2
  dust.mix(umber, shading.saturate(dark)).with_alpha(smoothstep(1 + blur * 3, 1 - blur * 3, edge))
}

pub fn draw(edit pass: RenderPass, all: [Wings], pixel_size: F32) {
  pass.draw_quads(
    gpu.Buffer.of(all),
    :premultiplied,
    moth => moth.quad(),
    (pixel, moth) => moth.color_at(pixel.position_2d(), pixel_size),
  )
}
