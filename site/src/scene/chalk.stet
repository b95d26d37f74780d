// The dashes of tailor's chalk that mark out a repair before the needle starts on it.
import gpu
import graphics { RenderPass }
import math { tau }
import shading { Quad, Rgba, Vec2, noise, rgb, smoothstep }
import ../mending/mender { Job, chalking_seconds }
import ./stitches { place_along }

// `half` reaches from a dash's middle to one end.
pub data Dash { at: Vec2, half: Vec2 }

// There's a dash across each end of every other row, and they're drawn in turn round the patch.
pub fn dashes(job: Job) -> List<Dash> {
  var all = List<Dash>(), sum = Vec2.zero()
  for row in job.plan.rows.filter(row => row.line % 2 == 0) {
    for step in [F32(row.from) - 0.5, F32(row.to) + 0.5] {
      at = place_along(job.plan.grain, row, step)
      ahead = place_along(job.plan.grain, row, step + 0.65) - at
      all.push(Dash { at, half: ahead.perpendicular() })
      sum += at
    }
  }

  all.filter(dash => {
    outward = dash.at - sum / F32(all.size)
    outward.y.atan2(outward.x) / tau + 0.5 < job.age / chalking_seconds * 1.3
  })
}

pub fn Dash.quad(self) -> Quad {
  Quad { center: @at, across: @half, down: @half.perpendicular() * 0.5 }
}

pub fn color_at(at: Vec2, uv: Vec2) -> Rgba {
  from_middle = (uv - 0.5).abs()
  stroke = smoothstep(0.5, 0.35, from_middle.x) * smoothstep(0.5, 0.15, from_middle.y)
  rgb(0.03, 0.25, 0.9).with_alpha(stroke * (0.7 + 0.3 * noise(at * 6)))
}

pub fn draw(edit pass: RenderPass, dashes: [Dash]) {
  pass.draw_quads(
    gpu.Buffer.of(dashes),
    :alpha,
    dash => dash.quad(),
    (pixel, _) => color_at(pixel.position_2d(), pixel.uv),
  )
}
