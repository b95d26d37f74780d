// Tailor's chalk: the dashes that mark out a repair before the needle starts on it, and the
// viewer's own lines.
import gpu
import graphics { RenderPass }
import math { tau }
import shading { Quad, Rgb, Rgba, Vec2, noise, rgb, saturate, smoothstep }
import ../mending/mark { Mark }
import ../mending/mender { Job, chalking_seconds }
import ../stage
import ./stitches { place_along }

const blue = rgb(0.03, 0.25, 0.9)

// `half` reaches from a dash's middle to one end.
pub data Dash { at: Vec2, half: Vec2 }

// There's a dash across each end of every other row, and they're drawn in turn round the patch.
pub fn dashes(job: Job) -> List<Dash> {
  var all = List<Dash>(), sum = Vec2.zero()
  for row in job.plan.rows.filter(row => row.line % 2 == 0) {
    for step in [F32(row.from) - 0.5, F32(row.to) + 0.5] {
      at = place_along(job.plan.grain, row, step)
      ahead = place_along(job.plan.grain, row, step + 0.65) - at
      all.push(Dash { at, half: ahead.perpendicular() })
      sum += at
    }
  }

  all.filter(dash => {
    outward = dash.at - sum / F32(all.size)
    outward.y.atan2(outward.x) / tau + 0.5 < job.age / chalking_seconds * 1.3
  })
}

pub fn Dash.quad(self) -> Quad {
  Quad { center: @at, across: @half, down: @half.perpendicular() * 0.5 }
}

pub fn color_at(at: Vec2, uv: Vec2) -> Rgba {
  from_middle = (uv - 0.5).abs()
  stroke = smoothstep(0.5, 0.35, from_middle.x) * smoothstep(0.5, 0.15, from_middle.y)
  blue.with_alpha(stroke * (0.7 + 0.3 * noise(at * 6)))
}

pub fn draw(edit pass: RenderPass, dashes: [Dash]) {
  pass.draw_quads(
    gpu.Buffer.of(dashes),
    :alpha,
    dash => dash.quad(),
    (pixel, _) => color_at(pixel.position_2d(), pixel.uv),
  )
}

// A straight piece of one of the viewer's lines.
data Stroke { from: Vec2, to: Vec2, radius: F32, color: Rgb }

fn Stroke.color_at(self, at: Vec2) -> Rgba {
  span = @to - @from
  along = saturate((at - @from).dot(span) / max(span.length_squared(), 0.0001))
  away = (@from + span * along - at).length() / @radius
  @color.with_alpha(smoothstep(1, 0.6, away + 0.3 * noise(at * 4)))
}

// A line is white with blue edges, so that it shows on any cloth, on any wool and over a hole.
fn draw_strokes(edit pass: RenderPass, ends: [(Vec2, Vec2)]) {
  edges = ends.map(((from, to)) => Stroke { from, to, radius: 0.6, color: blue })
  middles = edges.map(edge => Stroke { ..edge, radius: 0.26, color: rgb(0.9, 0.95, 1) })
  pass.draw_quads(
    gpu.Buffer.of(edges + middles),
    :alpha,
    stroke => Quad.stroke(stroke.from, stroke.to, stroke.radius),
    (pixel, stroke) => stroke.color_at(pixel.position_2d()),
  )
}

pub fn draw_marks(edit pass: RenderPass, marks: [Mark]) {
  for mark in marks {
    draw_strokes(
      edit pass,
      mark.outline.map(((from, to)) => (from + stage.sag(from), to + stage.sag(to))),
    )
  }
}

pub fn draw_line(edit pass: RenderPass, line: [Vec2]) {
  if line.size < 2 { return }
  draw_strokes(edit pass, List.filled_by(line.size - 1, k => (line[k], line[k + 1])))
}
