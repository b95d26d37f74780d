// The darning needle, and the wool that trails from it to its ball.
import gpu
import graphics { RenderPass }
import math { pi, tau }
import shading {
  Quad, Rgba, Vec2, abs, clamp, direction, exp, mix, modulo, rgb, sin, smoothstep, vec2,
}
import ../mending/mender { Job, Stitching, turning_share }
import ../rules/grain { Grain, Pass }
import ./balls { Ball }
import ./stitches { place_along }
import ./strand { Strand }
import ./table { shadow_fall }

const length: F32 = 12

// `lift` is the height above the cloth. At 0 the needle is in the weave, and passes under warps.
pub data Pose { eye: Vec2, angle: F32, lift: F32 }

fn Pose.toward(self, goal: Pose, share: F32) -> Pose {
  // The bias has each half turn go the same way, when either would do.
  turn = modulo(goal.angle - @angle + pi - 0.4, tau) - pi + 0.4
  Pose {
    eye: @eye.mix(goal.eye, share),
    angle: @angle + turn * share,
    lift: mix(@lift, goal.lift, share),
  }
}

fn Pose.along(on: Grain, pass: Pass, step: F32) -> Pose {
  eye = place_along(on, pass, step)
  ahead = place_along(on, pass, step + (if pass.from < pass.to { length } else { -length })) - eye
  Pose { eye, angle: ahead.y.atan2(ahead.x), lift: 0 }
}

// `pass` is the one that it's on, which it came to from `turned_from`. The trailing wool bends
// toward `slack`, which lags behind the eye.
pub type Needle {
  pub readonly pose: Pose,
  rest: Pose,
  turned_from: Pose,
  pass: Pass? = none,
  slack: Vec2,
}

pub fn Needle.new(resting_place: Vec2) -> Needle {
  rest = Pose { eye: resting_place, angle: 2.5, lift: 0.3 }
  Needle { pose: rest, rest, turned_from: rest, slack: resting_place }
}

pub fn Needle.step(edit self, seconds: F32, work: Job?) {
  if work is some(job) and job.stitching is some(stitching) {
    @follow(job.plan.grain, stitching)
  } else if work is some(job) and job.plan.passes.first() is some(first) {
    poised = Pose { ..Pose.along(job.plan.grain, first, F32(first.from)), lift: 1.5 }
    @pose = @pose.toward(poised, 1 - exp(-5 * seconds))
  } else {
    @pose = @pose.toward(@rest, 1 - exp(-1.5 * seconds))
  }

  @slack = @slack.mix(@pose.eye, 1 - exp(-2.5 * seconds))
}

fn Needle.follow(edit self, on: Grain, stitching: Stitching) {
  if @pass != stitching.pass { (@pass, @turned_from) = (stitching.pass, @pose) }
  @pose = Pose.along(on, stitching.pass, stitching.step())
  if stitching.progress < turning_share {
    turned = smoothstep(0, turning_share, stitching.progress)
    @pose = @turned_from.toward(@pose, turned)
    @pose.lift += 0.1 + sin(turned * pi) * 1.2
  }
}

// The wool curves up from the ball, wavers, and comes down to the eye.
pub fn Needle.trailing_wool(self, ball: Ball) -> List<Strand> {
  span = @slack - ball.at
  aside = span.normalize_or_zero().perpendicular()
  path = List.filled_by(97, k => {
    t = F32(k) / 96
    sway = sin(t * pi)
      * (sin(t * 5 + 2) * span.length() * 0.09 + sin(t * span.length() * 0.2 - ball.turn) * 1.1)
    ball.at + span * t + (@pose.eye - @slack) * t.powi(5) + aside * sway
  })

  strand.along_path(path, ball.color, radius: 0.32, lift: 1.8)
}

pub fn Pose.quad(self) -> Quad {
  Quad.stroke(@eye, @eye + direction(@angle) * length, 2 + @lift)
}

// A place as measured from the eye, along the needle and across it.
fn Pose.local(self, at: Vec2) -> Vec2 { (at - @eye).rotate(direction(-@angle)) }

fn half_width(along: F32) -> F32 {
  0.06 + 0.26 * smoothstep(length + 0.5, length - 3.5, along) + 0.15 * smoothstep(3, 0.3, along)
}

// How far a place is outside the steel.
fn outside(at: Vec2) -> F32 {
  shaft = (at - vec2(clamp(at.x, -0.6, length), 0)).length() - half_width(at.x)
  max(shaft, 0.19 - (at - vec2(clamp(at.x, -0.5, 1), 0)).length())
}

// The color is premultiplied, and includes the needle's shadow.
pub fn Pose.color_at(self, at: Vec2, pixel: F32) -> Rgba {
  local = @local(at)
  across = local.y / half_width(local.x)
  glint = -direction(@angle).cross(shadow_fall) * 0.35
  shine = smoothstep(0.95, 0, abs(across - glint)).powi(2)
  steel = rgb(0.04, 0.05, 0.07).mix(rgb(0.85, 0.92, 1), shine)
  cover = smoothstep(pixel * 0.7, pixel * -0.7, outside(local))
  shadow = smoothstep(0.25 + @lift * 0.2, -0.2, outside(@local(at - shadow_fall * (0.3 + @lift))))
  (steel * cover).with_alpha(mix(shadow * 0.5, 1, cover))
}

pub fn draw(edit pass: RenderPass, pose: Pose, pixel_size: F32) {
  pass.draw_quads(
    gpu.Buffer.of([pose]),
    :premultiplied,
    held => held.quad(),
    (pixel, held) => held.color_at(pixel.position_2d(), pixel_size),
  )
}
