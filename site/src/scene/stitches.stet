// Turns a darn's threads into the strands that show them.
import shading { Rgb, Vec2, clamp, noise, srgb, vec2 }
import ../rules/basket { Dye }
import ../rules/darn { Darn, Lie, Thread }
import ../rules/grain { Crossing, Grain, Pass }
import ../stage
import ./strand { Strand, wool_radius }

// Longer stretches are split, so that they can bend with the cloth and wear through in places.
const longest_strand = 4

const dye_colors: List<Rgb> = Dye.all.map(dye => srgb(dye.color))

// `below` has the parts of threads that pass under others, and is drawn first.
pub data Stitches { below: List<Strand> = [], above: List<Strand> = [] }

// A pass that the needle is still on, and the step that it has reached.
pub data Unfinished { pass: Pass, step: F32 }

pub fn Stitches.of(darn: Darn, patch: Set<Crossing>, unfinished: Unfinished? = none) -> Stitches {
  var stitches = Stitches {}
  for thread in darn.threads {
    (low, high) = shown_part(thread.pass, unfinished)
    for stretch in stretches(darn, patch, thread.pass) {
      (from, to) = (clamp(stretch.from, low, high), clamp(stretch.to, low, high))
      if to - from < 0.05 { continue }
      piece = Stretch { ..stretch, from, to }.strand(darn.grain, thread)
      if stretch.lie == :under { stitches.below.push(piece) } else { stitches.above.push(piece) }
    }
  }

  stitches
}

fn shown_part(pass: Pass, unfinished: Unfinished?) -> (F32, F32) {
  (low, high) = (F32(pass.low()) - 0.4, F32(pass.high()) + 0.4)
  if unfinished is some(now) and now.pass == pass {
    return if pass.from < pass.to { (low, now.step) } else { (now.step, high) }
  }

  (low, high)
}

// Where a step of a pass is drawn. No thread that's laid by hand is quite straight.
pub fn place_along(on: Grain, pass: Pass, step: F32) -> Vec2 {
  waver = noise(vec2(F32(pass.line) * 0.45, step * 0.17)) - 0.5
  line = F32(pass.line) + waver * 0.3
  (warp, weft) = if pass.role == :warp { (line, step) } else { (step, line) }
  along = vec2(F32(on.right), F32(on.down)) / F32(grain.parts)
  place = along * weft + vec2(along.y, -along.x) * warp
  place + stage.sag(place)
}

// A thread in one piece, as it is when it's pulled out.
pub fn whole_thread(on: Grain, thread: Thread) -> Strand {
  ends = (F32(thread.pass.from), F32(thread.pass.to))
  Stretch { lie: :free, from: ends.0, to: ends.1, dives: vec2(0, 0) }.strand(on, thread)
}

// A part of a thread that all lies one way. Its ends are in steps.
data Stretch { lie: Lie, from: F32, to: F32, dives: Vec2 }

fn stretches(darn: Darn, patch: Set<Crossing>, pass: Pass) -> List<Stretch> {
  lies = visible_lies(darn, patch, pass)
  var found = List<Stretch>(), first = 0
  for last, seen in lies {
    goes_on = last + 1 < lies.size and lies[last + 1] == seen
    if goes_on and last - first + 1 < longest_strand { continue }
    if seen is some(lie) {
      dives = if lie == :under {
        vec2(0, 0)
      } else {
        vec2(dive(lies, first - 1), dive(lies, last + 1))
      }

      from = F32(pass.low() + first) - 0.5 - 0.14 * dives.x
      to = F32(pass.low() + last) + 0.5 + 0.14 * dives.y
      found.push(Stretch { lie, from, to, dives })
    }

    first = last + 1
  }

  found
}

// A long tail is sewn down with a running stitch, so it has none where it's behind the cloth.
fn visible_lies(darn: Darn, patch: Set<Crossing>, pass: Pass) -> List<Lie?> {
  var visible = List<Lie?>()
  for k, lie in darn.lies(pass) {
    is_behind = lie == :free
      and min(k, pass.length() - k) == 2
      and not patch.has(pass.crossing(pass.low() + k))
    visible.push(if is_behind { none } else { lie })
  }

  visible
}

// 1 if the thread is out of sight at this step, and 0 if it's on the surface.
fn dive(lies: [Lie?], k: Int) -> F32 {
  if 0 <= k < lies.size and lies[k] is some(:over | :free) { 0 } else { 1 }
}

// The lower strands cast wide shadows, which together raise a darn from whatever is beneath it.
fn Stretch.strand(self, on: Grain, thread: Thread) -> Strand {
  own = shading.random(thread.pass.line * 2 + Int(thread.pass.role))
  (shade, girth): (F32, F32) = match @lie {
    :over => (1, 1.08)
    :free => (1, 0.78)
    :under => (0.5, 0.8)
  }

  Strand {
    from: place_along(on, thread.pass, @from),
    to: place_along(on, thread.pass, @to),
    color: dye_colors[Int(thread.dye)] * shade * (0.9 + 0.2 * own),
    radius: wool_radius * girth,
    dives: @dives,
    twist: @from + own * 7,
    gloom: if @lie == :under { 0.85 } else { 0 },
  }
}
