// One repair: its threads, and how they pass over and under each other.
import ./basket { Dye }
import ./cloth { Cloth, Spot }
import ./grain { Crossing, Grain, Pass, Role }
import ./weave { Weave }

pub data Thread { pass: Pass, dye: Dye }

// The threads are in the order that they were laid.
pub data Darn { grain: Grain, weave: Weave, threads: List<Thread> = [] }

// How a thread lies at one of its steps. It's free where no other thread crosses it.
pub type Lie = over | under | free

pub fn Darn.wool(self) -> Int { @threads.sum(thread => thread.pass.length()) }

pub spec fn Darn.passes(self) -> [Pass] { @threads.map(thread => thread.pass) }

// Whether a pass would start and end in sound cloth.
pub fn is_anchored(cloth: Cloth, grain: Grain, pass: Pass) -> Bool {
  (start, end) = grain.ends_of(pass)
  cloth.is_sound(start) and cloth.is_sound(end)
}

fn has_end_in(grain: Grain, pass: Pass, spot: Spot) -> Bool {
  (start, end) = grain.ends_of(pass)
  spot == start or spot == end
}

// Whether any of these passes starts or ends in a cell.
pub fn is_under_end(grain: Grain, passes: [Pass], spot: Spot) -> Bool {
  passes.any(pass => has_end_in(grain, pass, spot))
}

// Whether this is a pass of that role and line, and reaches that step.
fn reaches(pass: Pass, role: Role, line: Int, step: Int) -> Bool {
  pass.role == role and pass.line == line and pass.low() <= step <= pass.high()
}

// Whether a darn of these passes would have both a warp and a weft over a cell.
pub fn is_woven(grain: Grain, passes: [Pass], spot: Spot) -> Bool {
  claim result == any warp in passes {
    any weft in passes {
      do_cross(warp, weft) and grain.is_over(Crossing { warp: warp.line, weft: weft.line }, spot)
    }
  }

  Crossing { warp, weft } = grain.crossing_at(spot)
  passes.any(pass => reaches(pass, :warp, warp, weft))
    and passes.any(pass => reaches(pass, :weft, weft, warp))
}

// Whether any of a cell would be under a tail of a darn of these passes. A tail is the part of a
// thread between the weaving and an anchor.
pub fn is_under_tail(grain: Grain, passes: [Pass], spot: Spot) -> Bool {
  not is_woven(grain, passes, spot)
    and passes.any(pass => grain.is_near(pass, spot, 1) and not has_end_in(grain, pass, spot))
}

spec fn do_cross(warp: Pass, weft: Pass) -> Bool {
  warp.role == :warp
    and weft.role == :weft
    and warp.runs_past(weft.line)
    and weft.runs_past(warp.line)
}

// Whether both a warp and a weft lie over a cell. It lists the passes each time, so code that asks
// about a whole cloth does that once and calls `is_woven`.
pub fn Darn.covers(self, spot: Spot) -> Bool {
  claim result == any warp in @threads {
    any weft in @threads {
      do_cross(warp.pass, weft.pass)
        and @grain.is_over(Crossing { warp: warp.pass.line, weft: weft.pass.line }, spot)
    }
  }

  is_woven(@grain, @threads.map(thread => thread.pass), spot)
}

spec fn Darn.lie_at(self, pass: Pass, step: Int, others: [Thread]) -> Lie {
  is_crossed = others.any(other => {
    other.pass.role != pass.role and other.pass.line == step and other.pass.runs_past(pass.line)
  })

  if not is_crossed { return :free }
  if @weave.top(pass.crossing(step)) == pass.role { :over } else { :under }
}

// How a pass lies at each step from its low end to its high one. The picture is made from this.
pub fn Darn.lies(self, pass: Pass) -> List<Lie> {
  claim result.size == pass.length() + 1
  claim every k in 0..result.size { result[k] == @lie_at(pass, pass.low() + k, @threads) }

  var lies = List.filled(pass.length() + 1, Lie.free)
  for other in @threads {
    step = other.pass.line
    if pass.low() <= step <= pass.high()
        and reaches(other.pass, pass.role.other(), step, pass.line) {
      is_on_top = @weave.top(pass.crossing(step)) == pass.role
      lies[step - pass.low()] = if is_on_top { :over } else { :under }
    }
  }

  lies
}

// Wherever a warp meets a weft, the one that the weave names is over, and the other is under.
pub proof fn crossings_follow_the_weave(darn: Darn, first: Size, second: Size) {
  require first < darn.threads.size and second < darn.threads.size

  spec warp = darn.threads[first].pass
  spec weft = darn.threads[second].pass

  require warp.role == :warp and warp.low() <= weft.line <= warp.high()
  require weft.role == :weft and weft.low() <= warp.line <= weft.high()

  spec top = darn.weave.top(Crossing { warp: warp.line, weft: weft.line })
  claim darn.lies(warp)[weft.line - warp.low()] == if top == :warp { Lie.over } else { Lie.under }
  claim darn.lies(weft)[warp.line - weft.low()] == if top == :warp { Lie.under } else { Lie.over }
}
