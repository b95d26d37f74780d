// Planning a repair: which way the darn runs, what shape it has, and where each thread goes. A plan
// only proposes, and the bench decides whether each of its passes may be laid.
import random { Rng }
import ../rules/cloth { Cloth, Spot }
import ../rules/grain { Crossing, Grain, Pass, Role }
import ./survey { Damage, WeakPlaces }

// The weaving reaches this many threads past the damage.
const margin = 3

// `patch` is the crossings that the darn lies on, apart from any tails that run on into the cloth.
// `Plan.new` weaves all of it, and `Plan.over` keeps its outermost crossings for anchors. `rows`
// are its unbroken stretches, which `Plan.over` trims to one step past their weaving. `passes` has
// one for each row that has room for a thread, with the warps before the wefts.
pub data Plan { grain: Grain, patch: Set<Crossing>, rows: List<Pass> = [], passes: List<Pass> = [] }

pub fn Plan.new(cloth: Cloth, damage: Damage, last_grain: Grain, edit rng: Rng) -> Plan {
  chosen = choose_grain(damage.spots, last_grain, edit rng)
  var plan = Plan { grain: chosen, patch: Set() }
  for spot in damage.spots { plan.add_margin(cloth, chosen.crossing_at(spot)) }
  if rng.chance(0.8) { plan.square_off(cloth) }
  plan.reach_sound_cloth(cloth)

  // Long tails would only clutter a cloth that's mostly darns.
  tail = if rng.chance(0.7) and cloth.original_percent() > 50 { 4 } else { 1 }
  plan.rows = plan.rows_of(:warp) + plan.rows_of(:weft)
  plan.passes = plan.passes_along_rows(cloth, tail)
  plan
}

// A darn in the shape of these cells, which are inside the hem. Its patch is one crossing wider all
// round, and its threads end there, since longer tails would cross each other and blur the shape.
pub fn Plan.over(cloth: Cloth, cells: [Spot], on: Grain) -> Plan {
  claim result.grain == on

  var plan = Plan { grain: on, patch: Set() }
  woven = plan.spread_over(cloth, cells)
  plan.rows = (plan.rows_of(:warp) + plan.rows_of(:weft)).filter_map(row => {
    steps = List
      .filled_by(row.length() + 1, k => row.from + k)
      .filter(step => woven.has(row.crossing(step)))
    Pass { ..row, from: (try steps.first()) - 1, to: (try steps.last()) + 1 }
  })

  plan.passes = plan.passes_along_rows(cloth, 0)
  plan
}

// Returns the crossings that have to be woven, and adds them to the patch with their neighbors. A
// neighbor that's too weak to be an anchor is woven too, with the whole of its hole or thin place.
fn Plan.spread_over(edit self, cloth: Cloth, cells: [Spot]) -> Set<Crossing> {
  var woven = Set<Crossing>(), weak = WeakPlaces(cloth), spots: List<Spot> = cells
  for spot in cells { spots += weak.take_at(cloth, spot) }
  var waiting = spots.map(spot => @grain.crossing_at(spot))
  steps = survey.disc(1)
  while waiting.pop() is some(next) {
    if not woven.add(next) { continue }
    for (warps, wefts) in steps {
      near = Crossing { warp: next.warp + warps, weft: next.weft + wefts }
      if @patch.add(near) and not cloth.is_sound(@grain.spot_of(near)) {
        waiting.push(near)
        waiting += weak.take_at(cloth, @grain.spot_of(near)).map(spot => @grain.crossing_at(spot))
      }
    }
  }

  woven
}

// The smallest rectangle round some crossings.
data Bounds { first: Crossing, last: Crossing }

fn Bounds.of(crossings: [Crossing]) -> Bounds {
  var first = crossings[0], last = crossings[0]
  for at in crossings {
    first = Crossing { warp: min(first.warp, at.warp), weft: min(first.weft, at.weft) }
    last = Crossing { warp: max(last.warp, at.warp), weft: max(last.weft, at.weft) }
  }

  Bounds { first, last }
}

fn Bounds.warp_count(self) -> Int { @last.warp - @first.warp + 1 }
fn Bounds.weft_count(self) -> Int { @last.weft - @first.weft + 1 }

// The best grain needs the least wool, and has warps that bridge the damage the short way. Where
// that leaves little to choose, as with a round hole, the mender likes a straight darn and a
// change.
pub fn choose_grain(spots: [Spot], last_grain: Grain, edit rng: Rng) -> Grain {
  costs = Grain.all.map(tried => {
    bounds = Bounds.of(spots.map(spot => tried.crossing_at(spot)))
    (warps, wefts) = (bounds.warp_count() + 2 * margin, bounds.weft_count() + 2 * margin)
    var percent = 100 + rng.below(12)
    if not tried.is_straight() { percent += 9 }
    if tried == last_grain { percent += 8 }
    if 2 * wefts > 3 * warps { percent += 50 }
    (tried, warps * wefts * percent)
  })

  (costs.min_by(((_, cost)) => cost) else panic("there are grains")).0
}

// Threads keep off the cloth's outermost cells.
fn Plan.has_room_at(self, cloth: Cloth, crossing: Crossing) -> Bool {
  spot = @grain.spot_of(crossing)
  0 < spot.x < cloth.width - 1 and 0 < spot.y < cloth.height - 1
}

fn Plan.add(edit self, cloth: Cloth, crossing: Crossing) {
  if @has_room_at(cloth, crossing) { @patch.add(crossing) }
}

fn Plan.add_margin(edit self, cloth: Cloth, around: Crossing) {
  for (warps, wefts) in survey.disc(margin) {
    @add(cloth, Crossing { warp: around.warp + warps, weft: around.weft + wefts })
  }
}

// Makes the patch a rectangle, unless that would waste much wool, as it would on a winding tear.
fn Plan.square_off(edit self, cloth: Cloth) {
  bounds = Bounds.of(@patch.keys())
  if 5 * @patch.size < 3 * bounds.warp_count() * bounds.weft_count() { return }
  for warp in bounds.first.warp..=bounds.last.warp {
    for weft in bounds.first.weft..=bounds.last.weft { @add(cloth, Crossing { warp, weft }) }
  }
}

// The patch's edge may have run into other damage, so it grows until all of its edge is sound.
fn Plan.reach_sound_cloth(edit self, cloth: Cloth) {
  var checked = 0
  while checked < @patch.size {
    crossings = @patch.keys()
    for crossing in crossings[checked..] {
      if not cloth.is_sound(@grain.spot_of(crossing)) { @add_margin(cloth, crossing) }
    }

    checked = crossings.size
  }
}

// The passes go back and forth. Every other one runs on for `tail` cells into the cloth, so that
// their ends don't all pull on one of its threads.
fn Plan.passes_along_rows(self, cloth: Cloth, tail: Int) -> List<Pass> {
  @rows.filter_map(row => {
    is_outward = row.line % 2 == 0
    length = if is_outward { tail } else { min(tail, 1) }
    low = @run_on(cloth, row, row.from, -1, length)
    high = @run_on(cloth, row, row.to, 1, length)
    if low == high { return none }
    if is_outward {
      Pass { ..row, from: low, to: high }
    } else {
      Pass { ..row, from: high, to: low }
    }
  })
}

// Each unbroken stretch of the patch along the lines of one role.
fn Plan.rows_of(self, role: Role) -> List<Pass> {
  places =
    @patch.keys().map(at => if role == :warp { (at.warp, at.weft) } else { (at.weft, at.warp) })
  var found = List<Pass>()
  for (line, step) in places.sorted() {
    if found.last() is some(last) and last.line == line and last.to == step - 1 {
      found[found.size - 1].to = step
    } else {
      found.push(Pass { role, line, from: step, to: step })
    }
  }

  found
}

// How far a thread can run on from one end of a row, over sound cloth that's outside the patch.
// It takes no more than half of the gap before the next row, whose own thread may want the rest.
fn Plan.run_on(self, cloth: Cloth, row: Pass, end: Int, way: Int, most: Int) -> Int {
  for length in 1..=most {
    next = row.crossing(end + way * length)
    if @patch.has(row.crossing(end + way * (2 * length - 1)))
        or @patch.has(row.crossing(end + way * 2 * length))
        or not @has_room_at(cloth, next)
        or not cloth.is_sound(@grain.spot_of(next)) {
      return end + way * (length - 1)
    }
  }

  end + way * most
}
