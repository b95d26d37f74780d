import ../helpers { block, darn_of, wear_block }
import ../rules/darn { is_anchored }

fn plan_first_repair(cloth: Cloth, seed: Int) -> Plan {
  var rng = random.new(seed)
  Plan(cloth, survey.find_damage(cloth)[0], :upright, edit rng)
}

test "the warps bridge a slit the short way" {
  seed = each(0..10)
  var level = Cloth(50, 50), tall = Cloth(50, 50), slanted = Cloth(50, 50)
  wear_block(edit level, 10, 20, 30, 2)
  wear_block(edit tall, 20, 10, 2, 30)
  for k in 0..32 { wear_block(edit slanted, 8 + k, 8 + k * 3 / 4, 1, 2) }
  expect plan_first_repair(level, seed).grain == :upright
  expect plan_first_repair(tall, seed).grain == :across
  expect plan_first_repair(slanted, seed).grain == :rising_53
}

test "a darn follows a tear round a corner, and spares the cloth inside it" {
  var cloth = Cloth(50, 50)
  wear_block(edit cloth, 10, 10, 30, 2)
  wear_block(edit cloth, 10, 10, 2, 30)
  plan = plan_first_repair(cloth, each(0..5))
  expect not plan.patch.has(plan.grain.crossing_at(Spot { x: 20, y: 20 }))
}

// A good plan covers its damage with anchored threads, warps first. Each has some length, and no
// two of them share a step of a line.
fn expect_good_plan(cloth: Cloth, damage: Damage, plan: Plan) {
  woven = darn_of(plan)
  expect plan.passes.all(pass => is_anchored(cloth, plan.grain, pass))
  expect damage.spots.all(spot => woven.covers(spot))
  expect plan.passes == plan.passes.sorted_by(pass => pass.role == :weft)

  var taken = Set<(Role, Int, Int)>()
  for pass in plan.passes {
    expect pass.from != pass.to
    for step in pass.low()..=pass.high() {
      expect not taken.has((pass.role, pass.line, step))
      taken.add((pass.role, pass.line, step))
    }
  }
}

type Place = Int where 0 <= it < 30
type Extent = Int where 1 <= it <= 30
data Block { x: Place, y: Place, width: Extent, height: Extent, is_hole: Bool }

test "a plan covers its damage with anchored threads, warps first" (blocks: [Block; 4], seed: u8) {
  var cloth = Cloth(30, 24), rng = random.new(seed)
  for worn in blocks {
    amount = if worn.is_hole { 1000 } else { 400 }
    wear_block(edit cloth, worn.x, worn.y, worn.width, worn.height, amount)
  }

  for damage in survey.find_damage(cloth) {
    expect_good_plan(cloth, damage, Plan(cloth, damage, :upright, edit rng))
  }
}

test "two tails that run into the same gap stop short of each other" {
  var cloth = Cloth(30, 24)
  wear_block(edit cloth, 11, 16, 7, 6)
  wear_block(edit cloth, 10, 7, 4, 4)
  plan = plan_first_repair(cloth, 3)
  expect Set.of(plan.rows.map(row => (row.role, row.line))).size < plan.rows.size
  expect_good_plan(cloth, survey.find_damage(cloth)[0], plan)
}

test "a row of one crossing, with no room for a tail, gets no thread" {
  var cloth = Cloth(30, 24)
  wear_block(edit cloth, 21, 3, 7, 1)
  wear_block(edit cloth, 16, 7, 3, 9)
  plan = plan_first_repair(cloth, 0)
  expect_good_plan(cloth, survey.find_damage(cloth)[0], plan)
  expect plan.passes.size == plan.rows.size - 1
}

fn woven_cells(cloth: Cloth, plan: Plan) -> List<Spot> {
  woven = darn_of(plan)
  cloth.spots().filter(spot => woven.covers(spot))
}

fn is_within_two(spot: Spot, others: [Spot]) -> Bool {
  others.any(other => other.distance_squared(spot) <= 4)
}

test "on sound cloth, a straight darn has its mark's shape, but for two ends that meet in a corner" {
  cloth = Cloth(30, 24)
  cells = block(5, 5, 20, 4) + block(5, 9, 6, 10)
  woven = woven_cells(cloth, Plan.over(cloth, cells, each(Grain.upright, :across)))
  expect woven == block(5, 5, 20, 4) + block(5, 9, 7, 1) + block(5, 10, 6, 9)
}

test "a hole that's inside a mark doesn't widen its darn, however near the edge" {
  var cloth = Cloth(30, 24)
  cells = block(6, 6, 16, 12)
  wear_block(edit cloth, 6, 6, 16, 12, each(400, 1000))
  plan = Plan.over(cloth, cells, :upright)
  expect woven_cells(cloth, plan) == cells
}

test "a darn grows over all of a ragged hole at its mark's edge, and not to the next one" {
  var cloth = Cloth(40, 30)
  hole = block(8, 12, 6, 4) + block(7, 11, 1, 1) + block(5, 11, 1, 1)
  for spot in hole + block(5, 19, 2, 2) { cloth.wear(spot, 1000) }
  cells = block(12, 6, 18, 18)
  woven = woven_cells(cloth, Plan.over(cloth, cells, each(Grain.all)))
  expect hole.all(spot => woven.has(spot))
  expect woven.all(spot => is_within_two(spot, cells + hole))
}

type Little = Int where 1 <= it <= 9
data Blot { x: Place, y: Place, width: Little, height: Little }

fn Blot.cells(self, cloth: Cloth) -> List<Spot> {
  block(@x, @y, @width, @height).filter(spot => cloth.can_wear(spot))
}

// The weak cells that chain to a mark, in steps that a thread's end can't be sure to fit between.
fn damage_met(cloth: Cloth, cells: [Spot]) -> List<Spot> {
  var met = List<Spot>()
  weak = cloth.spots().filter(spot => cloth.at(spot).strength < 700)
  loop {
    so_far = met + cells
    more = weak.filter(spot => so_far.any(other => other.distance_squared(spot) <= 8))
    if more.size == met.size { return met }
    met = more
  }
}

test "a darn covers any mark, and goes over two cells past it only to get beyond damage" (
  marked: [Blot; 4],
  worn: [(Blot, Bool); 4],
  wear_count: u8,
) {
  set_time_limit(120s)
  var cloth = Cloth(36, 34)
  for (blot, is_hole) in worn[..wear_count % 5] {
    for spot in blot.cells(cloth) {
      cloth.wear(spot, if is_hole { 1000 } else { 400 })
    }
  }

  cells = marked.flat_map(blot => blot.cells(cloth))
  allowed = cells + damage_met(cloth, cells)
  for on in Grain.all {
    plan = Plan.over(cloth, cells, on)
    expect_good_plan(cloth, Damage { spots: cells, hole_count: 0 }, plan)
    woven = Set.of(woven_cells(cloth, plan))
    expect woven.all(spot => is_within_two(spot, allowed))

    // No thread is left lying over a hole.
    for pass in plan.passes {
      for step in pass.low()..=pass.high() {
        spot = on.spot_of(pass.crossing(step))
        expect cloth.is_sound(spot) or woven.has(spot)
      }
    }
  }
}
