import ../helpers { wear_block }
import ../rules/cloth { Spot }
import ../rules/darn { Darn, Thread, is_anchored }

fn plan_first_repair(cloth: Cloth, seed: Int) -> Plan {
  var rng = random.new(seed)
  Plan(cloth, survey.find_damage(cloth)[0], :upright, edit rng)
}

test "the warps bridge a slit the short way" {
  seed = each(0..10)
  var level = Cloth(50, 50), tall = Cloth(50, 50), slanted = Cloth(50, 50)
  wear_block(edit level, 10, 20, 30, 2)
  wear_block(edit tall, 20, 10, 2, 30)
  for k in 0..32 { wear_block(edit slanted, 8 + k, 8 + k * 3 / 4, 1, 2) }
  expect plan_first_repair(level, seed).grain == :upright
  expect plan_first_repair(tall, seed).grain == :across
  expect plan_first_repair(slanted, seed).grain == :rising_53
}

test "a darn follows a tear round a corner, and spares the cloth inside it" {
  var cloth = Cloth(50, 50)
  wear_block(edit cloth, 10, 10, 30, 2)
  wear_block(edit cloth, 10, 10, 2, 30)
  plan = plan_first_repair(cloth, each(0..5))
  expect not plan.patch.has(plan.grain.crossing_at(Spot { x: 20, y: 20 }))
}

// A good plan covers its damage with anchored threads, warps first. Each has some length, and no
// two of them share a step of a line.
fn expect_good_plan(cloth: Cloth, damage: Damage, plan: Plan) {
  threads = plan.passes.map(pass => Thread { pass, dye: :sky })
  woven = Darn { grain: plan.grain, weave: :plain, threads }
  expect plan.passes.all(pass => is_anchored(cloth, plan.grain, pass))
  expect damage.spots.all(spot => woven.covers(spot))
  expect plan.passes == plan.passes.sorted_by(pass => pass.role == :weft)

  var taken = Set<(Role, Int, Int)>()
  for pass in plan.passes {
    expect pass.from != pass.to
    for step in pass.low()..=pass.high() {
      expect not taken.has((pass.role, pass.line, step))
      taken.add((pass.role, pass.line, step))
    }
  }
}

type Place = Int where 0 <= it < 30
type Extent = Int where 1 <= it <= 30
data Block { x: Place, y: Place, width: Extent, height: Extent, is_hole: Bool }

test "a plan covers its damage with anchored threads, warps first" (blocks: [Block; 4], seed: u8) {
  var cloth = Cloth(30, 24), rng = random.new(seed)
  for block in blocks {
    amount = if block.is_hole { 1000 } else { 400 }
    wear_block(edit cloth, block.x, block.y, block.width, block.height, amount)
  }

  for damage in survey.find_damage(cloth) {
    expect_good_plan(cloth, damage, Plan(cloth, damage, :upright, edit rng))
  }
}

test "two tails that run into the same gap stop short of each other" {
  var cloth = Cloth(30, 24)
  wear_block(edit cloth, 11, 16, 7, 6)
  wear_block(edit cloth, 10, 7, 4, 4)
  plan = plan_first_repair(cloth, 3)
  expect Set.of(plan.rows.map(row => (row.role, row.line))).size < plan.rows.size
  expect_good_plan(cloth, survey.find_damage(cloth)[0], plan)
}

test "a row of one crossing, with no room for a tail, gets no thread" {
  var cloth = Cloth(30, 24)
  wear_block(edit cloth, 21, 3, 7, 1)
  wear_block(edit cloth, 16, 7, 3, 9)
  plan = plan_first_repair(cloth, 0)
  expect_good_plan(cloth, survey.find_damage(cloth)[0], plan)
  expect plan.passes.size == plan.rows.size - 1
}
