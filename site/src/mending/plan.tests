import ../helpers { wear_block }
import ../rules/cloth { Spot }
import ../rules/darn { Darn, Thread, is_anchored }

fn plan_first_repair(cloth: Cloth, seed: Int) -> Plan {
  var rng = random.new(seed)
  Plan(cloth, survey.find_damage(cloth)[0], :upright, edit rng)
}

test "the warps bridge a slit the short way" {
  seed = each(0..10)
  var level = Cloth(50, 50), tall = Cloth(50, 50), slanted = Cloth(50, 50)
  wear_block(edit level, 10, 20, 30, 2)
  wear_block(edit tall, 20, 10, 2, 30)
  for k in 0..32 { wear_block(edit slanted, 8 + k, 8 + k * 3 / 4, 1, 2) }
  expect plan_first_repair(level, seed).grain == :upright
  expect plan_first_repair(tall, seed).grain == :across
  expect plan_first_repair(slanted, seed).grain == :rising_53
}

test "a darn follows a tear round a corner, and spares the cloth inside it" {
  var cloth = Cloth(50, 50)
  wear_block(edit cloth, 10, 10, 30, 2)
  wear_block(edit cloth, 10, 10, 2, 30)
  plan = plan_first_repair(cloth, each(0..5))
  expect not plan.patch.has(plan.grain.crossing_at(Spot { x: 20, y: 20 }))
}

type Place = Int where 0 <= it < 30
type Extent = Int where 1 <= it <= 30
data Block { x: Place, y: Place, width: Extent, height: Extent, is_hole: Bool }

test "a plan covers its damage with anchored threads, warps first" (blocks: [Block; 4], seed: u8) {
  var cloth = Cloth(30, 24), rng = random.new(seed)
  for block in blocks {
    amount = if block.is_hole { 1000 } else { 400 }
    wear_block(edit cloth, block.x, block.y, block.width, block.height, amount)
  }

  for damage in survey.find_damage(cloth) {
    plan = Plan(cloth, damage, :upright, edit rng)
    threads = plan.passes.map(pass => Thread { pass, dye: :sky })
    woven = Darn { grain: plan.grain, weave: :plain, threads }
    expect plan.passes.all(pass => is_anchored(cloth, plan.grain, pass))
    expect damage.spots.all(spot => woven.covers(spot))
    expect plan.passes == plan.passes.sorted_by(pass => pass.role == :weft)
  }
}
