import ../helpers { block, loop_round, scuffs_of }
import ../moths { Moth }
import ../report

// A cloth of 125 by 72 cells, whose next darn is a large one: a mark's, or that of a zigzag tear.
fn with_large_darn(is_marked: Bool, seed: Int) -> World {
  var world = sound_world(width: 125, height: 72, seed: seed)
  if is_marked {
    world.mark(loop_round(22, 11, 80, 50))
  } else {
    world.stroke(:tear, [vec2(8, 8), vec2(116, 22), vec2(8, 36), vec2(116, 50), vec2(8, 64)])
  }

  while world.mender.job is none { world.step(0.1) }
  expect world.bench.planned.size > 120
  world
}

test "left to the moths, the old cloth is nearly lost under a patchwork, whose layers don't pile up" {
  set_time_limit(120s)
  var world = new_world()
  for _ in 0..20 * 60 { world.step(1) }
  expect world.bench.cloth.original_percent() < 10
  expect world.bench.cloth.spots().count(spot => world.bench.cloth.is_hole(spot)) < 300
  expect world.patchwork.strands(everywhere).size < 4 * 100 * 70
}

test "a new cloth that's only watched has no darn spoiled, and is under 10% old in twenty minutes" {
  set_time_limit(240s)
  pace = each(1, 3, 10)
  var world = new_world(125, 72, seed: pace)
  for _ in 0..20 * 60 * 10 / pace {
    world.step(0.1, Settings { pace })
    expect report.activity(world) != unpicking
  }

  expect world.bench.cloth.original_percent() < 10
}

test "a hole is left while a moth is still eating it" {
  var world = new_world(), waited = 0
  world.run(90)
  while not world.moths.all.any(moth => moth.errand == :leaving) {
    expect world.mender.job is none
    if survey.find_damage(world.bench.cloth) != [] { waited += 1 }
    world.step(0.2)
  }

  expect waited > 5
}

test "a moth that's on its way turns back from the chalk, and one that has landed finishes" {
  var early = sound_world()
  while early.moths.all == [] { early.step(0.1) }
  var late = copy early
  while late.moths.all[0].errand != :feeding { late.step(0.1) }
  var turning = copy early
  Moth { at, goal, .. } = early.moths.all[0]
  for _ in 0..50 {
    turning.step(0.1, Settings { tool: :chalk })
    expect turning.moths.all.all(moth => (moth.at - goal).length() > (at - goal).length() - 5)
  }

  cloth = early.bench.cloth
  for world in [early, late] {
    var watched = copy world
    expect watched.watch(30, Settings { tool: :chalk }) == [] and watched.moths.all == []
    expect (watched.bench.cloth == cloth) == (world.moths.all[0].errand == :arriving)
  }
}

test "a moth is refused an anchor or a tail, laid or not, and a ring that would cut the darn loose" {
  var world = newly_planned(side: 80)
  passes = world.plan().passes
  world.work_until_laid(each(0, 3, passes.size))
  long = passes.max_by(pass => pass.length()) else panic("there are passes")
  last = passes[passes.size - 1]
  ring = block(10, 10, 60, 60).filter(spot => spot.x is 10 | 69 or spot.y is 10 | 69)
  before = world.bench
  for spot in [world.spot_on(passes[0], passes[0].from), world.spot_on(last, last.to)] {
    expect not world.feed_moth(scuffs_of([spot], 1))
  }

  expect not world.feed_moth(scuffs_of([world.spot_on(long, long.low() + 1)]))
  expect not world.feed_moth(scuffs_of(ring)) and world.bench == before

  // A ring with a gap leaves the darn hanging by a cell, which is then kept.
  expect world.feed_moth(scuffs_of(ring.filter(spot => spot != ring[30])))
  expect not world.feed_moth(scuffs_of([ring[30]]))
  world.finish_job()
  expect world.bench.unpicked == 0 and world.bench.sewn > before.sewn
}

test "beside the darn in hand and under its weaving, a moth wears what any wear would" {
  var world = with_large_darn(true, 1)
  world.work_until_laid(20)
  var worn = copy world
  x = each(5, 50)
  ring = block(x, 30, 9, 9).filter(spot => spot.x - x is 0 | 8 or spot.y is 30 | 38)
  worn.wear_cells(ring)
  expect world.feed_moth(scuffs_of(ring)) and world.bench == worn.bench
  expect world.bench.cloth.is_hole(Spot { x: x + 4, y: 34 }) and world.bench.unpicked == 0
}

test "a moth that's refused flies away, and others feed while the same darn is in hand" {
  set_time_limit(120s)
  var fed = 0, refused = 0
  for seed in 1..=6 {
    var world = with_large_darn(true, seed)
    while world.mender.job is not none {
      // These moths go where the world's do, and aren't refused anything.
      var free = copy world.moths
      meals = free.step(0.1, [world.needle.pose.eye])
      cloth = world.bench.cloth
      world.step_moths(0.1, Settings {})
      if meals is [meal] and free.all[meal.moth].errand == :feeding {
        has_left = world.moths.all[meal.moth].errand == :leaving
        if has_left {
          expect world.bench.cloth == cloth
          refused += 1
        } else {
          expect meal.scuffs.all(scuff => {
            now = world.bench.cloth.at(scuff.spot).strength
            now == 0 or now < cloth.at(scuff.spot).strength or not cloth.can_wear(scuff.spot)
          })

          fed += 1
        }
      }

      world.step_darning(0.1, none)
    }
  }

  expect fed > 50 and refused > 1
}

test "with the moths about, a large darn is finished within 30 seconds and is never unpicked" {
  set_time_limit(120s)
  var world = with_large_darn(each(true, false), each(1..=10))
  darns = world.patchwork.darn_count
  for _ in 0..300 {
    world.step(0.1)
    expect world.bench.unpicked == 0 and report.activity(world) != unpicking
  }

  expect world.patchwork.darn_count == darns + 1
}

test "with the moths about, a tear through a large darn's threads still unpicks it" {
  set_time_limit(120s)
  var world = with_large_darn(each(true, false), 1)
  for _ in 0..100 { world.step(0.1) }
  darn = world.bench.darn
  whole = stitches.whole_thread(darn.grain, darn.threads[darn.threads.size / 2])
  world.stroke(:tear, [whole.from.mix(whole.to, 0.5)])
  world.expect_unpicked(darn)
}

test "no darn that's begun after the viewer stops is spoiled, whatever the moths do" (
  deeds: [Deed; 4],
  seed: u16,
) {
  set_time_limit(240s)
  var world = new_world(40, 40, seed: seed)
  for deed in deeds { world.perform(deed) }
  while world.mender.job is not none or world.messages.holds_up_mender() { world.step(0.5) }
  for _ in 0..180 {
    world.step(0.5)
    expect report.activity(world) != unpicking
  }
}
