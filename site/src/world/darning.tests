import ../helpers { lies_over }

// Its ends may be well off the cloth.
data Stroke { tool: Harsh, from: (i8, i8), to: (i8, i8), pause: Int where 0 <= it < 6 }

test "the cloth is whole again after any strokes" (strokes: [Stroke; 4]) {
  set_time_limit(120s)
  var world = new_world(40, 40)
  for next in strokes {
    world.stroke(next.tool, [next.from, next.to].map(((x, y)) => vec2(F32(x), F32(y)) / 3 + 20))
    world.run(next.pause)
  }

  while survey.find_damage(world.bench.cloth) != [] {
    before = world.patchwork.darn_count
    world.run(60)
    expect before < world.patchwork.darn_count < 20
  }
}

test "only a whole darn mends anything, however it's disturbed" (jabs: [Jab; 6], seed: u8) {
  set_time_limit(120s)
  var world = new_world(40, 40, seed: seed)
  for k, jab in jabs {
    for turn in 0..4 + 4 * k {
      before = world
      if turn == 0 { world.jab(jab) } else { world.step(0.7) }
      world.expect_whole_or_nothing(before)
    }
  }
}

test "the largest darn is kept in its weave, with the right strand drawn last at its crossings" {
  set_time_limit(120s)
  weave = each(Weave.all)
  var world = nearly_darned(side: 160, radius: 80, weave: weave)
  (on, passes) = (world.bench.darn.grain, world.bench.darn.threads.map(thread => thread.pass))
  world.finish_job()
  warps = passes.filter(pass => pass.role == :warp)
  wefts = passes.filter(pass => pass.role == :weft)
  expect warps.size == 158 and wefts.size == 158

  // Each thread is looked at in two places, which are spread over the whole darn.
  for k, weft in wefts {
    for warp in [warps[k * 7 % 158], warps[157 - k]] {
      place = stitches.place_along(on, warp, F32(weft.line))
      top = world.patchwork.strands(Region { low: place, high: place }.grown(4))
          .last_where(piece => lies_over(piece, place))
        else panic("a crossing is bare")
      heading = (top.to - top.from).normalize_or_zero()
      is_warp = heading.dot(vec2(F32(on.right), F32(on.down)) / 25).abs() > 0.7
      expect is_warp == (weave.top(warp.crossing(weft.line)) == :warp)
    }
  }
}

test "each ball has the color of its scrap, after many have run out" {
  world = nearly_darned(side: 100, radius: 50)
  expect world.bench.basket.offcuts > 0
  expect world.balls.map(ball => ball.color)
    == world.bench.basket.scraps.map(scrap => shading.srgb(scrap.dye.color))
}
