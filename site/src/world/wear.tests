test "a piece that's torn all round falls out" {
  var world = new_world()
  corners = [vec2(-6, -6), vec2(6, -6), vec2(6, 6), vec2(-6, 6)].map(corner => clear + corner)
  world.stroke(:tear, corners)
  expect world.strength_at(clear) == 1000
  world.stroke(:tear, [corners[3], corners[0]])
  expect world.strength_at(clear) == 0
}

test "a darn can be worn through, and is darned in its turn" {
  var world = new_world()
  for _ in 0..2 {
    world.hand.press(clear, :rub)
    world.run(4)
    expect world.strength_at(clear) == 0 and world.strands_near(clear) == 0
    world.complete_stroke(Choices {})
    world.run(60)
    expect world.strength_at(clear) == 1000 and world.strands_near(clear) > 0
  }
}

test "a darn that's rubbed looks thin before it breaks" {
  var world = nearly_darned()
  world.finish_job()
  middle = Region { low: vec2(19, 19), high: vec2(21, 21) }
  fresh = world.patchwork.strands(middle)
  world.stroke(:rub, [vec2(12, 20), vec2(28, 20)])
  worn = world.patchwork.strands(middle)
  expect worn.size == fresh.size and not worn.is_empty()
  for k, piece in worn { expect piece.radius < 0.9 * fresh[k].radius }
}

test "no darn leaves anything hanging, however it's disturbed" (jabs: [Jab; 6], seed: u8) {
  set_time_limit(120s)
  var world = new_world(40, 40, seed: seed)
  world.expect_settled()
  for jab in jabs {
    world.jab(jab)
    world.expect_settled()
    for _ in 0..12 {
      world.step(0.7)
      if world.changed is not none { world.expect_settled() }
    }
  }
}

test "wherever a thread could anchor, there's cloth or wool to see" (jabs: [Jab; 6], seed: u8) {
  set_time_limit(120s)
  var world = new_world(40, 40, seed: seed)
  for jab in jabs {
    world.jab(jab)
    world.run(15)
  }

  mended = world.bench.cloth
  for spot in mended.spots()
      .filter(spot => mended.is_sound(spot) and mended.at(spot).original == 0) {
    place = stage.place_of(spot) + stage.sag(stage.place_of(spot))
    near = world.patchwork.strands(Region { low: place, high: place }.grown(4))
    expect near.any(piece => distance_to(piece, place) < 0.8)
  }
}

test "the cloth and its darns change only where a step says so" (jabs: [Jab; 4], seed: u8) {
  set_time_limit(120s)
  var world = new_world(40, 40, seed: seed)
  for jab in jabs {
    for turn in 0..12 {
      before = world
      if turn == 0 { world.jab(jab) } else { world.step(0.7) }
      world.expect_changes_noted(before)
    }
  }
}
