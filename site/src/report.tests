import ./stage { Stage }

test "the tally counts finished darns, their wool and what's left of the old cloth" {
  var world = World(Stage { width: 106, height: 56 }, 0, 1)
  while world.patchwork.darn_count < 3 { world.step(0.2) }
  cloth = world.bench.cloth
  gone = cloth.spots()
    .count(spot => cloth.can_wear(spot) and (cloth.at(spot).is_darned or cloth.is_hole(spot)))
  meters = (F64(world.bench.basket.drawn) / 250.0).to_fixed(1)
  expect tally(world) == "3 darns · {meters} m of wool · {(5000 - gone) / 50}% old cloth"
}
