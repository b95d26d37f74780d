const hole = Spot { x: 8, y: 8 }
const warp_over_hole = Pass { role: :warp, line: 8, from: 5, to: 11 }
const weft_over_hole = Pass { role: :weft, line: 8, from: 10, to: 6 }
const warp_into_hole = Pass { role: :warp, line: 8, from: 4, to: 8 }

fn holed_bench(wool: Size = 100, planned: [Pass] = [warp_over_hole, weft_over_hole]) -> Bench {
  scraps = List.filled(basket.slot_count, Scrap { dye: :sky, length: wool })
  var bench = Bench(Cloth(16, 16), scraps)
  _ = bench.wear([Scuff { spot: hole, amount: 1000 }])
  bench.begin(:upright, :plain, planned)
  bench
}

test "a thread can't start or end in a hole, in a thin place or off the cloth" {
  var bench = holed_bench()
  expect bench.lay(warp_into_hole, 0) == :no_anchor
  expect bench.lay(Pass { ..warp_into_hole, from: 8, to: 4 }, 0) == :no_anchor
  expect bench.lay(Pass { ..warp_into_hole, to: 16 }, 0) == :no_anchor
  _ = bench.wear([Scuff { spot: Spot { x: 8, y: 11 }, amount: 400 }])
  expect bench.lay(warp_over_hole, 0) == :no_anchor
  expect bench.basket.drawn == 0
}

test "cloth that's worn but still sound holds a thread" {
  var bench = holed_bench()
  anchor = Spot { x: 8, y: each(5, 11) }
  _ = bench.wear([Scuff { spot: anchor, amount: 299 }])
  expect bench.lay(warp_over_hole, 0) == :laid
  expect bench.wear([Scuff { spot: anchor, amount: 1 }]) == []
  expect bench.wear([Scuff { spot: anchor, amount: 1 }]).size == 1
}

test "a thread needs some length, and a stretch of its line to itself" {
  var bench = holed_bench()
  expect bench.lay(Pass { ..warp_over_hole, to: 5 }, 0) == :no_length
  expect bench.lay(warp_over_hole, 0) == :laid
  for (from, to) in [(5, 11), (11, 14), (5, 2), (6, 7), (1, 15)] {
    expect bench.lay(Pass { ..warp_over_hole, from, to }, 0) == :overlapping
  }

  expect bench.lay(Pass { ..warp_over_hole, from: 12, to: 13 }, 0) == :laid
  expect bench.lay(Pass { ..warp_over_hole, line: 9 }, 0) == :laid
  expect bench.lay(Pass { ..warp_over_hole, role: :weft }, 0) == :laid
}

test "a darn is an anchor only once it's finished" {
  var bench = holed_bench()
  expect bench.lay(warp_over_hole, 0) == :laid
  expect bench.lay(weft_over_hole, 1) == :laid
  expect bench.lay(warp_into_hole, 0) == :no_anchor
  expect bench.finish().wool() == 10
  expect bench.lay(warp_into_hole, 0) == :laid
}

test "a warp alone mends nothing" {
  var bench = holed_bench(planned: [warp_over_hole])
  expect bench.lay(warp_over_hole, 0) == :laid
  _ = bench.finish()
  expect bench.cloth.is_hole(hole)
}

test "a pass needs all of its wool before it begins" {
  var short = holed_bench(wool: 5), exact = holed_bench(wool: 6)
  expect short.lay(warp_over_hole, 0) == :too_little_wool
  expect exact.lay(warp_over_hole, 0) == :laid
  expect (short.basket.scraps[0].length, exact.basket.scraps[0].length) == (5, 0)
}

test "rubbing away an anchor pulls out every thread, and their wool stays used" {
  var bench = holed_bench()
  expect bench.lay(warp_over_hole, 0) == :laid
  expect bench.lay(weft_over_hole, 0) == :laid
  loose = bench.wear([Scuff { spot: Spot { x: 8, y: 5 }, amount: 400 }])
  expect loose.map(thread => thread.pass) == [warp_over_hole, weft_over_hole]
  expect (bench.unpicked, bench.darn.wool(), bench.basket.drawn) == (10, 0, 10)
  expect bench.basket.scraps[0].length == 90 and bench.planned == []
}

test "a hole under a tail spoils a darn only if it's new" {
  var bench = holed_bench(planned: [warp_over_hole])
  expect bench.lay(warp_over_hole, 0) == :laid
  expect bench.wear([Scuff { spot: hole, amount: 1000 }]) == []
  expect bench.wear([Scuff { spot: Spot { x: 8, y: 6 }, amount: 999 }]) == []
  expect bench.wear([Scuff { spot: Spot { x: 9, y: 6 }, amount: 1000 }]) == []
  expect bench.wear([Scuff { spot: Spot { x: 8, y: 6 }, amount: 1 }]).size == 1
}

// The hole is darned, and no darn is in hand.
fn darned_bench() -> Bench {
  var bench = holed_bench()
  expect bench.lay(warp_over_hole, 0) == :laid and bench.lay(weft_over_hole, 1) == :laid
  _ = bench.finish()
  bench
}

test "taking a darn out reopens its hole, and its wool stays used" {
  var bench = darned_bench()
  basket_before = bench.basket
  (gone, loose) = bench.take_out()
  expect gone.threads.map(thread => thread.pass) == [warp_over_hole, weft_over_hole] and loose == []
  expect bench.cloth == holed_bench().cloth and bench.last is none
  expect (bench.sewn, bench.unpicked) == (0, 10) and bench.basket == basket_before
}

test "a cell is left with the lesser of its strengths, before the darn and now" {
  (before, now) = (each(0, 600, 1000), each(0, 400, 800, 1000))
  var bench = Bench(Cloth(16, 16), holed_bench().basket.scraps)
  _ = bench.wear([Scuff { spot: hole, amount: 1000 - before }])
  bench.begin(:upright, :plain, [warp_over_hole, weft_over_hole])
  expect bench.lay(warp_over_hole, 0) == :laid and bench.lay(weft_over_hole, 1) == :laid
  _ = bench.finish()
  beside = Spot { x: 9, y: 9 }
  _ = bench.wear([hole, beside].map(spot => Scuff { spot, amount: 1000 - now }))
  _ = bench.take_out()
  expect bench.cloth.at(hole).strength == min(before, now) and not bench.cloth.at(hole).is_darned
  expect bench.cloth.at(beside).strength == now
}

test "a hole that reopens spoils the darn in hand at an anchor or under a tail, and not elsewhere" {
  (planned, is_spoiled): (List<Pass>, Bool) = each(
    ([warp_into_hole], true),
    ([warp_over_hole], true),
    ([warp_over_hole, weft_over_hole], false),
    ([Pass { ..warp_over_hole, line: 9 }], false),
  )

  var bench = darned_bench()
  bench.begin(:upright, :plain, planned)
  expect bench.lay(planned[0], 0) == :laid
  (_, loose) = bench.take_out()
  expect (loose.size, bench.darn.threads.size) == if is_spoiled { (1, 0) } else { (0, 1) }
  expect bench.planned.is_empty() == is_spoiled
  expect bench.unpicked == 10 + loose.sum(thread => thread.pass.length())
}
