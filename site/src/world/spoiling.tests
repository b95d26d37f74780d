import ../helpers { loop_round }
import ../report
import ../rules/grain { Crossing, Grain, Pass }

// Wears the first anchor of each of these threads too thin to hold it.
fn World.pull_out(edit self, is_doomed: fn(Pass) -> Bool) {
  passes = @bench.darn.threads.map(thread => thread.pass).filter(is_doomed)
  anchors = passes.map(pass => @spot_on(pass, pass.from))
  @wear_cells(anchors, 400)
}

// Takes one short step, by the end of which the darn has to be gone, with nothing to show for it.
fn World.expect_spoiled(edit self) {
  (cloth_before, tally) = (@bench.cloth, report.tally(self))
  @step(0.01, no_moths)
  expect @bench.darn.threads.size == 0 and @mender.job is none
  expect report.activity(self) == unpicking
  expect @bench.cloth == cloth_before and report.tally(self) == tally
}

// Lets the work go on, which has to end in one more darn, with all the wool that was planned.
fn World.expect_finished_whole(edit self) {
  (darns, sewn, unpicked) = (@patchwork.darn_count, @bench.sewn, @bench.unpicked)
  wool = @plan().passes.sum(pass => pass.length())
  @finish_job()
  expect (@patchwork.darn_count, @bench.sewn, @bench.unpicked) == (darns + 1, sewn + wool, unpicked)
  expect survey.find_damage(@bench.cloth) == []
}

// A large darn over a hole whose middle is at (30, 30), with half of its weft woven.
fn half_woven() -> World {
  var world = newly_planned(side: 60, radius: 15)
  passes = world.plan().passes
  world.work_until_laid(passes.size - passes.count(pass => pass.role == :weft) / 2)
  world
}

// A place in a hole, in tenths of a cell from the middle of the thread that the needle is on.
type Tenths = Int where -70 <= it <= 70
data Slash { from: (Tenths, Tenths), to: (Tenths, Tenths)?, is_slow: Bool }

// A darn on this grain or at right angles to it, with about half of its warps laid.
fn half_warped(on: Grain) -> World {
  var world = sound_world(70, 70)
  middle = on.crossing_at(Spot { x: 35, y: 35 })
  hole = world.bench.cloth.spots().filter(spot => {
    at = on.crossing_at(spot)
    max((at.warp - middle.warp).abs(), (at.weft - middle.weft).abs()) <= 18
  })

  world.wear_cells(hole)
  world.work_until_planned()
  world.work_until_laid(world.plan().passes.count(pass => pass.role == :warp) / 2)
  world
}

test "a darn that loses every other warp is unpicked, and its hole is darned afresh" {
  var world = nearly_darned(weave: :plain)
  (darns, sewn, laid) = (world.patchwork.darn_count, world.bench.sewn, world.bench.darn.wool())
  world.pull_out(pass => pass.role == :warp and pass.line % 2 == 0)
  world.expect_spoiled()
  expect world.bench.cloth.spots().count(spot => world.bench.cloth.is_hole(spot)) == 13 * 13
  expect (world.patchwork.darn_count, world.bench.sewn) == (darns, sewn)
  expect world.bench.basket.drawn == sewn + laid

  world.work_until_planned()
  world.expect_finished_whole()
  world.run(30)
  expect world.patchwork.darn_count == darns + 1
}

test "an anchor that's worn to 70% holds a darn, and one that's worn to 69.9% spoils it" {
  var held = nearly_darned()
  weft = held.plan().passes.filter(pass => pass.role == :weft)[5]
  anchor = held.spot_on(weft, each(weft.from, weft.to))
  var lost = copy held
  held.wear_to(anchor, 700)
  held.expect_finished_whole()
  lost.wear_to(anchor, 699)
  lost.expect_spoiled()
}

test "a weft that has lost its anchor spoils the darn when its turn comes, and draws no wool" {
  var world = newly_planned()
  passes = world.plan().passes
  (sewn, last) = (world.bench.sewn, passes[passes.size - 1])
  world.work_until_laid(3)
  world.wear_to(world.spot_on(last, last.from), each(600, 0))
  world.work_until_laid(passes.size - 1)
  world.finish_job()
  expect report.activity(world) == unpicking and world.bench.sewn == sewn
  expect world.bench.basket.drawn == sewn + passes[..passes.size - 1].sum(pass => pass.length())
}

test "a new hole under a tail spoils the darn at once, even before that thread is laid" {
  // Only a cloth that's mostly old fabric gets long tails.
  var world = newly_planned(side: 80)
  passes = world.plan().passes
  world.work_until_laid(each(0, 3, passes.size))
  long = passes.max_by(pass => pass.length()) else panic("there are passes")
  tail = world.spot_on(long, long.low() + 1)
  expect not world.plan().patch.has(long.crossing(long.low() + 1))
  var thin = copy world
  thin.wear_to(tail, 1)
  thin.expect_finished_whole()
  world.wear_to(tail, 0)
  world.expect_spoiled()
}

test "a tear across the middle of a darn spoils it at once, and a rub there doesn't" {
  var torn = half_woven()
  var rubbed = copy torn
  threads = torn.bench.darn.threads
  weft = threads[threads.size - 1].pass
  path = [-3, 3].map(by => {
    stitches.place_along(torn.bench.darn.grain, weft, F32((weft.from + weft.to) / 2 + by))
  })

  rubbed.stroke(:rub, path)
  expect rubbed.bench.darn.threads.size >= threads.size
  expect rubbed.bench.darn.threads[..threads.size] == threads
  rubbed.expect_finished_whole()

  cloth_before = torn.bench.cloth
  torn.stroke(:tear, path)
  torn.expect_spoiled()
  expect torn.bench.cloth == cloth_before
}

test "a short tear doesn't spoil a darn that's only planned, whether inside it or well clear" {
  var world = newly_planned(side: 60, radius: 2)
  darns = world.patchwork.darn_count
  world.stroke(:tear, [vec2(8, 8), vec2(11, 8)])
  world.stroke(:tear, [vec2(30, 30), vec2(32, 30)])
  expect world.strength_at(vec2(33, 30)) < 700 and world.bench.darn.threads == []
  world.work_until_laid(5)
  world.stroke(:tear, [vec2(50, 50), vec2(53, 50)])
  world.finish_job()
  expect world.patchwork.darn_count == darns + 1 and world.bench.unpicked == 0
  expect survey.find_damage(world.bench.cloth)
    .all(left => { left.distance_squared(Spot { x: 30, y: 30 }) > 15 * 15 })
}

test "a tear cuts any wool that it touches, and none that's six cells away, and a rub cuts none" (
  on: Grain,
  slashes: [Slash; 12],
) {
  set_time_limit(120s)
  begun = half_warped(on)
  darn = begun.bench.darn
  wool = stitches.Stitches.of(darn, begun.plan().patch).above
  last = darn.threads[darn.threads.size - 1].pass
  middle = stitches.place_along(darn.grain, last, F32(last.from + last.to) / 2)
  for slash in slashes {
    ends =
      [slash.from, slash.to else slash.from].map(((x, y)) => middle + vec2(F32(x), F32(y)) / 10)
    points = List.filled_by(201, k => ends[0].mix(ends[1], F32(k) / 200))
    gaps = wool.flat_map(piece => points.map(place => distance_to(piece, place) - piece.radius))
    for tool in [Tool.rub, :tear] {
      var world = copy begun
      world.stroke(tool, if slash.is_slow { points } else { ends })
      if tool == :tear and gaps.any(gap => gap <= 0) {
        world.expect_spoiled()
      } else if tool == :rub or gaps.all(gap => gap >= 5.5) {
        expect world.bench.unpicked == 0 and world.mender.job is not none
      }
    }
  }
}

test "a tear that's held still cuts a thread that's laid under it" {
  var world = half_warped(:upright)
  later = world.plan().passes[world.bench.darn.threads.size + 8]
  place = stitches.place_along(world.bench.darn.grain, later, F32(later.from + later.to) / 2)
  world.press(place, :tear)
  world.step(0.02, no_moths)
  expect world.bench.unpicked == 0
  world.finish_job()
  expect report.activity(world) == unpicking
}

test "cutting a darn leaves the earlier one that it's anchored in as it was" {
  var world = nearly_darned(side: 70, radius: 25)
  world.finish_job()
  middle = Spot { x: 35, y: 35 }
  inside = world.bench.cloth.spots().filter(spot => spot.distance_squared(middle) < 12 * 12)
  world.wear_cells(inside)
  (cloth_before, strands) = (world.bench.cloth, world.patchwork.strands(everywhere))
  world.work_until_planned()
  world.work_until_laid(world.plan().passes.size - 3)
  expect world.plan().passes.all(pass => cloth_before.at(world.spot_on(pass, pass.from)).is_darned)

  world.stroke(:tear, [vec2(33, 35), vec2(37, 35)])
  world.expect_spoiled()
  expect world.bench.cloth == cloth_before and world.patchwork.strands(everywhere) == strands
}

test "a darn leaves nothing behind, whichever of its threads lose their anchors" {
  var world = nearly_darned()
  (strands, middle) = (world.patchwork.strands(everywhere).size, Spot { x: 20, y: 20 })
  Crossing { warp, weft } = world.bench.darn.grain.crossing_at(middle)
  each(
    world.pull_out(pass => (pass.line - (if pass.role == :warp { warp } else { weft })).abs() == 3),
    world.pull_out(pass => pass.role == :weft),
    world.pull_out(_ => true),
  )

  world.expect_spoiled()
  expect world.strength_at(vec2(25, 20)) == 0 and world.strands_near(vec2(20, 20)) == 0
  expect world.patchwork.strands(everywhere).size == strands
  world.expect_settled()
  world.run(60)
  expect survey.find_damage(world.bench.cloth) == []
}

test "tearing through a darn's anchors sets its threads adrift, and the air then clears" {
  var world = new_world()
  world.run(4)
  whole = stitches.whole_thread(world.bench.darn.grain, world.bench.darn.threads[0])
  world.stroke(:tear, [whole.from])
  expect world.bench.unpicked > 0
  expect world.lint.strands().any(piece => piece.color == whole.color)
  world.run(3)
  expect world.lint.strands().all(piece => piece.color != whole.color)
}

test "every thread of the largest darn is seen to come away, however much lint is flying" {
  set_time_limit(120s)
  var world = nearly_darned(side: 160, radius: 70)
  threads = world.bench.darn.threads
  wool = threads.map(thread => stitches.whole_thread(world.bench.darn.grain, thread))
  world.lint.step(10)
  world.pull_out(pass => pass == threads[0].pass)
  world.wear_cells(world.bench.cloth.spots())

  // Fibers are far thinner than a thread.
  adrift = world.lint.strands().filter(piece => piece.radius > 0.3)
  expect threads.size > 290 and adrift.size == 24 * threads.size
  expect wool.all(whole => adrift.any(piece => piece.color == whole.color))
  world.lint.step(2.5)
  expect world.lint.strands() == []
}

test "the bar tells of a spoiled darn for a second at 1×, and no other is begun meanwhile" {
  var world = nearly_darned(), hundredths = 0
  pace = each(1, 10)
  world.pull_out(_ => true)
  world.step(0.01, Settings { pace, has_moths: false })
  while report.activity(world) == unpicking {
    expect world.mender.job is none
    world.step(0.01, Settings { pace, has_moths: false })
    hundredths += 1
  }

  expect 100 / pace <= hundredths <= 100 / pace + 1
}

test "the bar tells of a darn that the chalk spoils, even before it has a thread" {
  var world = newly_planned()
  world.mark(loop_round(15, 15, 8, 8))
  expect report.activity(world) == unpicking
  world.work_until_planned()
  expect report.activity(world) == "Chalking round your mark"
  world.tap(18, 18)
  expect report.activity(world) == unpicking
}
