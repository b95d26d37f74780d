import ./hand { Tool }
import ./helpers { block, darn_of, dyes_of, lies_over, loop_round, scuffs_of }
import ./mending/mark { Refusal }
import ./moths { Moth }
import ./report
import ./rules/cloth { Cell, Side, Strength }
import ./rules/darn { is_anchored }
import ./rules/grain { Crossing, Pass }

// A place that the cloth's old wear leaves alone.
const clear = vec2(50, 12)

const everywhere = Region { low: vec2(-9, -9), high: vec2(999, 999) }

// The tools that wear the cloth.
type Harsh = Tool where it != :chalk

const no_moths = Settings { has_moths: false }

fn new_world(width: Side = 100, height: Side = 70, seed: Int = 1) -> World {
  World(Stage { width, height }, 0, seed)
}

fn World.run(edit self, seconds: Int) {
  for _ in 0..seconds * 5 { @step(0.2, no_moths) }
}

// Presses the tool at the first place, even if a ball is there, and drags it through the rest.
fn World.hold(edit self, tool: Tool, path: [Vec2]) {
  @hand.press(path[0], tool)
  for place in path[1..] { @hand.drag(place) }
}

// A whole stroke of Rub or Tear, and the step in which it's felt.
fn World.stroke(edit self, tool: Tool, path: [Vec2], seconds: F32 = 0.02) {
  @hold(tool, path)
  @hand.lift()
  @step(seconds)
}

fn World.strength_at(self, place: Vec2) -> Int { @bench.cloth.at(stage.spot_at(place)).strength }

test "one rub thins the cloth, and a few more make a hole" {
  var world = new_world()
  (left, right) = (clear - vec2(8, 0), clear + vec2(8, 0))
  world.stroke(:rub, [left, right])
  expect 0 < world.strength_at(clear) < 800
  world.stroke(:rub, [right, left, right, left])
  expect world.strength_at(clear) == 0
  expect world.strength_at(clear + vec2(0, 7)) == 1000
}

test "a hand that isn't pressed wears nothing" {
  var world = new_world()
  before = world.bench.cloth
  world.hand.drag(clear)
  world.step(0.02)
  expect world.bench.cloth == before
}

test "a press counts as a touch anywhere on the cloth, even on its hem or in a hole" {
  var world = new_world()
  expect not world.is_touched
  world.stroke(each(Tool.rub, :tear), [each(vec2(0, 0), vec2(99, 69), vec2(0, 30), vec2(20, 53))])
  expect world.is_touched
  world.run(30)
  expect world.is_touched
}

test "a piece that's torn all round falls out" {
  var world = new_world()
  corners = [vec2(-6, -6), vec2(6, -6), vec2(6, 6), vec2(-6, 6)].map(corner => clear + corner)
  world.stroke(:tear, corners)
  expect world.strength_at(clear) == 1000
  world.stroke(:tear, [corners[3], corners[0]])
  expect world.strength_at(clear) == 0
}

fn World.strands_near(self, place: Vec2) -> Int {
  @patchwork.strands(everywhere)
    .count(piece => (piece.from.mix(piece.to, 0.5) - place).length() < 1.5)
}

test "a darn can be worn through, and is darned in its turn" {
  var world = new_world()
  for _ in 0..2 {
    world.hand.press(clear, :rub)
    world.run(4)
    expect world.strength_at(clear) == 0 and world.strands_near(clear) == 0
    world.hand.lift()
    world.run(60)
    expect world.strength_at(clear) == 1000 and world.strands_near(clear) > 0
  }
}

test "a press on a ball picks its wool, and a ball shrinks with its scrap" {
  var world = new_world()
  before = world.balls[2].radius()
  world.press(world.stage.home_of(2), :rub)
  expect world.mender.picked == 2 and not world.hand.is_busy()
  world.run(4)
  expect world.balls[2].radius() < before
}

test "where two balls overlap, a press picks the one on top" {
  var world = new_world(100, 40, seed: 3)
  between = world.balls[0].at.mix(world.balls[1].at, 0.5)
  expect world.balls[..2].all(ball => (ball.at - between).length() < ball.radius())
  world.press(between, :rub)
  expect world.mender.picked == 1
}

test "a press picks whichever ball is drawn at that place" (width: u8, height: u8, seed: u8) {
  set_time_limit(120s)
  var world = World(Stage.for_window(vec2(F32(width), F32(height)) * 4 + 200), 0, seed)
  balls = world.balls
  for (right, down) in survey.disc(10) {
    for place in balls.map(ball => ball.at + vec2(F32(right), F32(down)) / 2) {
      // A ball's rim is bumpy with its turns of wool, and either answer would do there.
      if balls.any(ball => ((ball.at - place).length() - ball.radius()).abs() < 0.3) { continue }
      seen = balls.find_last_where(ball => ball.color_at(place, 0.01).a > 0.99) else continue
      world.press(place, :tear)
      expect world.mender.picked == seen and not world.hand.is_busy()
    }
  }
}

test "left to the moths, the old cloth is nearly lost under a patchwork, whose layers don't pile up" {
  set_time_limit(120s)
  var world = new_world()
  for _ in 0..20 * 60 { world.step(1) }
  expect world.bench.cloth.original_percent() < 10
  expect world.bench.cloth.spots().count(spot => world.bench.cloth.is_hole(spot)) < 300
  expect world.patchwork.strands(everywhere).size < 4 * 100 * 70
}

test "tearing through a darn's anchors sets its threads adrift, and the air then clears" {
  var world = new_world()
  world.run(4)
  whole = stitches.whole_thread(world.bench.darn.grain, world.bench.darn.threads[0])
  world.stroke(:tear, [whole.from])
  expect world.bench.unpicked > 0
  expect world.lint.strands().any(piece => piece.color == whole.color)
  world.run(3)
  expect world.lint.strands().all(piece => piece.color != whole.color)
}

test "every thread of the largest darn is seen to come away, however much lint is flying" {
  set_time_limit(120s)
  var world = nearly_darned(side: 160, radius: 70)
  threads = world.bench.darn.threads
  wool = threads.map(thread => stitches.whole_thread(world.bench.darn.grain, thread))
  world.lint.step(10)
  world.pull_out(pass => pass == threads[0].pass)
  world.wear_cells(world.bench.cloth.spots())

  // Fibers are far thinner than a thread.
  adrift = world.lint.strands().filter(piece => piece.radius > 0.3)
  expect threads.size > 290 and adrift.size == 24 * threads.size
  expect wool.all(whole => adrift.any(piece => piece.color == whole.color))
  world.lint.step(2.5)
  expect world.lint.strands() == []
}

test "a cloth of any size opens with one darn done" {
  world = World(Stage { width: each(40, 90, 160), height: each(40, 60, 160) }, 0, each(1, 2))
  expect world.patchwork.darn_count == 1
}

// Its ends may be well off the cloth.
data Stroke { tool: Harsh, from: (i8, i8), to: (i8, i8), pause: Int where 0 <= it < 6 }

test "the cloth is whole again after any strokes" (strokes: [Stroke; 4]) {
  set_time_limit(120s)
  var world = new_world(40, 40)
  for next in strokes {
    world.stroke(next.tool, [next.from, next.to].map(((x, y)) => vec2(F32(x), F32(y)) / 3 + 20))
    world.run(next.pause)
  }

  while survey.find_damage(world.bench.cloth) != [] {
    before = world.patchwork.darn_count
    world.run(60)
    expect before < world.patchwork.darn_count < 20
  }
}

// Nothing is left hanging, so a touch on the hem's corner has nothing to bring down.
fn World.expect_settled(self) {
  expect survey.find_islands(@bench.cloth) == []
  var touched = copy self
  touched.wear_cells([Spot { x: 0, y: 0 }])
  expect touched.patchwork.strands(everywhere) == @patchwork.strands(everywhere)
}

test "a cloth whose old wear cuts off a cell opens without it" {
  (width, height) = each((44, 92), (57, 90), (72, 45), (83, 152), (118, 99))
  new_world(width, height).expect_settled()
}

// A world with one square hole, whose darn has just been planned.
fn newly_planned(side: Side = 40, radius: Int = 6, weave: Weave? = none) -> World {
  var world = sound_world(side, side)
  square = world.bench.cloth.spots()
    .filter(spot => max((spot.x - side / 2).abs(), (spot.y - side / 2).abs()) <= radius)
  world.wear_cells(square)
  world.work_until_planned(weave)
  world
}

fn World.plan(self) -> Plan { @mender.job?.plan else panic("there's no darn in hand") }

fn World.work_until_planned(edit self, weave: Weave? = none) {
  while @mender.job is none { @work(0.01, weave) }
}

fn World.work_until_laid(edit self, count: Int) {
  while @bench.darn.threads.size < count {
    @work(0.01, none)
    expect @mender.job is not none
  }
}

// The same, once the darn has all of its threads but isn't yet finished.
fn nearly_darned(side: Side = 40, radius: Int = 6, weave: Weave? = none) -> World {
  var world = newly_planned(side: side, radius: radius, weave: weave)
  world.work_until_laid(world.plan().passes.size)
  world
}

fn World.spot_on(self, pass: Pass, step: Int) -> Spot {
  @bench.darn.grain.spot_of(pass.crossing(step))
}

fn World.wear_cells(edit self, spots: [Spot], amount: Strength = 1000) {
  @wear(scuffs_of(spots, amount))
}

fn World.wear_to(edit self, spot: Spot, strength: Strength) {
  @wear_cells([spot], @bench.cloth.at(spot).strength - strength)
}

// Wears the first anchor of each of these threads too thin to hold it.
fn World.pull_out(edit self, is_doomed: fn(Pass) -> Bool) {
  passes = @bench.darn.threads.map(thread => thread.pass).filter(is_doomed)
  anchors = passes.map(pass => @spot_on(pass, pass.from))
  @wear_cells(anchors, 400)
}

fn World.finish_job(edit self) {
  while @mender.job is not none { @step(0.05, no_moths) }
}

const unpicking = "Unpicking a spoiled darn"

// Takes one short step, by the end of which the darn has to be gone, with nothing to show for it.
fn World.expect_spoiled(edit self) {
  (cloth_before, tally) = (@bench.cloth, report.tally(self))
  @step(0.01, no_moths)
  expect @bench.darn.threads.size == 0 and @mender.job is none
  expect report.activity(self) == unpicking
  expect @bench.cloth == cloth_before and report.tally(self) == tally
}

// Lets the work go on, which has to end in one more darn, with all the wool that was planned.
fn World.expect_finished_whole(edit self) {
  (darns, sewn, unpicked) = (@patchwork.darn_count, @bench.sewn, @bench.unpicked)
  wool = @plan().passes.sum(pass => pass.length())
  @finish_job()
  expect (@patchwork.darn_count, @bench.sewn, @bench.unpicked) == (darns + 1, sewn + wool, unpicked)
  expect survey.find_damage(@bench.cloth) == []
}

test "a darn that loses every other warp is unpicked, and its hole is darned afresh" {
  var world = nearly_darned(weave: :plain)
  (darns, sewn, laid) = (world.patchwork.darn_count, world.bench.sewn, world.bench.darn.wool())
  world.pull_out(pass => pass.role == :warp and pass.line % 2 == 0)
  world.expect_spoiled()
  expect world.bench.cloth.spots().count(spot => world.bench.cloth.is_hole(spot)) == 13 * 13
  expect (world.patchwork.darn_count, world.bench.sewn) == (darns, sewn)
  expect world.bench.basket.drawn == sewn + laid

  world.work_until_planned()
  world.expect_finished_whole()
  world.run(30)
  expect world.patchwork.darn_count == darns + 1
}

test "an anchor that's worn to 70% holds a darn, and one that's worn to 69.9% spoils it" {
  var held = nearly_darned()
  weft = held.plan().passes.filter(pass => pass.role == :weft)[5]
  anchor = held.spot_on(weft, each(weft.from, weft.to))
  var lost = copy held
  held.wear_to(anchor, 700)
  held.expect_finished_whole()
  lost.wear_to(anchor, 699)
  lost.expect_spoiled()
}

test "a weft that has lost its anchor spoils the darn when its turn comes, and draws no wool" {
  var world = newly_planned()
  passes = world.plan().passes
  (sewn, last) = (world.bench.sewn, passes[passes.size - 1])
  world.work_until_laid(3)
  world.wear_to(world.spot_on(last, last.from), each(600, 0))
  world.work_until_laid(passes.size - 1)
  world.finish_job()
  expect report.activity(world) == unpicking and world.bench.sewn == sewn
  expect world.bench.basket.drawn == sewn + passes[..passes.size - 1].sum(pass => pass.length())
}

// A large darn over a hole whose middle is at (30, 30), with half of its weft woven.
fn half_woven() -> World {
  var world = newly_planned(side: 60, radius: 15)
  passes = world.plan().passes
  world.work_until_laid(passes.size - passes.count(pass => pass.role == :weft) / 2)
  world
}

test "a tear across the middle of a darn spoils it at once, and a rub there doesn't" {
  var torn = half_woven()
  var rubbed = copy torn
  threads = torn.bench.darn.threads
  weft = threads[threads.size - 1].pass
  path = [-3, 3].map(by => {
    stitches.place_along(torn.bench.darn.grain, weft, F32((weft.from + weft.to) / 2 + by))
  })

  rubbed.stroke(:rub, path)
  expect rubbed.bench.darn.threads.size >= threads.size
  expect rubbed.bench.darn.threads[..threads.size] == threads
  rubbed.expect_finished_whole()

  cloth_before = torn.bench.cloth
  torn.stroke(:tear, path)
  torn.expect_spoiled()
  expect torn.bench.cloth == cloth_before
}

test "a short tear doesn't spoil a darn that's only planned, whether inside it or well clear" {
  var world = newly_planned(side: 60, radius: 2)
  darns = world.patchwork.darn_count
  world.stroke(:tear, [vec2(8, 8), vec2(11, 8)])
  world.stroke(:tear, [vec2(30, 30), vec2(32, 30)])
  expect world.strength_at(vec2(33, 30)) < 700 and world.bench.darn.threads == []
  world.work_until_laid(5)
  world.stroke(:tear, [vec2(50, 50), vec2(53, 50)])
  world.finish_job()
  expect world.patchwork.darn_count == darns + 1 and world.bench.unpicked == 0
  expect survey.find_damage(world.bench.cloth)
    .all(left => { left.distance_squared(Spot { x: 30, y: 30 }) > 15 * 15 })
}

test "cutting a darn leaves the earlier one that it's anchored in as it was" {
  var world = nearly_darned(side: 70, radius: 25)
  world.finish_job()
  middle = Spot { x: 35, y: 35 }
  inside = world.bench.cloth.spots().filter(spot => spot.distance_squared(middle) < 12 * 12)
  world.wear_cells(inside)
  (cloth_before, strands) = (world.bench.cloth, world.patchwork.strands(everywhere))
  world.work_until_planned()
  world.work_until_laid(world.plan().passes.size - 3)
  expect world.plan().passes.all(pass => cloth_before.at(world.spot_on(pass, pass.from)).is_darned)

  world.stroke(:tear, [vec2(33, 35), vec2(37, 35)])
  world.expect_spoiled()
  expect world.bench.cloth == cloth_before and world.patchwork.strands(everywhere) == strands
}

test "a darn leaves nothing behind, whichever of its threads lose their anchors" {
  var world = nearly_darned()
  (strands, middle) = (world.patchwork.strands(everywhere).size, Spot { x: 20, y: 20 })
  Crossing { warp, weft } = world.bench.darn.grain.crossing_at(middle)
  each(
    world.pull_out(pass => (pass.line - (if pass.role == :warp { warp } else { weft })).abs() == 3),
    world.pull_out(pass => pass.role == :weft),
    world.pull_out(_ => true),
  )

  world.expect_spoiled()
  expect world.strength_at(vec2(25, 20)) == 0 and world.strands_near(vec2(20, 20)) == 0
  expect world.patchwork.strands(everywhere).size == strands
  world.expect_settled()
  world.run(60)
  expect survey.find_damage(world.bench.cloth) == []
}

test "the bar tells of a spoiled darn for a second at 1×, and no other is begun meanwhile" {
  var world = nearly_darned(), hundredths = 0
  pace = each(1, 10)
  world.pull_out(_ => true)
  world.step(0.01, Settings { pace, has_moths: false })
  while report.activity(world) == unpicking {
    expect world.mender.job is none
    world.step(0.01, Settings { pace, has_moths: false })
    hundredths += 1
  }

  expect 100 / pace <= hundredths <= 100 / pace + 1
}

test "the largest darn is kept in its weave, with the right strand drawn last at its crossings" {
  set_time_limit(120s)
  weave = each(Weave.all)
  var world = nearly_darned(side: 160, radius: 80, weave: weave)
  (on, passes) = (world.bench.darn.grain, world.bench.darn.threads.map(thread => thread.pass))
  world.finish_job()
  warps = passes.filter(pass => pass.role == :warp)
  wefts = passes.filter(pass => pass.role == :weft)
  expect warps.size == 158 and wefts.size == 158

  // Each thread is looked at in two places, which are spread over the whole darn.
  for k, weft in wefts {
    for warp in [warps[k * 7 % 158], warps[157 - k]] {
      place = stitches.place_along(on, warp, F32(weft.line))
      top = world.patchwork.strands(Region { low: place, high: place }.grown(4))
          .last_where(piece => lies_over(piece, place))
        else panic("a crossing is bare")
      heading = (top.to - top.from).normalize_or_zero()
      is_warp = heading.dot(vec2(F32(on.right), F32(on.down)) / 25).abs() > 0.7
      expect is_warp == (weave.top(warp.crossing(weft.line)) == :warp)
    }
  }
}

test "each ball has the color of its scrap, after many have run out" {
  world = nearly_darned(side: 100, radius: 50)
  expect world.bench.basket.offcuts > 0
  expect world.balls.map(ball => ball.color)
    == world.bench.basket.scraps.map(scrap => shading.srgb(scrap.dye.color))
}

test "a hole is left while a moth is still eating it" {
  var world = new_world(), waited = 0
  world.run(90)
  while not world.moths.all.any(moth => moth.errand == :leaving) {
    expect world.mender.job is none
    if survey.find_damage(world.bench.cloth) != [] { waited += 1 }
    world.step(0.2)
  }

  expect waited > 5
}

test "a darn that's rubbed looks thin before it breaks" {
  var world = nearly_darned()
  world.finish_job()
  middle = Region { low: vec2(19, 19), high: vec2(21, 21) }
  fresh = world.patchwork.strands(middle)
  world.stroke(:rub, [vec2(12, 20), vec2(28, 20)])
  worn = world.patchwork.strands(middle)
  expect worn.size == fresh.size and not worn.is_empty()
  for k, piece in worn { expect piece.radius < 0.9 * fresh[k].radius }
}

// A short stroke on the cloth, which is likely to catch a darn while it's in hand.
type Place = Int where 4 <= it < 36
type Nudge = Int where -9 <= it <= 9
data Jab { tool: Harsh, x: Place, y: Place, right: Nudge, down: Nudge }

fn World.jab(edit self, jab: Jab, seconds: F32 = 0.02) {
  from = vec2(F32(jab.x), F32(jab.y))
  @stroke(jab.tool, [from, from + vec2(F32(jab.right), F32(jab.down))], seconds)
}

test "no darn leaves anything hanging, however it's disturbed" (jabs: [Jab; 6], seed: u8) {
  set_time_limit(120s)
  var world = new_world(40, 40, seed: seed)
  world.expect_settled()
  for jab in jabs {
    world.jab(jab)
    world.expect_settled()
    for _ in 0..12 {
      world.step(0.7)
      if world.changed is not none { world.expect_settled() }
    }
  }
}

// A step that makes any cell sound has to finish the darn that was planned, with none of it over a
// hole. One that ends a darn in any other way has to say so, and to count its wool as unpicked.
fn World.expect_whole_or_nothing(self, before: World) {
  (was, now) = (before.bench, @bench)
  if @patchwork.darn_count == before.patchwork.darn_count {
    expect now.cloth.spots().all(spot => was.cloth.is_sound(spot) or not now.cloth.is_sound(spot))
    expect now.sewn == was.sewn
    if before.mender.job is not none and @mender.job is none {
      expect report.activity(self) == unpicking and now.basket.drawn == now.sewn + now.unpicked
    }

    return
  }

  passes = before.plan().passes
  expect now.sewn - was.sewn == passes.sum(pass => pass.length())
  for pass in passes {
    expect [pass.from, pass.to].all(end => was.cloth.is_sound(before.spot_on(pass, end)))
    for step in pass.low()..=pass.high() {
      expect not now.cloth.is_hole(before.spot_on(pass, step))
    }
  }
}

test "only a whole darn mends anything, however it's disturbed" (jabs: [Jab; 6], seed: u8) {
  set_time_limit(120s)
  var world = new_world(40, 40, seed: seed)
  for k, jab in jabs {
    for turn in 0..4 + 4 * k {
      before = world
      if turn == 0 { world.jab(jab) } else { world.step(0.7) }
      world.expect_whole_or_nothing(before)
    }
  }
}

test "a new hole under a tail spoils the darn at once, even before that thread is laid" {
  // Only a cloth that's mostly old fabric gets long tails.
  var world = newly_planned(side: 80)
  passes = world.plan().passes
  world.work_until_laid(each(0, 3, passes.size))
  long = passes.max_by(pass => pass.length()) else panic("there are passes")
  tail = world.spot_on(long, long.low() + 1)
  expect not world.plan().patch.has(long.crossing(long.low() + 1))
  var thin = copy world
  thin.wear_to(tail, 1)
  thin.expect_finished_whole()
  world.wear_to(tail, 0)
  world.expect_spoiled()
}

fn distance_to(piece: Strand, place: Vec2) -> F32 {
  heading = (piece.to - piece.from).normalize_or_zero()
  along = shading.clamp((place - piece.from).dot(heading), 0, (piece.to - piece.from).length())
  (piece.from + heading * along - place).length()
}

// A place in a hole, in tenths of a cell from the middle of the thread that the needle is on.
type Tenths = Int where -70 <= it <= 70
data Slash { from: (Tenths, Tenths), to: (Tenths, Tenths)?, is_slow: Bool }

// A darn on this grain or at right angles to it, with about half of its warps laid.
fn half_warped(on: Grain) -> World {
  var world = sound_world(70, 70)
  middle = on.crossing_at(Spot { x: 35, y: 35 })
  hole = world.bench.cloth.spots().filter(spot => {
    at = on.crossing_at(spot)
    max((at.warp - middle.warp).abs(), (at.weft - middle.weft).abs()) <= 18
  })

  world.wear_cells(hole)
  world.work_until_planned()
  world.work_until_laid(world.plan().passes.count(pass => pass.role == :warp) / 2)
  world
}

test "a tear cuts any wool that it touches, and none that's six cells away, and a rub cuts none" (
  on: Grain,
  slashes: [Slash; 12],
) {
  set_time_limit(120s)
  begun = half_warped(on)
  darn = begun.bench.darn
  wool = stitches.Stitches.of(darn, begun.plan().patch).above
  last = darn.threads[darn.threads.size - 1].pass
  middle = stitches.place_along(darn.grain, last, F32(last.from + last.to) / 2)
  for slash in slashes {
    ends =
      [slash.from, slash.to else slash.from].map(((x, y)) => middle + vec2(F32(x), F32(y)) / 10)
    points = List.filled_by(201, k => ends[0].mix(ends[1], F32(k) / 200))
    gaps = wool.flat_map(piece => points.map(place => distance_to(piece, place) - piece.radius))
    for tool in [Tool.rub, :tear] {
      var world = copy begun
      world.stroke(tool, if slash.is_slow { points } else { ends })
      if tool == :tear and gaps.any(gap => gap <= 0) {
        world.expect_spoiled()
      } else if tool == :rub or gaps.all(gap => gap >= 5.5) {
        expect world.bench.unpicked == 0 and world.mender.job is not none
      }
    }
  }
}

test "a tear that's held still cuts a thread that's laid under it" {
  var world = half_warped(:upright)
  later = world.plan().passes[world.bench.darn.threads.size + 8]
  place = stitches.place_along(world.bench.darn.grain, later, F32(later.from + later.to) / 2)
  world.press(place, :tear)
  world.step(0.02, no_moths)
  expect world.bench.unpicked == 0
  world.finish_job()
  expect report.activity(world) == unpicking
}

test "wherever a thread could anchor, there's cloth or wool to see" (jabs: [Jab; 6], seed: u8) {
  set_time_limit(120s)
  var world = new_world(40, 40, seed: seed)
  for jab in jabs {
    world.jab(jab)
    world.run(15)
  }

  mended = world.bench.cloth
  for spot in mended.spots()
      .filter(spot => mended.is_sound(spot) and mended.at(spot).original == 0) {
    place = stage.place_of(spot) + stage.sag(stage.place_of(spot))
    near = world.patchwork.strands(Region { low: place, high: place }.grown(4))
    expect near.any(piece => distance_to(piece, place) < 0.8)
  }
}

// The page draws again only round `changed`, so a change anywhere else would leave a stale picture.
// On the bias, a darn can cover a cell that's one past those of its threads' ends.
fn World.expect_changes_noted(self, before: World) {
  nowhere = Region { low: everywhere.low, high: everywhere.low }
  noted = (@changed else nowhere).grown(1)
  for spot in @bench.cloth.spots().filter(spot => not noted.has(stage.place_of(spot))) {
    expect @bench.cloth.at(spot) == before.bench.cloth.at(spot)
  }

  left = Region { ..everywhere, high: vec2(noted.low.x - 1, 999) }
  right = Region { ..everywhere, low: vec2(noted.high.x + 1, -9) }
  above = Region { ..everywhere, high: vec2(999, noted.low.y - 1) }
  below = Region { ..everywhere, low: vec2(-9, noted.high.y + 1) }
  for side in [left, right, above, below] {
    expect @patchwork.strands(side) == before.patchwork.strands(side)
  }
}

test "the cloth and its darns change only where a step says so" (jabs: [Jab; 4], seed: u8) {
  set_time_limit(120s)
  var world = new_world(40, 40, seed: seed)
  for jab in jabs {
    for turn in 0..12 {
      before = world
      if turn == 0 { world.jab(jab) } else { world.step(0.7) }
      world.expect_changes_noted(before)
    }
  }
}

const chalk = Settings { tool: :chalk, has_moths: false }

// Its old holes have been darned.
fn sound_world(width: Side = 100, height: Side = 70, seed: Int = 1) -> World {
  var world = new_world(width, height, seed)
  world.run(90)
  expect survey.find_damage(world.bench.cloth) == []
  world
}

// Returns why no mark was made, if the page would say so.
fn World.draw(edit self, line: [Vec2], settings: Settings = chalk) -> Refusal? {
  @hold(:chalk, line)
  @lift(settings) catch why { return why }
  none
}

fn World.mark(edit self, line: [Vec2], settings: Settings = chalk) {
  count = @mender.marks.size
  expect @draw(line, settings) is none and @mender.marks.size == count + 1
}

fn World.tap(edit self, x: F32, y: F32) { expect @draw([vec2(x, y)]) is none }

// Lets time pass, and returns the darns that were finished. No step lays two threads of a small
// darn.
fn World.watch(edit self, seconds: Int, settings: Settings = chalk) -> List<Darn> {
  var darns = List<Darn>()
  for _ in 0..seconds * 50 {
    (darn, count) = (@bench.darn, @patchwork.darn_count)
    expect darn.threads.all(thread => is_anchored(@bench.cloth, darn.grain, thread.pass))
    @step(0.02, settings)
    if @patchwork.darn_count > count { darns.push(darn) }
  }

  darns
}

fn expect_as_chosen(darn: Darn, chosen: Settings) {
  expect darn.weave == chosen.weave and darn.grain == chosen.grain
  expect dyes_of(darn, :warp).map(dye => some(dye)) == [chosen.warp]
  expect dyes_of(darn, :weft).map(dye => some(dye)) == [chosen.weft]
}

// The darn covers these cells, and none that's more than two from them.
fn World.expect_shaped(self, darn: Darn, cells: [Spot]) {
  expect cells.all(spot => darn.covers(spot) and @bench.cloth.at(spot).strength == 1000)
  near = Set.of(cells.flat_map(spot => survey.disc(2)
    .map(((x, y)) => Spot { x: spot.x + x, y: spot.y + y })))
  expect @bench.cloth.spots().all(spot => near.has(spot) or not darn.covers(spot))
}

const poppy_twill = Settings {
  ..chalk,
  weave: :twill,
  grain: :upright,
  warp: :poppy,
  weft: :primrose,
}

test "a square round a thin place gets one darn, as it was chosen" {
  var world = sound_world()
  for spot in block(47, 12, 6, 6) { world.wear_to(spot, 600) }
  (cloth, count) = (world.bench.cloth, world.patchwork.darn_count)
  world.mark(loop_round(40, 5, 20, 20), poppy_twill)
  expect world.watch(1) == [] and world.bench.cloth == cloth
  [darn] = world.watch(40) else panic("there's one mark")
  expect_as_chosen(darn, poppy_twill)
  world.expect_shaped(darn, block(40, 5, 20, 20))
  expect report.tally(world).starts_with("{count + 1} darns")
}

// It's 40 cells wide, with a notch that's 14 wide and 12 deep.
const heart: List<Vec2> = [
  (0, 12), (7, 0), (14, 0), (20, 8), (20, 18), (0, 40), (-20, 18), (-20, 8), (-14, 0), (-7, 0),
].map(((x, y)) => vec2(F32(x) + 50.4, F32(y) + 10.3))

test "a heart's darn is a heart, on any bias" {
  set_time_limit(120s)
  var world = sound_world()
  grain = each(Grain.all.filter(on => not on.is_straight()))
  world.mark(heart, Settings { ..chalk, grain })
  cells = world.mender.marks[0].cells
  expect cells.has(Spot { x: 40, y: 12 }) and cells.has(Spot { x: 60, y: 12 })
  expect not cells.has(Spot { x: 50, y: 21 }) and cells.has(Spot { x: 50, y: 23 })
  [darn] = world.watch(30) else panic("there's one mark")
  expect darn.grain == grain and not darn.covers(Spot { x: 50, y: 16 })
  world.expect_shaped(darn, cells.keys())
}

test "a figure of eight gets one darn, over both lobes" {
  var world = sound_world()
  world.mark([vec2(20.3, 10), vec2(60.3, 30), vec2(60.3, 10), vec2(20.3, 30)])
  cells = world.mender.marks[0].cells.keys()
  expect cells.count(spot => spot.x < 40) > 180 and cells.count(spot => spot.x > 40) > 180
  [darn] = world.watch(30) else panic("there's one mark")
  world.expect_shaped(darn, cells)
}

test "a loop on the table, right round the cloth, gets one darn over all but the hem" {
  set_time_limit(120s)
  var world = sound_world(width: 50, height: 40)
  world.mark(loop_round(-3, -3, 56, 46), Settings { ..chalk, grain: each(Grain.all) })
  [darn] = world.watch(30) else panic("there's one mark")
  world.expect_shaped(darn, block(3, 3, 44, 34))
}

test "a darn takes in the whole of a hole that its mark's side runs through" {
  set_time_limit(120s)
  var world = sound_world()
  hole = block(26, 20, 8, 8)
  for spot in hole { world.wear_to(spot, 0) }
  world.mark(loop_round(30, 10, 30, 30), Settings { ..chalk, grain: each(Grain.all) })
  [darn] = world.watch(30) else panic("there's one mark")
  world.expect_shaped(darn, block(30, 10, 30, 30) + hole)
}

test "the chalk wears nothing and cuts nothing, however long it's held on the darn in hand" {
  var world = new_world()
  var twin = copy world
  world.press(vec2(52, 38), :chalk)
  for k in 0..100 {
    world.hand.drag(vec2(45 + F32(k % 15), 38))
    world.step(0.1, chalk)
    twin.step(0.1, chalk)
    expect world.bench == twin.bench and not world.hand.is_busy()
  }

  expect not world.is_touched
}

test "a moth that's on its way turns back from the chalk, and one that has landed finishes" {
  var early = sound_world()
  while early.moths.all == [] { early.step(0.1) }
  var late = copy early
  while late.moths.all[0].errand != :feeding { late.step(0.1) }
  var turning = copy early
  Moth { at, goal, .. } = early.moths.all[0]
  for _ in 0..50 {
    turning.step(0.1, Settings { tool: :chalk })
    expect turning.moths.all.all(moth => (moth.at - goal).length() > (at - goal).length() - 5)
  }

  cloth = early.bench.cloth
  for world in [early, late] {
    var watched = copy world
    expect watched.watch(30, Settings { tool: :chalk }) == [] and watched.moths.all == []
    expect (watched.bench.cloth == cloth) == (world.moths.all[0].errand == :arriving)
  }
}

// A sound cloth with a tear at the top left, which the mender has begun on.
fn begun_on_tear() -> World {
  var world = sound_world()
  world.stroke(:tear, [vec2(12, 12), vec2(20, 12)])
  while world.bench.darn.threads.size < 4 { world.step(0.1, no_moths) }
  world
}

test "marks follow the darn in hand with their own choices, and holes wait until Rub is chosen" {
  var world = begun_on_tear()
  world.stroke(:tear, [vec2(12, 55), vec2(20, 55)])
  chosen = [
    poppy_twill,
    Settings { ..chalk, weave: :basket, grain: :rising_37, warp: :mint, weft: :sky },
    Settings { ..chalk, weave: :goose_eye, grain: :across, warp: :indigo, weft: :indigo },
  ]

  for k, settings in chosen { world.mark(loop_round(80 - 15 * k, 30, 8, 8), settings) }
  later = Settings { ..chalk, weave: :chevron, grain: :falling_16, warp: :fern, weft: :lilac }
  darns = world.watch(70, later)
  expect darns.size == 4 and darns[0].covers(Spot { x: 16, y: 12 }) and world.bench.unpicked == 0
  for k, settings in chosen {
    expect_as_chosen(darns[k + 1], settings)
    world.expect_shaped(darns[k + 1], block(80 - 15 * k, 30, 8, 8))
  }

  for _ in 0..200 {
    world.step(0.2, Settings { ..later, has_moths: true })
    expect report.activity(world, tool: :chalk) == "Waiting for your chalk"
      and world.moths.all == []
  }

  expect survey.find_damage(world.bench.cloth).size == 1
  [own] = world.watch(30, Settings { ..later, tool: :rub }) else panic("there's one hole")
  expect survey.find_damage(world.bench.cloth) == []

  // The mender's own repair takes the weave, and none of the other choices.
  expect own.weave == :chevron and own.grain == :upright
  expect not dyes_of(own, :warp).has(:fern) and not dyes_of(own, :weft).has(:lilac)
}

fn World.has_ball_of(self, dye: Dye) -> Bool { @bench.basket.scraps.any(scrap => scrap.dye == dye) }

test "a large mark takes several balls of its wool, which resumes when a touched ball runs out" {
  set_time_limit(120s)
  var world = sound_world(width: 110), seed = 1
  while world.has_ball_of(:cobalt) {
    seed += 1
    world = sound_world(width: 110, seed: seed)
  }

  supplied = world.bench.basket.supplied
  world.mark(loop_round(5, 5, 100, 60), Settings { ..poppy_twill, warp: :cobalt, weft: :rose })
  while world.bench.darn.threads.size < 100 + 30 { world.step(0.02, chalk) }
  expect world.bench.basket.supplied - supplied > 3 * 1500

  scraps = world.bench.basket.scraps
  slot = scraps.find_where(scrap => scrap.dye is not :cobalt | :rose and scrap.length > 202)
    else panic("the other balls have some wool")
  world.press(world.stage.home_of(slot), :chalk)
  [darn] = world.watch(20) else panic("there's one mark")

  // Each weft is 101 cells long.
  touched = scraps[slot].length / 101
  expect darn.threads.map(thread => thread.dye)
    == List.filled(100, Dye.cobalt)
      + List.filled(30, Dye.rose)
      + List.filled(touched, scraps[slot].dye)
      + List.filled(30 - touched, Dye.rose)

  basket = world.bench.basket
  expect basket.supplied
    == basket.scraps.sum(scrap => scrap.length) + world.bench.sewn + basket.offcuts
  expect world.balls.map(ball => ball.color)
    == basket.scraps.map(scrap => shading.srgb(scrap.dye.color))
}

fn World.weave_half(edit self) {
  while @mender.job is none or 4 * @bench.darn.threads.size < 3 * @bench.planned.size {
    @step(0.05, chalk)
  }
}

// The threads of this darn have just come away.
fn World.expect_unpicked(self, darn: Darn) {
  expect @bench.darn.threads == [] and report.activity(self, tool: :chalk) == unpicking
  color = stitches.whole_thread(darn.grain, darn.threads[0]).color
  expect @lint.strands().any(piece => piece.color == color)
}

test "a mark takes over from the mender's darn, outlasts a cut, and is rubbed out by a tap" {
  var world = begun_on_tear()
  (count, own) = (world.patchwork.darn_count, world.bench.darn)
  world.mark(loop_round(5, 5, 24, 16), poppy_twill)
  world.expect_unpicked(own)
  world.mark(loop_round(60, 40, 8, 8))
  world.weave_half()
  first = world.bench.darn
  expect_as_chosen(first, poppy_twill)
  expect report.activity(world, tool: :chalk) == "Weaving primrose in twill"

  world.stroke(:tear, [vec2(16, 10), vec2(16, 14)])
  world.expect_unpicked(first)
  world.weave_half()
  second = world.bench.darn
  expect_as_chosen(second, poppy_twill)

  world.tap(16, 12)
  world.expect_unpicked(second)
  [darn] = world.watch(30) else panic("there's one mark left")
  world.expect_shaped(darn, block(60, 40, 8, 8))
  expect world.patchwork.darn_count == count + 1 and world.strength_at(vec2(16, 12)) == 0
  expect world.bench.unpicked == own.wool() + first.wool() + second.wool()
}

test "a loop round 15 cells or round bare table is too small, and one round 16 is darned" {
  var world = sound_world()
  for line in [loop_round(10, 10, 3, 5), loop_round(-30, 5, 25, 40), loop_round(-5, -5, 11, 13)] {
    expect world.draw(line) == Refusal.too_small
  }

  expect world.mender.marks == [] and not world.is_touched
  world.mark(loop_round(10, 10, 4, 4))
  expect world.is_touched
  [darn] = world.watch(20) else panic("there's one mark")
  world.expect_shaped(darn, block(10, 10, 4, 4))
}

test "a sixth mark changes nothing, until a tap has rubbed out the newest mark under it" {
  var world = sound_world()
  for x in [10, 30, 35, 60, 80] { world.mark(loop_round(x, 10, 8, 8)) }
  world.weave_half()
  before = world
  expect world.draw(loop_round(10, 40, 8, 8)) == Refusal.too_many
  world.tap(50, 50)
  expect world.mender.marks == before.mender.marks and world.bench == before.bench

  world.tap(36, 12)
  expect world.mender.marks.map(kept => kept.cells.key_at(0).x) == [10, 30, 60, 80]
  expect world.bench == before.bench
  world.mark(loop_round(10, 40, 8, 8))
  expect world.watch(60).size == 5
}

test "a sixth mark doesn't spoil the mender's own darn" {
  var world = begun_on_tear()
  for x in [10, 25, 40, 55, 70] { world.mark(loop_round(x, 40, 8, 8)) }
  expect world.draw(loop_round(5, 5, 24, 16)) == Refusal.too_many
  expect world.bench.unpicked == 0 and world.bench.darn.threads != []
}

test "a press is a tap until it strays over two cells, even if it comes back" {
  var world = sound_world()
  world.mark(loop_round(10, 10, 12, 12))
  expect world.draw([vec2(15, 15), vec2(17.1, 15), vec2(15, 15)]) == Refusal.too_small
  expect world.mender.marks.size == 1
  expect world.draw([vec2(15, 15), vec2(17, 15), vec2(13, 15), vec2(15, 17)]) is none
  expect world.mender.marks == []
}

type Deed = jab(Jab) | draw(corners: [(Place, Place); 4], choices: Choices) | tap(Place, Place)

// Only a jab takes any time.
fn World.perform(edit self, deed: Deed, seconds: F32 = 0.02) {
  match deed {
    :jab(jab) => @jab(jab, seconds)
    :tap(x, y) => @tap(F32(x), F32(y))
    :draw(corners, Choices { weave, grain, warp, weft }) => {
      line = corners.map(((x, y)) => vec2(F32(x), F32(y)) * 1.3 - 6)
      _ = @draw(line, Settings { ..chalk, weave, grain, warp, weft })
    }
  }
}

// Takes a step. A mark may go only if it was the first, and its darn has just been finished.
fn World.step_through_marks(edit self, settings: Settings) {
  before = copy self
  @step(0.7, settings)
  @expect_whole_or_nothing(before)
  @expect_changes_noted(before)
  if @changed is not none { @expect_settled() }
  if @patchwork.darn_count == before.patchwork.darn_count or not before.mender.has_mark_in_hand() {
    expect @mender.marks == before.mender.marks
    return
  }

  Mark { cells, choices, .. } = before.mender.marks[0]
  expect @mender.marks == before.mender.marks[1..]
  expect cells.all(
    spot => @bench.cloth.at(spot).strength == 1000 and @bench.cloth.at(spot).is_darned
  )
  expect choices.weave is none or choices.weave == before.bench.darn.weave
  expect choices.grain is none or choices.grain == before.bench.darn.grain
}

test "once the viewer stops, every mark is darned, and then every hole when Chalk is put down" (
  deeds: [(Deed, u8); 7],
  seed: u8,
) {
  set_time_limit(240s)
  var world = new_world(40, 40, seed: seed)
  for (deed, pause) in deeds {
    world.perform(deed)
    for _ in 0..pause % 8 { world.step_through_marks(no_moths) }
  }

  // Six darns take under 30 seconds each, and one may yet be spoiled by a lost anchor.
  for _ in 0..300 {
    if world.mender.marks != [] { world.step_through_marks(chalk) }
  }

  expect world.mender.marks == []
  for _ in 0..10 {
    if survey.find_damage(world.bench.cloth) != [] { world.run(30) }
  }

  expect survey.find_damage(world.bench.cloth) == []
}

// A step that takes no time, as when "Take out" is pressed.
fn World.press_take_out(edit self) { @step(0, chalk, takes_out: true) }

// Marks a loop, and waits until it's darned and the air is clear.
fn World.darn_loop(edit self, line: [Vec2], settings: Settings = chalk) {
  @mark(line, settings)
  while @mender.marks != [] { @step(0.2, chalk) }
  @lint.step(3)
}

// The cloth is the same in strength and in looks, and so is its tally.
fn World.expect_same_cloth(self, other: World) {
  expect @bench.cloth == other.bench.cloth
  expect @patchwork.strands(everywhere) == other.patchwork.strands(everywhere)
  expect report.tally(self) == report.tally(other) and @bench.sewn == other.bench.sewn
}

const square_loop = loop_round(40, 5, 20, 20)

test "a square that's taken out leaves the cloth and the tally as they were, and the balls as they are" {
  var world = sound_world()
  before = world
  world.darn_loop(square_loop)
  darned = world
  expect report.tally(darned) != report.tally(before)
  world.press_take_out()
  world.expect_same_cloth(before)
  world.expect_changes_noted(darned)
  expect world.watch(10) == [] and world.mender.marks == []
  expect world.bench.basket == darned.bench.basket
  for slot, ball in world.balls {
    expect ball.color == darned.balls[slot].color
    expect ball.radius() <= darned.balls[slot].radius()
  }
}

test "each thread of a darn that's taken out comes away from where it lay, on its own grain" {
  var world = sound_world()
  world.darn_loop(square_loop, Settings { ..poppy_twill, grain: :falling_37 })
  gone = world.bench.last?.darn else panic("it was waited for")
  world.mark(loop_round(10, 40, 8, 8), poppy_twill)
  world.weave_half()
  world.lint.step(3)
  world.press_take_out()

  adrift = world.lint.strands()
  for thread in gone.threads {
    whole = stitches.whole_thread(:falling_37, thread)
    middle = whole.from.mix(whole.to, 0.5)
    expect adrift.any(piece => piece.color == whole.color and distance_to(piece, middle) < 1)
  }

  world.lint.step(2.5)
  expect world.lint.strands() == []
}

test "a hole and a thin place come back as they were, and stay so until Rub is chosen" {
  var world = sound_world()
  hole = survey.disc(4).map(((x, y)) => Spot { x: 46 + x, y: 12 + y }).filter(spot => spot.x < 50)
  for spot in hole { world.wear_to(spot, 0) }
  for spot in block(54, 19, 4, 4) { world.wear_to(spot, 600) }
  before = world
  world.darn_loop(square_loop)
  expect survey.find_damage(world.bench.cloth) == []
  world.press_take_out()
  expect world.watch(20) == [] and world.strength_at(vec2(55, 20)) == 600
  world.expect_same_cloth(before)
  expect world.watch(30, no_moths).size == 1
  expect hole.all(spot => world.bench.cloth.is_sound(spot))
}

test "of three darns on one square only the last comes out, and then a fourth can" {
  var world = sound_world()
  for dye in [Dye.poppy, :cobalt] {
    world.darn_loop(square_loop, Settings { ..chalk, warp: dye, weft: dye })
  }

  cobalt = world
  for dye in [Dye.lime, :rose] {
    world.darn_loop(square_loop, Settings { ..chalk, warp: dye, weft: dye })
    expect world.patchwork.can_take_out()
    expect world.patchwork.darn_count == cobalt.patchwork.darn_count + 1
    world.press_take_out()
    world.expect_same_cloth(cobalt)
    expect not world.patchwork.can_take_out()

    _ = world.watch(3)
    before = world
    world.press_take_out()
    world.expect_same_cloth(before)
    expect world.bench == before.bench and world.changed is none and world.lint.strands() == []
  }
}

test "wear on a darn stays when it's taken out, unless the cloth beneath was weaker" {
  var world = sound_world()
  for spot in block(47, 12, 6, 6) { world.wear_to(spot, 600) }
  world.darn_loop(square_loop)
  places = [vec2(42, 7), vec2(48, 13), vec2(51, 16)]
  for k, strength in [800, 800, 400] { world.wear_to(stage.spot_at(places[k]), strength) }
  world.press_take_out()
  expect places.map(place => world.strength_at(place)) == [800, 600, 400]
  expect places.map(place => world.bench.cloth.at(stage.spot_at(place)).original) == [800, 600, 400]
}

test "earlier darns show again with the wear that they've had since, under the last or elsewhere" {
  var world = sound_world()
  for _ in 0..2 { world.darn_loop(square_loop) }
  var never_darned = copy world
  world.darn_loop(square_loop)
  for (tool, path) in [
    (Tool.rub, [vec2(35, 10), vec2(65, 10)]),
    (Tool.tear, [vec2(45, 20), vec2(55, 20)]),
    (Tool.rub, [vec2(15, 21), vec2(30, 21)]),
  ] {
    world.stroke(tool, path)
    never_darned.stroke(tool, path)
  }

  world.press_take_out()
  world.expect_same_cloth(never_darned)
}

test "taking out a darn leaves the one in hand its threads, and waiting marks their turns" {
  var world = sound_world(width: 110)
  before = world
  world.darn_loop(loop_round(5, 5, 10, 10))
  lefts = [45, 65, 85]
  for x in lefts { world.mark(loop_round(x, 5, 10, 10)) }
  world.weave_half()
  (in_hand, marks) = (world.bench.darn, world.mender.marks)
  world.press_take_out()
  world.expect_same_cloth(before)
  expect world.bench.darn == in_hand and world.mender.marks == marks

  darns = world.watch(60)
  expect darns.size == 3 and darns[0].threads[..in_hand.threads.size] == in_hand.threads
  for k, x in lefts { world.expect_shaped(darns[k], block(x, 5, 10, 10)) }
  expect world.patchwork.darn_count == before.patchwork.darn_count + 3
}

const taking_out = "Taking out the last darn"

// Lets time pass for as long as the bar says this, and returns the hundredths of a second.
fn World.hundredths_of(edit self, words: Str, pace: Int = 1) -> Int {
  var hundredths = 0
  while report.activity(self, tool: :chalk) == words {
    @step(0.01, Settings { ..chalk, pace })
    hundredths += 1
  }

  hundredths
}

test "the bar tells of taking out for a second at 1×, and not at all if there's nothing to take" {
  var world = sound_world()
  pace = each(1, 10)
  world.step(0.1, Settings { ..chalk, pace }, takes_out: true)
  expect 100 / pace <= world.hundredths_of(taking_out, pace: pace) <= 100 / pace + 1
  world.press_take_out()
  expect report.activity(world, tool: :chalk) == "Waiting for your chalk"
}

test "the needle goes on while the bar tells of taking out" {
  var world = sound_world()
  world.mark(square_loop)
  world.weave_half()
  var unpressed = copy world
  world.press_take_out()
  for _ in 0..4 {
    world.step(0.2, chalk)
    unpressed.step(0.2, chalk)
    expect report.activity(world) == taking_out and world.mender.job == unpressed.mender.job
  }
}

// A square has been darned over a hole, and the darn in hand has its left side anchored there.
fn anchored_in_last() -> World {
  var world = sound_world()
  for spot in block(44, 9, 12, 12) { world.wear_to(spot, 0) }
  world.darn_loop(square_loop)
  world.mark(loop_round(52, 12, 16, 6), poppy_twill)
  world.weave_half()
  world
}

test "a darn in hand that was anchored in the one taken out is spoiled, and begun again past the hole" {
  var world = anchored_in_last()
  in_hand = world.bench.darn
  world.lint.step(3)
  world.press_take_out()
  expect world.hundredths_of(taking_out) is 100 | 101
  world.expect_unpicked(in_hand)
  expect world.hundredths_of(unpicking) is 99 | 100
  [darn] = world.watch(40) else panic("there's one mark")
  world.expect_shaped(darn, block(52, 12, 16, 6) + block(44, 9, 12, 12))
}

test "a piece that hung only by the darn falls out with it" {
  var world = sound_world()
  for spot in block(44, 9, 12, 4) { world.wear_to(spot, 0) }
  world.darn_loop(loop_round(42, 7, 16, 8))
  world.stroke(:tear, [vec2(44, 11), vec2(44, 25), vec2(55, 25), vec2(55, 11)])
  expect world.strength_at(vec2(50, 18)) == 1000
  before = world
  world.press_take_out()
  expect world.strength_at(vec2(50, 18)) == 0
  world.expect_settled()
  world.expect_changes_noted(before)
}

test "a new cloth's darn can be taken out, which leaves the cloth as it was and counts as a touch" {
  // The old wear cuts off a cell of each of these but the first.
  (width, height) = each((100, 70), (44, 92), (57, 90), (72, 45), (83, 152), (118, 99))
  var world = new_world(width, height)
  beneath = world.bench.last?.beneath else panic("a cloth opens with a darn")
  world.press_take_out()
  expect world.bench.cloth == beneath and world.patchwork.strands(everywhere) == []
  expect report.tally(world).starts_with("0 darns · 0.0 m of wool") and world.is_touched
}

// A slow model of the finished darns. `wools` has the length of each that counts, and `last` is the
// one that can be taken out, with the world as it was just before.
type Ledger { wools: List<Int>, last: (Darn, World)? = none }

fn Ledger.step(edit self, edit world: World) {
  before = world
  world.step(0.7, no_moths)
  if world.bench.sewn > before.bench.sewn {
    @wools.push(before.plan().passes.sum(pass => pass.length()))
    @last = (darn_of(before.plan()), before)
  }
}

fn Ledger.take_out(edit self, edit world: World) {
  darned = world
  world.changed = none
  world.take_out()
  expect world.mender.marks == darned.mender.marks and world.bench.basket == darned.bench.basket
  (darn, earlier) = @last.take() else return world.expect_same_cloth(darned)
  _ = @wools.pop()

  var wanted = copy darned.bench.cloth
  for spot in wanted.spots().filter(spot => darn.covers(spot)) {
    wanted.wear(spot, max(wanted.at(spot).strength - earlier.bench.cloth.at(spot).strength, 0))
  }

  for spot in survey.find_islands(wanted) { wanted.wear(spot, 1000) }
  for spot in wanted.spots() {
    is_darned = earlier.bench.cloth.at(spot).is_darned
    expect world.bench.cloth.at(spot) == Cell { ..wanted.at(spot), is_darned }
  }

  var left = copy earlier.patchwork
  _ = left.wear(wanted)
  expect world.patchwork.strands(everywhere) == left.strands(everywhere)
  world.expect_changes_noted(darned)
  world.expect_settled()
}

test "taking out agrees with a slow ledger, among any strokes, marks and taps" (
  deeds: [(Deed, u8, Bool); 8],
  seed: u8,
) {
  set_time_limit(240s)
  var world = new_world(40, 40, seed: seed)
  world.press_take_out()
  var ledger = Ledger { wools: [] }
  for (deed, pause, takes_out) in deeds {
    for _ in 0..pause % 32 + 8 { ledger.step(edit world) }

    // No time passes, so no darn is finished behind the ledger's back.
    world.perform(deed, seconds: 0)
    if takes_out { ledger.take_out(edit world) }
    expect (world.patchwork.darn_count, world.bench.sewn) == (ledger.wools.size, ledger.wools.sum())
    expect world.patchwork.can_take_out() == (ledger.last is not none)
  }

  for _ in 0..20 {
    if world.mender.marks != [] or survey.find_damage(world.bench.cloth) != [] { world.run(30) }
  }

  expect world.mender.marks == [] and survey.find_damage(world.bench.cloth) == []
}

// A cloth of 125 by 72 cells, whose next darn is a large one: a mark's, or that of a zigzag tear.
fn with_large_darn(is_marked: Bool, seed: Int) -> World {
  var world = sound_world(width: 125, height: 72, seed: seed)
  if is_marked {
    world.mark(loop_round(22, 11, 80, 50))
  } else {
    world.stroke(:tear, [vec2(8, 8), vec2(116, 22), vec2(8, 36), vec2(116, 50), vec2(8, 64)])
  }

  while world.mender.job is none { world.step(0.1) }
  expect world.bench.planned.size > 120
  world
}

test "with the moths about, a large darn is finished within 30 seconds and is never unpicked" {
  set_time_limit(120s)
  var world = with_large_darn(each(true, false), each(1..=10))
  darns = world.patchwork.darn_count
  for _ in 0..300 {
    world.step(0.1)
    expect world.bench.unpicked == 0 and report.activity(world) != unpicking
  }

  expect world.patchwork.darn_count == darns + 1
}

test "with the moths about, a tear through a large darn's threads still unpicks it" {
  set_time_limit(120s)
  var world = with_large_darn(each(true, false), 1)
  for _ in 0..100 { world.step(0.1) }
  darn = world.bench.darn
  whole = stitches.whole_thread(darn.grain, darn.threads[darn.threads.size / 2])
  world.stroke(:tear, [whole.from.mix(whole.to, 0.5)])
  world.expect_unpicked(darn)
}

test "no darn that's begun after the viewer stops is spoiled, whatever the moths do" (
  deeds: [Deed; 4],
  seed: u16,
) {
  set_time_limit(240s)
  var world = new_world(40, 40, seed: seed)
  for deed in deeds { world.perform(deed) }
  while world.mender.job is not none or world.mender.is_unpicking() { world.step(0.5) }
  for _ in 0..180 {
    world.step(0.5)
    expect report.activity(world) != unpicking
  }
}

test "a new cloth that's only watched has no darn spoiled, and is under 10% old in twenty minutes" {
  set_time_limit(240s)
  pace = each(1, 3, 10)
  var world = new_world(125, 72, seed: pace)
  for _ in 0..20 * 60 * 10 / pace {
    world.step(0.1, Settings { pace })
    expect report.activity(world) != unpicking
  }

  expect world.bench.cloth.original_percent() < 10
}

test "a moth is refused an anchor or a tail, laid or not, and a ring that would cut the darn loose" {
  var world = newly_planned(side: 80)
  passes = world.plan().passes
  world.work_until_laid(each(0, 3, passes.size))
  long = passes.max_by(pass => pass.length()) else panic("there are passes")
  last = passes[passes.size - 1]
  ring = block(10, 10, 60, 60).filter(spot => spot.x is 10 | 69 or spot.y is 10 | 69)
  before = world.bench
  for spot in [world.spot_on(passes[0], passes[0].from), world.spot_on(last, last.to)] {
    expect not world.feed_moth(scuffs_of([spot], 1))
  }

  expect not world.feed_moth(scuffs_of([world.spot_on(long, long.low() + 1)]))
  expect not world.feed_moth(scuffs_of(ring)) and world.bench == before

  // A ring with a gap leaves the darn hanging by a cell, which is then kept.
  expect world.feed_moth(scuffs_of(ring.filter(spot => spot != ring[30])))
  expect not world.feed_moth(scuffs_of([ring[30]]))
  world.finish_job()
  expect world.bench.unpicked == 0 and world.bench.sewn > before.sewn
}

test "beside the darn in hand and under its weaving, a moth wears what any wear would" {
  var world = with_large_darn(true, 1)
  world.work_until_laid(20)
  var worn = copy world
  x = each(5, 50)
  ring = block(x, 30, 9, 9).filter(spot => spot.x - x is 0 | 8 or spot.y is 30 | 38)
  worn.wear_cells(ring)
  expect world.feed_moth(scuffs_of(ring)) and world.bench == worn.bench
  expect world.bench.cloth.is_hole(Spot { x: x + 4, y: 34 }) and world.bench.unpicked == 0
}

test "a moth that's refused flies away, and others feed while the same darn is in hand" {
  set_time_limit(120s)
  var fed = 0, refused = 0
  for seed in 1..=6 {
    var world = with_large_darn(true, seed)
    while world.mender.job is not none {
      // These moths go where the world's do, and aren't refused anything.
      var free = copy world.moths
      meals = free.step(0.1, [world.needle.pose.eye])
      cloth = world.bench.cloth
      world.step_moths(0.1, Settings {})
      if meals is [meal] and free.all[meal.moth].errand == :feeding {
        has_left = world.moths.all[meal.moth].errand == :leaving
        if has_left {
          expect world.bench.cloth == cloth
          refused += 1
        } else {
          expect meal.scuffs.all(scuff => {
            now = world.bench.cloth.at(scuff.spot).strength
            now == 0 or now < cloth.at(scuff.spot).strength or not cloth.can_wear(scuff.spot)
          })

          fed += 1
        }
      }

      world.work(0.1, none)
    }
  }

  expect fed > 50 and refused > 1
}
