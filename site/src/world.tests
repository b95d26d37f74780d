// Helpers that the tests of several of the world's parts share. The tests are in world/, beside
// those parts.
import ./helpers { scuffs_of }
import ./mending/mark { Refusal }
import ./report
import ./rules/cloth { Side, Strength }
import ./rules/darn { is_anchored }
import ./rules/grain { Pass }

// A place that the cloth's old wear leaves alone.
const clear = vec2(50, 12)

const everywhere = Region { low: vec2(-9, -9), high: vec2(999, 999) }

const no_moths = Settings { has_moths: false }

const chalk = Settings { tool: :chalk, has_moths: false }

const poppy_twill = Choices { weave: :twill, grain: :upright, warp: :poppy, weft: :primrose }

const unpicking = "Unpicking a spoiled darn"

// Worlds to start from.

fn new_world(width: Side = 100, height: Side = 70, seed: Int = 1) -> World {
  World(Stage { width, height }, 0, seed)
}

// Its old holes have been darned.
fn sound_world(width: Side = 100, height: Side = 70, seed: Int = 1) -> World {
  var world = new_world(width, height, seed)
  world.run(90)
  expect survey.find_damage(world.bench.cloth) == []
  world
}

// A world with one square hole, whose darn has just been planned.
fn newly_planned(side: Side = 40, radius: Int = 6, weave: Weave? = none) -> World {
  var world = sound_world(side, side)
  square = world.bench.cloth.spots()
    .filter(spot => max((spot.x - side / 2).abs(), (spot.y - side / 2).abs()) <= radius)
  world.wear_cells(square)
  world.work_until_planned(weave)
  world
}

// The same, once the darn has all of its threads but isn't yet finished.
fn nearly_darned(side: Side = 40, radius: Int = 6, weave: Weave? = none) -> World {
  var world = newly_planned(side: side, radius: radius, weave: weave)
  world.work_until_laid(world.plan().passes.size)
  world
}

// Letting time pass.

fn World.run(edit self, seconds: Int) {
  for _ in 0..seconds * 5 { @step(0.2, no_moths) }
}

// Lets time pass, and returns the darns that were finished. No step lays two threads of a small
// darn.
fn World.watch(edit self, seconds: Int, settings: Settings = chalk) -> List<Darn> {
  var darns = List<Darn>()
  for _ in 0..seconds * 50 {
    (darn, count) = (@bench.darn, @patchwork.darn_count)
    expect darn.threads.all(thread => is_anchored(@bench.cloth, darn.grain, thread.pass))
    @step(0.02, settings)
    if @patchwork.darn_count > count { darns.push(darn) }
  }

  darns
}

fn World.work_until_planned(edit self, weave: Weave? = none) {
  while @mender.job is none { @step_darning(0.01, weave) }
}

fn World.work_until_laid(edit self, count: Int) {
  while @bench.darn.threads.size < count {
    @step_darning(0.01, none)
    expect @mender.job is not none
  }
}

fn World.weave_half(edit self) {
  while @mender.job is none or 4 * @bench.darn.threads.size < 3 * @bench.planned.size {
    @step(0.05, chalk)
  }
}

fn World.finish_job(edit self) {
  while @mender.job is not none { @step(0.05, no_moths) }
}

// Wearing and chalking the cloth.

fn World.wear_cells(edit self, spots: [Spot], amount: Strength = 1000) {
  @take_harm(Harm { scuffs: scuffs_of(spots, amount) })
}

fn World.wear_to(edit self, spot: Spot, strength: Strength) {
  @wear_cells([spot], @bench.cloth.at(spot).strength - strength)
}

// Presses the tool at the first place, even if a ball is there, and drags it through the rest.
fn World.hold(edit self, tool: Tool, path: [Vec2]) {
  @hand.press(path[0], tool)
  for place in path[1..] { @drag(place) }
}

// A whole stroke of Rub or Tear, and the step in which it's felt.
fn World.stroke(edit self, tool: Tool, path: [Vec2], seconds: F32 = 0.02) {
  @hold(tool, path)
  @complete_stroke(Choices {})
  @step(seconds)
}

// Returns why no mark was made, if the page would say so.
fn World.draw(edit self, line: [Vec2], choices: Choices = Choices {}) -> Refusal? {
  @hold(:chalk, line)
  @complete_stroke(choices) catch why { return why }
  none
}

fn World.mark(edit self, line: [Vec2], choices: Choices = Choices {}) {
  count = @mender.marks.size
  expect @draw(line, choices) is none and @mender.marks.size == count + 1
}

fn World.tap(edit self, x: F32, y: F32) { expect @draw([vec2(x, y)]) is none }

// What a generated test may do.

// The tools that wear the cloth.
type Harsh = Tool where it != :chalk

// A short stroke on the cloth, which is likely to catch a darn while it's in hand.
type Place = Int where 4 <= it < 36
type Nudge = Int where -9 <= it <= 9
data Jab { tool: Harsh, x: Place, y: Place, right: Nudge, down: Nudge }

fn World.jab(edit self, jab: Jab, seconds: F32 = 0.02) {
  from = vec2(F32(jab.x), F32(jab.y))
  @stroke(jab.tool, [from, from + vec2(F32(jab.right), F32(jab.down))], seconds)
}

type Deed = jab(Jab) | draw(corners: [(Place, Place); 4], choices: Choices) | tap(Place, Place)

// Only a jab takes any time.
fn World.perform(edit self, deed: Deed, seconds: F32 = 0.02) {
  match deed {
    :jab(jab) => @jab(jab, seconds)
    :tap(x, y) => @tap(F32(x), F32(y))
    :draw(corners, choices) => {
      line = corners.map(((x, y)) => vec2(F32(x), F32(y)) * 1.3 - 6)
      _ = @draw(line, choices)
    }
  }
}

// Questions.

fn World.plan(self) -> Plan { @mender.job?.plan else panic("there's no darn in hand") }

fn World.spot_on(self, pass: Pass, step: Int) -> Spot {
  @bench.darn.grain.spot_of(pass.crossing(step))
}

fn World.strength_at(self, place: Vec2) -> Int { @bench.cloth.at(stage.spot_at(place)).strength }

fn World.strands_near(self, place: Vec2) -> Int {
  @patchwork.strands(everywhere)
    .count(piece => (piece.from.mix(piece.to, 0.5) - place).length() < 1.5)
}

fn distance_to(piece: Strand, place: Vec2) -> F32 {
  heading = (piece.to - piece.from).normalize_or_zero()
  along = shading.clamp((place - piece.from).dot(heading), 0, (piece.to - piece.from).length())
  (piece.from + heading * along - place).length()
}

// Checks.

// Nothing is left hanging, so a scuff on the hem's corner has nothing to bring down.
fn World.expect_settled(self) {
  expect survey.find_islands(@bench.cloth) == []
  var scuffed = copy self
  scuffed.wear_cells([Spot { x: 0, y: 0 }])
  expect scuffed.patchwork.strands(everywhere) == @patchwork.strands(everywhere)
}

// The page draws again only round `changed`, so a change anywhere else would leave a stale picture.
// On the bias, a darn can cover a cell that's one past those of its threads' ends.
fn World.expect_changes_noted(self, before: World) {
  nowhere = Region { low: everywhere.low, high: everywhere.low }
  noted = (@changed else nowhere).grown(1)
  for spot in @bench.cloth.spots().filter(spot => not noted.has(stage.place_of(spot))) {
    expect @bench.cloth.at(spot) == before.bench.cloth.at(spot)
  }

  left = Region { ..everywhere, high: vec2(noted.low.x - 1, 999) }
  right = Region { ..everywhere, low: vec2(noted.high.x + 1, -9) }
  above = Region { ..everywhere, high: vec2(999, noted.low.y - 1) }
  below = Region { ..everywhere, low: vec2(-9, noted.high.y + 1) }
  for side in [left, right, above, below] {
    expect @patchwork.strands(side) == before.patchwork.strands(side)
  }
}

// A step that makes any cell sound has to finish the darn that was planned, with none of it over a
// hole. One that ends a darn in any other way has to say so, and to count its wool as unpicked.
fn World.expect_whole_or_nothing(self, before: World) {
  (was, now) = (before.bench, @bench)
  if @patchwork.darn_count == before.patchwork.darn_count {
    expect now.cloth.spots().all(spot => was.cloth.is_sound(spot) or not now.cloth.is_sound(spot))
    expect now.sewn == was.sewn
    if before.mender.job is not none and @mender.job is none {
      expect report.activity(self) == unpicking and now.basket.drawn == now.sewn + now.unpicked
    }

    return
  }

  passes = before.plan().passes
  expect now.sewn - was.sewn == passes.sum(pass => pass.length())
  for pass in passes {
    expect [pass.from, pass.to].all(end => was.cloth.is_sound(before.spot_on(pass, end)))
    for step in pass.low()..=pass.high() {
      expect not now.cloth.is_hole(before.spot_on(pass, step))
    }
  }
}

// The darn covers these cells, and none that's more than two from them.
fn World.expect_shaped(self, darn: Darn, cells: [Spot]) {
  expect cells.all(spot => darn.covers(spot) and @bench.cloth.at(spot).strength == 1000)
  near = Set.of(cells.flat_map(spot => survey.disc(2)
    .map(((x, y)) => Spot { x: spot.x + x, y: spot.y + y })))
  expect @bench.cloth.spots().all(spot => near.has(spot) or not darn.covers(spot))
}

// The threads of this darn have just come away.
fn World.expect_unpicked(self, darn: Darn) {
  expect @bench.darn.threads == [] and report.activity(self, tool: :chalk) == unpicking
  color = stitches.whole_thread(darn.grain, darn.threads[0]).color
  expect @lint.strands().any(piece => piece.color == color)
}
