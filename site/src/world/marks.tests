import ../helpers { block, dyes_of, loop_round }
import ../mending/mark { Refusal }
import ../report
import ../rules/basket { Dye }
import ../rules/grain { Grain }

fn expect_as_chosen(darn: Darn, chosen: Choices) {
  expect darn.weave == chosen.weave and darn.grain == chosen.grain
  expect dyes_of(darn, :warp).map(dye => some(dye)) == [chosen.warp]
  expect dyes_of(darn, :weft).map(dye => some(dye)) == [chosen.weft]
}

// It's 40 cells wide, with a notch that's 14 wide and 12 deep.
const heart: List<Vec2> = [
  (0, 12), (7, 0), (14, 0), (20, 8), (20, 18), (0, 40), (-20, 18), (-20, 8), (-14, 0), (-7, 0),
].map(((x, y)) => vec2(F32(x) + 50.4, F32(y) + 10.3))

// A sound cloth with a tear at the top left, which the mender has begun on.
fn begun_on_tear() -> World {
  var world = sound_world()
  world.stroke(:tear, [vec2(12, 12), vec2(20, 12)])
  while world.bench.darn.threads.size < 4 { world.step(0.1, no_moths) }
  world
}

fn World.has_ball_of(self, dye: Dye) -> Bool { @bench.basket.scraps.any(scrap => scrap.dye == dye) }

// Takes a step. A mark may go only if it was the first, and its darn has just been finished.
fn World.step_through_marks(edit self, settings: Settings) {
  before = copy self
  @step(0.7, settings)
  @expect_whole_or_nothing(before)
  @expect_changes_noted(before)
  if @changed is not none { @expect_settled() }
  if @patchwork.darn_count == before.patchwork.darn_count or not before.mender.has_mark_in_hand() {
    expect @mender.marks == before.mender.marks
    return
  }

  Mark { cells, choices, .. } = before.mender.marks[0]
  expect @mender.marks == before.mender.marks[1..]
  expect cells.all(
    spot => @bench.cloth.at(spot).strength == 1000 and @bench.cloth.at(spot).is_darned
  )
  expect choices.weave is none or choices.weave == before.bench.darn.weave
  expect choices.grain is none or choices.grain == before.bench.darn.grain
}

test "a square round a thin place gets one darn, as it was chosen" {
  var world = sound_world()
  for spot in block(47, 12, 6, 6) { world.wear_to(spot, 600) }
  (cloth, count) = (world.bench.cloth, world.patchwork.darn_count)
  world.mark(loop_round(40, 5, 20, 20), poppy_twill)
  expect world.watch(1) == [] and world.bench.cloth == cloth
  [darn] = world.watch(40) else panic("there's one mark")
  expect_as_chosen(darn, poppy_twill)
  world.expect_shaped(darn, block(40, 5, 20, 20))
  expect report.tally(world).starts_with("{count + 1} darns")
}

test "a heart's darn is a heart, on any bias" {
  set_time_limit(120s)
  var world = sound_world()
  grain = each(Grain.all.filter(on => not on.is_straight()))
  world.mark(heart, Choices { grain })
  cells = world.mender.marks[0].cells
  expect cells.has(Spot { x: 40, y: 12 }) and cells.has(Spot { x: 60, y: 12 })
  expect not cells.has(Spot { x: 50, y: 21 }) and cells.has(Spot { x: 50, y: 23 })
  [darn] = world.watch(30) else panic("there's one mark")
  expect darn.grain == grain and not darn.covers(Spot { x: 50, y: 16 })
  world.expect_shaped(darn, cells.keys())
}

test "a figure of eight gets one darn, over both lobes" {
  var world = sound_world()
  world.mark([vec2(20.3, 10), vec2(60.3, 30), vec2(60.3, 10), vec2(20.3, 30)])
  cells = world.mender.marks[0].cells.keys()
  expect cells.count(spot => spot.x < 40) > 180 and cells.count(spot => spot.x > 40) > 180
  [darn] = world.watch(30) else panic("there's one mark")
  world.expect_shaped(darn, cells)
}

test "a loop on the table, right round the cloth, gets one darn over all but the hem" {
  set_time_limit(120s)
  var world = sound_world(width: 50, height: 40)
  world.mark(loop_round(-3, -3, 56, 46), Choices { grain: each(Grain.all) })
  [darn] = world.watch(30) else panic("there's one mark")
  world.expect_shaped(darn, block(3, 3, 44, 34))
}

test "a darn takes in the whole of a hole that its mark's side runs through" {
  set_time_limit(120s)
  var world = sound_world()
  hole = block(26, 20, 8, 8)
  for spot in hole { world.wear_to(spot, 0) }
  world.mark(loop_round(30, 10, 30, 30), Choices { grain: each(Grain.all) })
  [darn] = world.watch(30) else panic("there's one mark")
  world.expect_shaped(darn, block(30, 10, 30, 30) + hole)
}

test "the chalk wears nothing and cuts nothing, however long it's held on the darn in hand" {
  var world = new_world()
  var twin = copy world
  world.press(vec2(52, 38), :chalk)
  for k in 0..100 {
    world.drag(vec2(45 + F32(k % 15), 38))
    world.step(0.1, chalk)
    twin.step(0.1, chalk)
    expect world.bench == twin.bench and not world.hand.is_busy()
  }

  expect not world.is_worked_on
}

test "a loop round 15 cells or round bare table is too small, and one round 16 is darned" {
  var world = sound_world()
  for line in [loop_round(10, 10, 3, 5), loop_round(-30, 5, 25, 40), loop_round(-5, -5, 11, 13)] {
    expect world.draw(line) == Refusal.too_small
  }

  expect world.mender.marks == [] and not world.is_worked_on
  world.mark(loop_round(10, 10, 4, 4))
  expect world.is_worked_on
  [darn] = world.watch(20) else panic("there's one mark")
  world.expect_shaped(darn, block(10, 10, 4, 4))
}

test "a sixth mark changes nothing, until a tap has rubbed out the newest mark under it" {
  var world = sound_world()
  for x in [10, 30, 35, 60, 80] { world.mark(loop_round(x, 10, 8, 8)) }
  world.weave_half()
  before = world
  expect world.draw(loop_round(10, 40, 8, 8)) == Refusal.too_many
  world.tap(50, 50)
  expect world.mender.marks == before.mender.marks and world.bench == before.bench

  world.tap(36, 12)
  expect world.mender.marks.map(kept => kept.cells.key_at(0).x) == [10, 30, 60, 80]
  expect world.bench == before.bench
  world.mark(loop_round(10, 40, 8, 8))
  expect world.watch(60).size == 5
}

test "a sixth mark doesn't spoil the mender's own darn" {
  var world = begun_on_tear()
  for x in [10, 25, 40, 55, 70] { world.mark(loop_round(x, 40, 8, 8)) }
  expect world.draw(loop_round(5, 5, 24, 16)) == Refusal.too_many
  expect world.bench.unpicked == 0 and world.bench.darn.threads != []
}

test "a press is a tap until it strays over two cells, even if it comes back" {
  var world = sound_world()
  world.mark(loop_round(10, 10, 12, 12))
  expect world.draw([vec2(15, 15), vec2(17.1, 15), vec2(15, 15)]) == Refusal.too_small
  expect world.mender.marks.size == 1
  expect world.draw([vec2(15, 15), vec2(17, 15), vec2(13, 15), vec2(15, 17)]) is none
  expect world.mender.marks == []
}

test "marks follow the darn in hand with their own choices, and holes wait until Rub is chosen" {
  var world = begun_on_tear()
  world.stroke(:tear, [vec2(12, 55), vec2(20, 55)])
  chosen = [
    poppy_twill,
    Choices { weave: :basket, grain: :rising_37, warp: :mint, weft: :sky },
    Choices { weave: :goose_eye, grain: :across, warp: :indigo, weft: :indigo },
  ]

  for k, choices in chosen { world.mark(loop_round(80 - 15 * k, 30, 8, 8), choices) }
  later = Settings {
    ..chalk,
    choices: Choices { weave: :chevron, grain: :falling_16, warp: :fern, weft: :lilac },
  }

  darns = world.watch(70, later)
  expect darns.size == 4 and darns[0].covers(Spot { x: 16, y: 12 }) and world.bench.unpicked == 0
  for k, choices in chosen {
    expect_as_chosen(darns[k + 1], choices)
    world.expect_shaped(darns[k + 1], block(80 - 15 * k, 30, 8, 8))
  }

  for _ in 0..200 {
    world.step(0.2, Settings { ..later, has_moths: true })
    expect report.activity(world, tool: :chalk) == "Waiting for your chalk"
      and world.moths.all == []
  }

  expect survey.find_damage(world.bench.cloth).size == 1
  [own] = world.watch(30, Settings { ..later, tool: :rub }) else panic("there's one hole")
  expect survey.find_damage(world.bench.cloth) == []

  // The mender's own repair takes the weave, and none of the other choices.
  expect own.weave == :chevron and own.grain == :upright
  expect not dyes_of(own, :warp).has(:fern) and not dyes_of(own, :weft).has(:lilac)
}

test "a large mark takes several balls of its wool, which resumes when a picked ball runs out" {
  set_time_limit(120s)
  var world = sound_world(width: 110), seed = 1
  while world.has_ball_of(:cobalt) {
    seed += 1
    world = sound_world(width: 110, seed: seed)
  }

  supplied = world.bench.basket.supplied
  world.mark(loop_round(5, 5, 100, 60), Choices { ..poppy_twill, warp: :cobalt, weft: :rose })
  while world.bench.darn.threads.size < 100 + 30 { world.step(0.02, chalk) }
  expect world.bench.basket.supplied - supplied > 3 * 1500

  scraps = world.bench.basket.scraps
  slot = scraps.find_where(scrap => scrap.dye is not :cobalt | :rose and scrap.length > 202)
    else panic("the other balls have some wool")
  world.press(world.stage.home_of(slot), :chalk)
  [darn] = world.watch(20) else panic("there's one mark")

  // Each weft is 101 cells long.
  taken_over = scraps[slot].length / 101
  expect darn.threads.map(thread => thread.dye)
    == List.filled(100, Dye.cobalt)
      + List.filled(30, Dye.rose)
      + List.filled(taken_over, scraps[slot].dye)
      + List.filled(30 - taken_over, Dye.rose)

  basket = world.bench.basket
  expect basket.supplied
    == basket.scraps.sum(scrap => scrap.length) + world.bench.sewn + basket.offcuts
  expect world.balls.map(ball => ball.color)
    == basket.scraps.map(scrap => shading.srgb(scrap.dye.color))
}

test "a mark takes over from the mender's darn, outlasts a cut, and is rubbed out by a tap" {
  var world = begun_on_tear()
  (count, own) = (world.patchwork.darn_count, world.bench.darn)
  world.mark(loop_round(5, 5, 24, 16), poppy_twill)
  world.expect_unpicked(own)
  world.mark(loop_round(60, 40, 8, 8))
  world.weave_half()
  first = world.bench.darn
  expect_as_chosen(first, poppy_twill)
  expect report.activity(world, tool: :chalk) == "Weaving primrose in twill"

  world.stroke(:tear, [vec2(16, 10), vec2(16, 14)])
  world.expect_unpicked(first)
  world.weave_half()
  second = world.bench.darn
  expect_as_chosen(second, poppy_twill)

  world.tap(16, 12)
  world.expect_unpicked(second)
  [darn] = world.watch(30) else panic("there's one mark left")
  world.expect_shaped(darn, block(60, 40, 8, 8))
  expect world.patchwork.darn_count == count + 1 and world.strength_at(vec2(16, 12)) == 0
  expect world.bench.unpicked == own.wool() + first.wool() + second.wool()
}

test "once the viewer stops, every mark is darned, and then every hole when Chalk is put down" (
  deeds: [(Deed, u8); 7],
  seed: u8,
) {
  set_time_limit(240s)
  var world = new_world(40, 40, seed: seed)
  for (deed, pause) in deeds {
    world.perform(deed)
    for _ in 0..pause % 8 { world.step_through_marks(no_moths) }
  }

  // Six darns take under 30 seconds each, and one may yet be spoiled by a lost anchor.
  for _ in 0..300 {
    if world.mender.marks != [] { world.step_through_marks(chalk) }
  }

  expect world.mender.marks == []
  for _ in 0..10 {
    if survey.find_damage(world.bench.cloth) != [] { world.run(30) }
  }

  expect survey.find_damage(world.bench.cloth) == []
}
