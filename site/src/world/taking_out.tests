import ../helpers { block, darn_of, loop_round }
import ../report
import ../rules/basket { Dye }
import ../rules/cloth { Cell }

// A step that takes no time, as when "Take out" is pressed.
fn World.press_take_out(edit self) { @step(0, chalk, takes_out: true) }

// Marks a loop, and waits until it's darned and the air is clear.
fn World.darn_loop(edit self, line: [Vec2], choices: Choices = Choices {}) {
  @mark(line, choices)
  while @mender.marks != [] { @step(0.2, chalk) }
  @lint.step(3)
}

// The cloth is the same in strength and in looks, and so is its tally.
fn World.expect_same_cloth(self, other: World) {
  expect @bench.cloth == other.bench.cloth
  expect @patchwork.strands(everywhere) == other.patchwork.strands(everywhere)
  expect report.tally(self) == report.tally(other) and @bench.sewn == other.bench.sewn
}

const square_loop = loop_round(40, 5, 20, 20)

const taking_out = "Taking out the last darn"

// Lets time pass for as long as the bar says this, and returns the hundredths of a second.
fn World.hundredths_of(edit self, words: Str, pace: Int = 1) -> Int {
  var hundredths = 0
  while report.activity(self, tool: :chalk) == words {
    @step(0.01, Settings { ..chalk, pace })
    hundredths += 1
  }

  hundredths
}

// A square has been darned over a hole, and the darn in hand has its left side anchored there.
fn anchored_in_last() -> World {
  var world = sound_world()
  for spot in block(44, 9, 12, 12) { world.wear_to(spot, 0) }
  world.darn_loop(square_loop)
  world.mark(loop_round(52, 12, 16, 6), poppy_twill)
  world.weave_half()
  world
}

// A slow model of the finished darns. `wools` has the length of each that counts, and `last` is the
// one that can be taken out, with the world as it was just before.
type Ledger { wools: List<Int>, last: (Darn, World)? = none }

fn Ledger.step(edit self, edit world: World) {
  before = world
  world.step(0.7, no_moths)
  if world.bench.sewn > before.bench.sewn {
    @wools.push(before.plan().passes.sum(pass => pass.length()))
    @last = (darn_of(before.plan()), before)
  }
}

fn Ledger.take_out(edit self, edit world: World) {
  darned = world
  world.changed = none
  world.take_out()
  expect world.mender.marks == darned.mender.marks and world.bench.basket == darned.bench.basket
  (darn, earlier) = @last.take() else return world.expect_same_cloth(darned)
  _ = @wools.pop()

  var wanted = copy darned.bench.cloth
  for spot in wanted.spots().filter(spot => darn.covers(spot)) {
    wanted.wear(spot, max(wanted.at(spot).strength - earlier.bench.cloth.at(spot).strength, 0))
  }

  for spot in survey.find_islands(wanted) { wanted.wear(spot, 1000) }
  for spot in wanted.spots() {
    is_darned = earlier.bench.cloth.at(spot).is_darned
    expect world.bench.cloth.at(spot) == Cell { ..wanted.at(spot), is_darned }
  }

  var left = copy earlier.patchwork
  _ = left.wear(wanted)
  expect world.patchwork.strands(everywhere) == left.strands(everywhere)
  world.expect_changes_noted(darned)
  world.expect_settled()
}

test "a square that's taken out leaves the cloth and the tally as they were, and the balls as they are" {
  var world = sound_world()
  before = world
  world.darn_loop(square_loop)
  darned = world
  expect report.tally(darned) != report.tally(before)
  world.press_take_out()
  world.expect_same_cloth(before)
  world.expect_changes_noted(darned)
  expect world.watch(10) == [] and world.mender.marks == []
  expect world.bench.basket == darned.bench.basket
  for slot, ball in world.balls {
    expect ball.color == darned.balls[slot].color
    expect ball.radius() <= darned.balls[slot].radius()
  }
}

test "each thread of a darn that's taken out comes away from where it lay, on its own grain" {
  var world = sound_world()
  world.darn_loop(square_loop, Choices { ..poppy_twill, grain: :falling_37 })
  gone = world.bench.last?.darn else panic("it was waited for")
  world.mark(loop_round(10, 40, 8, 8), poppy_twill)
  world.weave_half()
  world.lint.step(3)
  world.press_take_out()

  adrift = world.lint.strands()
  for thread in gone.threads {
    whole = stitches.whole_thread(:falling_37, thread)
    middle = whole.from.mix(whole.to, 0.5)
    expect adrift.any(piece => piece.color == whole.color and distance_to(piece, middle) < 1)
  }

  world.lint.step(2.5)
  expect world.lint.strands() == []
}

test "a hole and a thin place come back as they were, and stay so until Rub is chosen" {
  var world = sound_world()
  hole = survey.disc(4).map(((x, y)) => Spot { x: 46 + x, y: 12 + y }).filter(spot => spot.x < 50)
  for spot in hole { world.wear_to(spot, 0) }
  for spot in block(54, 19, 4, 4) { world.wear_to(spot, 600) }
  before = world
  world.darn_loop(square_loop)
  expect survey.find_damage(world.bench.cloth) == []
  world.press_take_out()
  expect world.watch(20) == [] and world.strength_at(vec2(55, 20)) == 600
  world.expect_same_cloth(before)
  expect world.watch(30, no_moths).size == 1
  expect hole.all(spot => world.bench.cloth.is_sound(spot))
}

test "of three darns on one square only the last comes out, and then a fourth can" {
  var world = sound_world()
  for dye in [Dye.poppy, :cobalt] {
    world.darn_loop(square_loop, Choices { warp: dye, weft: dye })
  }

  cobalt = world
  for dye in [Dye.lime, :rose] {
    world.darn_loop(square_loop, Choices { warp: dye, weft: dye })
    expect world.patchwork.can_take_out()
    expect world.patchwork.darn_count == cobalt.patchwork.darn_count + 1
    world.press_take_out()
    world.expect_same_cloth(cobalt)
    expect not world.patchwork.can_take_out()

    _ = world.watch(3)
    before = world
    world.press_take_out()
    world.expect_same_cloth(before)
    expect world.bench == before.bench and world.changed is none and world.lint.strands() == []
  }
}

test "wear on a darn stays when it's taken out, unless the cloth beneath was weaker" {
  var world = sound_world()
  for spot in block(47, 12, 6, 6) { world.wear_to(spot, 600) }
  world.darn_loop(square_loop)
  places = [vec2(42, 7), vec2(48, 13), vec2(51, 16)]
  for k, strength in [800, 800, 400] { world.wear_to(stage.spot_at(places[k]), strength) }
  world.press_take_out()
  expect places.map(place => world.strength_at(place)) == [800, 600, 400]
  expect places.map(place => world.bench.cloth.at(stage.spot_at(place)).original) == [800, 600, 400]
}

test "earlier darns show again with the wear that they've had since, under the last or elsewhere" {
  var world = sound_world()
  for _ in 0..2 { world.darn_loop(square_loop) }
  var never_darned = copy world
  world.darn_loop(square_loop)
  for (tool, path) in [
    (Tool.rub, [vec2(35, 10), vec2(65, 10)]),
    (Tool.tear, [vec2(45, 20), vec2(55, 20)]),
    (Tool.rub, [vec2(15, 21), vec2(30, 21)]),
  ] {
    world.stroke(tool, path)
    never_darned.stroke(tool, path)
  }

  world.press_take_out()
  world.expect_same_cloth(never_darned)
}

test "taking out a darn leaves the one in hand its threads, and waiting marks their turns" {
  var world = sound_world(width: 110)
  before = world
  world.darn_loop(loop_round(5, 5, 10, 10))
  lefts = [45, 65, 85]
  for x in lefts { world.mark(loop_round(x, 5, 10, 10)) }
  world.weave_half()
  (in_hand, marks) = (world.bench.darn, world.mender.marks)
  world.press_take_out()
  world.expect_same_cloth(before)
  expect world.bench.darn == in_hand and world.mender.marks == marks

  darns = world.watch(60)
  expect darns.size == 3 and darns[0].threads[..in_hand.threads.size] == in_hand.threads
  for k, x in lefts { world.expect_shaped(darns[k], block(x, 5, 10, 10)) }
  expect world.patchwork.darn_count == before.patchwork.darn_count + 3
}

test "a darn in hand that was anchored in the one taken out is spoiled, and begun again past the hole" {
  var world = anchored_in_last()
  in_hand = world.bench.darn
  world.lint.step(3)
  world.press_take_out()
  expect world.hundredths_of(taking_out) is 100 | 101
  world.expect_unpicked(in_hand)
  expect world.hundredths_of(unpicking) is 99 | 100
  [darn] = world.watch(40) else panic("there's one mark")
  world.expect_shaped(darn, block(52, 12, 16, 6) + block(44, 9, 12, 12))
}

test "a piece that hung only by the darn falls out with it" {
  var world = sound_world()
  for spot in block(44, 9, 12, 4) { world.wear_to(spot, 0) }
  world.darn_loop(loop_round(42, 7, 16, 8))
  world.stroke(:tear, [vec2(44, 11), vec2(44, 25), vec2(55, 25), vec2(55, 11)])
  expect world.strength_at(vec2(50, 18)) == 1000
  before = world
  world.press_take_out()
  expect world.strength_at(vec2(50, 18)) == 0
  world.expect_settled()
  world.expect_changes_noted(before)
}

test "a new cloth's darn can be taken out, which leaves the cloth as it was and counts as work" {
  // The old wear cuts off a cell of each of these but the first.
  (width, height) = each((100, 70), (44, 92), (57, 90), (72, 45), (83, 152), (118, 99))
  var world = new_world(width, height)
  beneath = world.bench.last?.beneath else panic("a cloth opens with a darn")
  world.press_take_out()
  expect world.bench.cloth == beneath and world.patchwork.strands(everywhere) == []
  expect report.tally(world).starts_with("0 darns · 0.0 m of wool") and world.is_worked_on
}

test "the bar tells of taking out for a second at 1×, and not at all if there's nothing to take" {
  var world = sound_world()
  pace = each(1, 10)
  world.step(0.1, Settings { ..chalk, pace }, takes_out: true)
  expect 100 / pace <= world.hundredths_of(taking_out, pace: pace) <= 100 / pace + 1
  world.press_take_out()
  expect report.activity(world, tool: :chalk) == "Waiting for your chalk"
}

test "the needle goes on while the bar tells of taking out" {
  var world = sound_world()
  world.mark(square_loop)
  world.weave_half()
  var unpressed = copy world
  world.press_take_out()
  for _ in 0..4 {
    world.step(0.2, chalk)
    unpressed.step(0.2, chalk)
    expect report.activity(world) == taking_out and world.mender.job == unpressed.mender.job
  }
}

test "taking out agrees with a slow ledger, among any strokes, marks and taps" (
  deeds: [(Deed, u8, Bool); 8],
  seed: u8,
) {
  set_time_limit(240s)
  var world = new_world(40, 40, seed: seed)
  world.press_take_out()
  var ledger = Ledger { wools: [] }
  for (deed, pause, takes_out) in deeds {
    for _ in 0..pause % 32 + 8 { ledger.step(edit world) }

    // No time passes, so no darn is finished behind the ledger's back.
    world.perform(deed, seconds: 0)
    if takes_out { ledger.take_out(edit world) }
    expect (world.patchwork.darn_count, world.bench.sewn) == (ledger.wools.size, ledger.wools.sum())
    expect world.patchwork.can_take_out() == (ledger.last is not none)
  }

  for _ in 0..20 {
    if world.mender.marks != [] or survey.find_damage(world.bench.cloth) != [] { world.run(30) }
  }

  expect world.mender.marks == [] and survey.find_damage(world.bench.cloth) == []
}
