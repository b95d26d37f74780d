import ../helpers { block, darn_of, dyes_of, scuffs_of, wear_block }
import ../rules/basket { Dye }
import ../rules/bench { Scuff }
import ../rules/cloth { Cloth, Strength }
import ../rules/grain { Role }

fn bench_with(take cloth: Cloth) -> Bench {
  var rng = random.new(1)
  Bench(cloth, colorway.first_scraps(edit rng))
}

fn two_holes() -> Bench {
  var cloth = Cloth(50, 30)
  wear_block(edit cloth, 10, 10, 4, 4)
  wear_block(edit cloth, 36, 10, 4, 4)
  bench_with(cloth)
}

fn tear(edit bench: Bench, x: Int, y: Int, radius: Int) {
  spots = survey.disc(radius).map(((right, down)) => Spot { x: x + right, y: y + down })
  _ = bench.wear(scuffs_of(spots))
}

// Returns the darns that were finished in this time.
fn Mender.run(
  edit self,
  edit bench: Bench,
  seconds: Int,
  wishes: Wishes = Wishes {},
) -> List<Darn> {
  var darns = List<Darn>()
  for _ in 0..2 * seconds {
    for event in @step(edit bench, 0.5, wishes) {
      if event is :finished(finished, _) { darns.push(finished) }
    }
  }

  darns
}

test "distant holes get a darn each, in the weave that's asked for" {
  var bench = two_holes(), mender = Mender(1)
  darns = mender.run(edit bench, 30, Wishes { weave: :chevron })
  expect darns.map(finished => finished.weave) == [:chevron, :chevron]
  expect survey.find_damage(bench.cloth) == []
  expect bench.basket.drawn == darns.sum(finished => finished.wool())
}

test "a darn keeps its weave, even if the wish changes" {
  var bench = two_holes(), mender = Mender(1)
  _ = mender.run(edit bench, 2, Wishes { weave: :chevron })
  expect not bench.darn.threads.is_empty()
  darns = mender.run(edit bench, 30, Wishes { weave: :twill })
  expect (darns[0].weave, darns[1].weave) == (:chevron, :twill)
}

test "whichever pass has lost its anchor, those before it are laid in order and then unpicked" {
  var bench = two_holes(), mender = Mender(1), events = List<Event>()
  _ = mender.step(edit bench, 0.1, Wishes {})
  planned = mender.job?.plan else panic("there's a hole")
  doomed = planned.passes[each(0..planned.passes.size)]
  anchor = cell_of(planned, doomed, doomed.from)
  _ = bench.wear([Scuff { spot: anchor, amount: 400 }])
  turn = planned.passes.find_where(pass => {
    [pass.from, pass.to].any(end => cell_of(planned, pass, end) == anchor)
  }) else panic("it's an anchor")

  while mender.job is not none { events += mender.step(edit bench, 0.5, Wishes {}) }
  [:spoiled(threads)] = events else panic("the darn wasn't unpicked")
  expect threads.map(thread => thread.pass) == planned.passes[..turn]
}

// How much is left of one cell under a planned thread, once some threads have been laid.
table Left | strength: Strength {
  nothing  | 0
  shred    | 1
  too_thin | 699
  enough   | 700
}

data Harm { pass: u8, step: u8, left: Left, laid: u8 }

// The rule for spoiling, on a straight grain. It gives how many threads the darn has when it's
// spoiled, or none if it's to be finished.
fn spoiled_at(plan: Plan, laid: Int, spot: Spot, strength: Strength) -> Int? {
  over = plan.passes.filter(pass => steps_of(pass).any(step => cell_of(plan, pass, step) == spot))
  unanchored = plan.passes.find_where(pass => {
    strength < 700 and [pass.from, pass.to].any(end => cell_of(plan, pass, end) == spot)
  })

  if unanchored is some(turn) { return max(turn, laid) }
  if strength == 0 and over.size == 1 { laid } else { none }
}

fn steps_of(pass: Pass) -> List<Int> { List.filled_by(pass.length() + 1, k => pass.low() + k) }

fn cell_of(plan: Plan, pass: Pass, step: Int) -> Spot { plan.grain.spot_of(pass.crossing(step)) }

test "a darn is finished whole or spoiled, as the rule says of any cell at any moment" (
  harms: [Harm; 8],
  seed: u8,
) {
  set_time_limit(120s)
  for harm in harms {
    // A slit is darned on a straight grain.
    var cloth = Cloth(30, 24), mender = Mender(seed)
    wear_block(edit cloth, 10, 11, 10, 1)
    var bench = bench_with(cloth)
    _ = mender.step(edit bench, 0, Wishes {})
    plan = copy mender.job?.plan else panic("there's a hole")
    expect plan.grain.is_straight()

    laid = harm.laid % (plan.passes.size + 1)
    while bench.darn.threads.size < laid { _ = mender.step(edit bench, 0.1, Wishes {}) }
    pass = plan.passes[harm.pass % plan.passes.size]
    spot = cell_of(plan, pass, pass.low() + harm.step % (pass.length() + 1))
    _ = bench.wear([Scuff { spot, amount: 1000 - harm.left.strength }])

    worn = bench.cloth
    while mender.job is not none { _ = mender.step(edit bench, 0.1, Wishes {}) }
    if spoiled_at(plan, laid, spot, worn.at(spot).strength) is some(count) {
      expect (bench.sewn, bench.unpicked) == (0, plan.passes[..count].sum(lost => lost.length()))
      expect bench.cloth == worn
    } else {
      expect (bench.sewn, bench.unpicked) == (plan.passes.sum(kept => kept.length()), 0)
      expect survey.find_damage(bench.cloth) == []
    }

    expect bench.basket.drawn == bench.sewn + bench.unpicked
  }
}

test "the needle goes from the start of its pass to the end, either way" (pass: Pass) {
  expect Stitching { pass, slot: 0, progress: 0 }.step() == F32(pass.from)
  expect Stitching { pass, slot: 0, progress: 1 }.step() == F32(pass.to)
}

test "the hole that the viewer last wore comes first" {
  var bench = two_holes(), mender = Mender(1)
  darns = mender.run(edit bench, 30, Wishes { attention: Spot { x: 41, y: 8 } })
  expect darns[0].covers(Spot { x: 37, y: 11 })
}

test "a hole that has waited goes before a newer and larger one" {
  var bench = two_holes(), mender = Mender(1)
  _ = mender.run(edit bench, 1)
  tear(edit bench, 25, 23, 3)
  expect mender.run(edit bench, 40)[1].covers(Spot { x: 37, y: 11 })
}

test "a hole is left while a hand is still at it" {
  var bench = two_holes(), mender = Mender(1)
  expect mender.run(edit bench, 30, Wishes { busy: [Spot { x: 8, y: 8 }] }).size == 1
  expect bench.cloth.is_hole(Spot { x: 11, y: 11 })
}

test "a later darn anchors in an earlier one, where the old fabric is gone" {
  var bench = bench_with(Cloth(50, 50)), mender = Mender(1)
  tear(edit bench, 25, 25, 16)
  expect mender.run(edit bench, 30).size == 1
  tear(edit bench, 25, 25, 2)
  [later] = mender.run(edit bench, 30) else panic("there's one hole")
  for thread in later.threads {
    for end in [thread.pass.from, thread.pass.to] {
      expect bench.cloth.at(later.grain.spot_of(thread.pass.crossing(end))).original == 0
    }
  }
}

test "a cloth that's worn away to its hem is mended, from many scraps" {
  var bench = bench_with(Cloth(160, 160)), mender = Mender(1)
  tear(edit bench, 80, 80, 115)
  expect mender.run(edit bench, 28).size == 1
  expect bench.cloth.spots().all(spot => bench.cloth.is_sound(spot))
  expect 0 < bench.basket.offcuts < bench.basket.drawn / 4
}

test "a scrap that's picked is used for the warp, and the mender then chooses again" {
  var bench = two_holes(), mender = Mender(1)
  dye = bench.basket.scraps[3].dye
  mender.pick(3)
  threads = mender.run(edit bench, 30)[0].threads
  expect threads.all(thread => thread.pass.role == :weft or thread.dye == dye)
  expect threads.any(thread => thread.dye != dye)
}

test "a scrap that's picked during a darn's last pass is used for the next darn" {
  var bench = two_holes(), mender = Mender(1)
  while not (mender.job is some(job) and job.next == job.plan.passes.size) {
    _ = mender.step(edit bench, 0.01, Wishes {})
  }

  dye = bench.basket.scraps[3].dye
  expect bench.darn.threads.last()?.dye != dye
  mender.pick(3)
  threads = mender.run(edit bench, 30)[1].threads
  expect threads.all(thread => thread.pass.role == :weft or thread.dye == dye)
}

test "a spoiled darn ends a pick that it used, and keeps one that it didn't" {
  (is_used, is_laid) = (each(true, false), each(true, false))
  var bench = two_holes(), mender = Mender(1)
  while mender.job?.stitching is none { _ = mender.step(edit bench, 0.01, Wishes {}) }
  job = copy mender.job else panic("it was waited for")
  slot: Slot = if job.stitching?.slot == 3 { 4 } else { 3 }
  mender.pick(slot)
  while is_used and mender.job?.stitching?.slot != slot {
    _ = mender.step(edit bench, 0.01, Wishes {})
  }

  doomed = job.plan.passes[if is_laid { 0 } else { bench.darn.threads.size }]
  _ = bench.wear([Scuff { spot: cell_of(job.plan, doomed, doomed.from), amount: 400 }])
  var events = List<Event>()
  while mender.job is not none { events = mender.step(edit bench, 0.01, Wishes {}) }
  expect events.last() is some(:spoiled(_))
  expect mender.picked == if is_used { none } else { some(slot) }
}

test "a pick ends when its scrap runs out" {
  var bench = bench_with(Cloth(80, 80)), mender = Mender(1)
  tear(edit bench, 40, 40, 60)
  mender.pick(3)
  while mender.step(edit bench, 0.01, Wishes {}).is_empty() { expect mender.picked == 3 }
  expect mender.picked is none and bench.darn.threads.all(thread => thread.pass.role == :warp)
}

test "whenever a scrap is picked, its wool is in this pass or the next, unless it has run out" (
  slot: Slot,
  seed: u8,
) {
  set_time_limit(120s)
  var bench = two_holes(), mender = Mender(seed)
  while bench.sewn == 0 {
    expect uses_pick(mender, bench, slot)
    _ = mender.step(edit bench, 0.2, Wishes {})
  }
}

fn uses_pick(take mender: Mender, take bench: Bench, slot: Slot) -> Bool {
  if mender.job?.stitching?.slot == slot { return true }
  drawn = bench.basket.drawn
  mender.pick(slot)
  while bench.basket.drawn == drawn {
    if mender.step(edit bench, 0.1, Wishes {}).has(:restocked(slot)) { return true }
  }

  mender.job?.stitching?.slot == slot
}

type Small = Int where 0 <= it < 8
data Tear { x: Small, y: Small, radius: Small, pause: Small }

test "every hole is mended in the end, however the work is disturbed" (tears: [Tear; 5], seed: u8) {
  var bench = bench_with(Cloth(28, 24)), mender = Mender(seed)
  for next in tears {
    tear(edit bench, next.x * 4, next.y * 3, next.radius)
    _ = mender.run(edit bench, next.pause)
  }

  // Once the darn in hand is out of the way, nothing is left to spoil another.
  while mender.job is not none { _ = mender.step(edit bench, 0.5, Wishes {}) }
  unpicked = bench.unpicked
  _ = mender.run(edit bench, 90)
  expect bench.unpicked == unpicked
  expect survey.find_damage(bench.cloth) == [] and mender.job is none
}

fn Mender.chalk(edit self, edit bench: Bench, cells: [Spot], choices: Choices = Choices {}) {
  _ = @add_mark(edit bench, Mark(cells, choices)) catch _ { panic("the mark was refused") }
}

fn Mender.run_until_laid(edit self, edit bench: Bench, count: Int) {
  while @job is none or bench.darn.threads.size < count { _ = @step(edit bench, 0.05, Wishes {}) }
}

test "marks go before the mender's own repairs, in order, each in its own weave and grain" {
  var bench = two_holes(), mender = Mender(1)
  mender.chalk(edit bench, block(20, 20, 5, 5), Choices { weave: :twill, grain: :rising_37 })
  mender.chalk(edit bench, block(20, 4, 5, 5), Choices { weave: :basket, grain: :across })
  darns = mender.run(edit bench, 60, Wishes { weave: :chevron })
  expect darns.map(finished => finished.weave) == [:twill, :basket, :chevron, :chevron]
  expect darns[..2].map(finished => finished.grain) == [:rising_37, :across]
  expect darns[0].covers(Spot { x: 22, y: 22 }) and darns[1].covers(Spot { x: 22, y: 6 })
  expect mender.marks == []
}

test "a mark of any weave takes no notice of one that's chosen later" {
  var weaves = Set<Weave>()
  for seed in 0..8 {
    var bench = two_holes(), mender = Mender(seed)
    mender.chalk(edit bench, block(20, 20, 5, 5))
    weaves.add(mender.run(edit bench, 20, Wishes { weave: :chevron })[0].weave)
  }

  expect weaves.size > 2
}

test "while the viewer is chalking, only marks are begun" {
  var bench = two_holes(), mender = Mender(1)
  expect mender.run(edit bench, 10, Wishes { is_chalking: true }) == []
  mender.chalk(edit bench, block(20, 20, 5, 5))
  expect mender.run(edit bench, 30, Wishes { is_chalking: true }).size == 1
  expect survey.find_damage(bench.cloth).size == 2
}

test "a mark is left while a hand is within seven cells, and nothing goes ahead of it" {
  var bench = two_holes(), mender = Mender(1)
  mender.chalk(edit bench, block(20, 20, 5, 5))
  expect mender.run(edit bench, 30, Wishes { busy: [Spot { x: 31, y: 24 }] }) == []
  expect mender.run(edit bench, 30, Wishes { busy: [Spot { x: 32, y: 24 }] }).size == 3
}

test "a mark spoils the mender's own darn if it shares one woven cell, and not if only a tail" {
  var bench = two_holes(), mender = Mender(each(0..4))
  mender.run_until_laid(edit bench, 2)
  plan = copy mender.job?.plan else panic("it was waited for")
  (whole, laid) = (darn_of(plan), bench.darn.wool())
  for spot in block(3, 3, 20, 20) {
    var marked_bench = copy bench, marker = copy mender
    marker.chalk(edit marked_bench, block(40, 20, 4, 4) + [spot])
    expect (marker.job is none) == whole.covers(spot)
    expect marked_bench.unpicked == if whole.covers(spot) { laid } else { 0 }
  }
}

test "a mark over a marked darn that's in hand waits its turn" {
  var bench = bench_with(Cloth(30, 30)), mender = Mender(1)
  mender.chalk(edit bench, block(5, 5, 10, 10))
  mender.run_until_laid(edit bench, 3)
  mender.chalk(edit bench, block(8, 8, 10, 10))
  expect mender.run(edit bench, 40).size == 2 and bench.unpicked == 0
}

test "rubbing out the first mark leaves the mender's own darn alone" {
  var bench = two_holes(), mender = Mender(1)
  mender.run_until_laid(edit bench, 3)
  mender.chalk(edit bench, block(20, 22, 5, 5))
  expect mender.rub_out(edit bench, Spot { x: 22, y: 24 }) is none and mender.marks == []
  expect mender.run(edit bench, 40).size == 2 and bench.unpicked == 0
}

test "a spoiled mark stays first, and its new darn reaches past the damage" {
  var bench = bench_with(Cloth(50, 30)), mender = Mender(1)
  mender.chalk(edit bench, block(10, 10, 10, 10), Choices { weave: :twill, grain: :upright })
  mender.chalk(edit bench, block(35, 10, 5, 5))
  mender.run_until_laid(edit bench, each(0, 6, 20))
  tear(edit bench, 14, 8, 3)
  [first, second] = mender.run(edit bench, 40) else panic("there are two marks")
  expect (first.weave, first.grain) == (:twill, :upright) and first.covers(Spot { x: 14, y: 5 })
  expect second.covers(Spot { x: 37, y: 12 })
}

test "a mark has any two wools, and the mender's next darn still crosses pale with deep" {
  set_time_limit(120s)
  (warp, weft) = (each(Dye.all), each(Dye.all))
  var bench = two_holes(), mender = Mender(Int(warp) * 15 + Int(weft))
  mender.chalk(edit bench, block(20, 20, 5, 5), Choices { warp, weft })
  [marked, own, _] = mender.run(edit bench, 30) else panic("there's a mark and two holes")
  expect dyes_of(marked, :warp) == [warp] and dyes_of(marked, :weft) == [weft]
  expect dyes_of(own, :warp).any(a => dyes_of(own, :weft).any(b => a.is_pale != b.is_pale))
  for slot, scrap in bench.basket.scraps { expect scrap.dye.is_pale == (slot % 2 == 0) }
}

test "one chosen wool is crossed with the other shade" {
  (dye, role) = (each(Dye.all), each(Role.all))
  var bench = bench_with(Cloth(30, 30)), mender = Mender(Int(dye))
  choices = if role == :warp { Choices { warp: dye } } else { Choices { weft: dye } }
  mender.chalk(edit bench, block(5, 5, 14, 14), choices)
  marked = mender.run(edit bench, 30)[0]
  expect dyes_of(marked, role) == [dye]
  expect dyes_of(marked, role.other()).all(other => other.is_pale != dye.is_pale)
}

test "a fresh wool replaces neither the darn's other wool nor the ball that took over its warp" {
  (kept, picked): (Slot, Slot) = each((1, 3), (1, 5), (3, 1), (3, 5), (5, 1), (5, 3))
  var bench = bench_with(Cloth(30, 30)), mender = Mender(1)
  before = bench.basket.scraps.map(scrap => scrap.dye)
  weft = Dye.all.first_where(dye => not dye.is_pale and not before.has(dye))
  mender.chalk(edit bench, block(5, 5, 20, 20), Choices {
    grain: :upright,
    warp: before[kept],
    weft,
  })

  mender.run_until_laid(edit bench, 10)
  mender.pick(picked)
  mender.run_until_laid(edit bench, 21)
  after = bench.basket.scraps.map(scrap => scrap.dye)
  expect (after[kept], after[picked]) == (before[kept], before[picked])
  expect after[9 - kept - picked] == weft and bench.basket.offcuts > 0
}

// A ball that's picked after so many steps.
data Reach { wait: Small, slot: Slot }

test "every thread is of the mark's wool or the picked ball's, whichever balls are picked" (
  choices: Choices,
  reaches: [Reach; 12],
  seed: u8,
) {
  set_time_limit(120s)
  var bench = bench_with(Cloth(90, 46)), mender = Mender(seed)
  mender.chalk(edit bench, block(3, 3, 84, 40), choices)
  for reach in reaches {
    for _ in 0..reach.wait * 20 { mender.expect_right_wool(edit bench, choices) }
    mender.pick(reach.slot)
  }

  while mender.marks != [] { mender.expect_right_wool(edit bench, choices) }
}

// Takes a step that's too short for more than one pass to begin.
fn Mender.expect_right_wool(edit self, edit bench: Bench, choices: Choices) {
  (before, laid) = (bench.basket.scraps, bench.darn.threads.size)
  _ = @step(edit bench, 0.03, Wishes {})
  after = bench.basket.scraps
  expect Set.of(after.map(scrap => scrap.dye)).size == 7
  for slot, scrap in before {
    if [choices.warp, choices.weft].has(scrap.dye) or @picked == slot {
      expect after[slot].dye == scrap.dye
    }
  }

  if bench.darn.threads.size <= laid { return }
  Thread { pass, dye } = bench.darn.threads[laid]
  chosen = if pass.role == :warp { choices.warp } else { choices.weft }
  expect dye == if @picked is some(slot) { before[slot].dye } else { chosen else dye }
}
