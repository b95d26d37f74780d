// Laying a new cloth, with its old wear and its first darns.
part of world

// Where a cloth is worn to begin with, as shares of its size, and how widely and deeply.
const old_wear: List<(Vec2, F32, F32)> = [
  (vec2(0.24, 0.3), 7, 1900),
  (vec2(0.52, 0.55), 6, 2200),
  (vec2(0.59, 0.47), 4, 2000),
  (vec2(0.82, 0.26), 6, 2400),
  (vec2(0.2, 0.76), 5, 2200),
  (vec2(0.84, 0.78), 8, 520),
]

pub fn World.new(stage: Stage, number: Size, seed: Int, weave: Weave? = none) -> World {
  // The darns that a cloth opens with are in the viewer's weave too.
  claim before World.step_darning(_, _, asked, _) { asked == weave }
  claim if weave is some(wanted) { result.bench.darn.weave == wanted }
  claim result.mender.marks.is_empty()

  var rng = random.new(seed)
  bench = Bench(Cloth(stage.width, stage.height), colorway.first_scraps(edit rng))
  scraps = bench.basket.scraps
  balls = List.filled_by(scraps.size, slot => Ball(scraps[slot], stage.home_of(slot)))
  var world = World {
    number,
    stage,
    bench,
    balls,
    lint: Lint(seed + 3),
    moths: Moths(seed + 2),
    needle: Needle(stage.size() - vec2(5, 12)),
    mender: Mender(seed + 1),
    hand: Hand(old_wear[0].0 * stage.size()),
  }

  for (share, radius, force) in old_wear {
    _ = world.bench.wear(abrasion.scuffs_around(share * stage.size(), radius, force))
  }

  world.drop_islands()
  world.catch_up(weave)
  world
}

// The viewer comes in when one darn is done and the next has some of its weft.
fn World.catch_up(edit self, weave: Weave?) {
  proved require @mender.job is none and @mender.marks.is_empty() and @patchwork.darn_count == 0
  claim if weave is some(wanted) { @bench.darn.weave == wanted }
  claim @mender.marks.is_empty()

  while @patchwork.darn_count == 0 {
    invariant @mender.marks.is_empty()
    invariant if weave is some(wanted) and (@mender.job is not none or @patchwork.darn_count != 0) {
      @bench.darn.weave == wanted
    }

    @step_darning(0.2, weave)
  }

  while @mender.job is none and not @mender.backlog.is_empty() { @step_darning(0.2, weave) }
  while @mender.job is some(job) and 3 * job.next < 2 * job.plan.passes.size {
    @step_darning(0.2, weave)
  }
}
