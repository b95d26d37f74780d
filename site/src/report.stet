// The words that say what's going on.
import ./world { World }

const millimeters_per_cell = 4

pub fn activity(world: World) -> Text {
  if world.mender.is_unpicking() { return "Unpicking a spoiled darn" }
  job = world.mender.job else {
    return if world.hand.is_busy() { "Waiting for your hand" } else { "Looking for holes" }
  }

  place = match job.purpose {
    :holes(count) => count.with_noun("hole", "holes")
    :mark(_) => "your mark"
  }

  now = job.stitching else return "Chalking round {place}"
  wool = world.bench.basket.scraps[now.slot].dye.name
  match now.pass.role {
    :warp => "Laying {wool} across {place}"
    :weft => "Weaving {wool} in {world.bench.darn.weave.title}"
  }
}

pub fn tally(world: World) -> Text {
  darns = world.patchwork.darn_count.with_noun("darn", "darns")
  meters = F64(world.bench.sewn * millimeters_per_cell) / 1000.0
  "{darns} · {meters.to_fixed(1)} m of wool · {world.bench.cloth.original_percent()}% old cloth"
}
