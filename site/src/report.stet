// The words that say what's going on.
import ./hand { Tool }
import ./mending/mark { Refusal }
import ./world { World }

const millimeters_per_cell = 4

pub fn activity(world: World, tool: Tool = :rub) -> Text {
  if world.messages.shown() is some(message) { return message.words }
  job = world.mender.job else return between_darns(world, tool)
  place = match job.purpose {
    :holes(count) => count.with_noun("hole", "holes")
    :mark(_) => "your mark"
  }

  now = job.stitching else return "Chalking round {place}"
  wool = world.bench.basket.scraps[now.slot].dye.name
  match now.pass.role {
    :warp => "Laying {wool} across {place}"
    :weft => "Weaving {wool} in {world.bench.darn.weave.title}"
  }
}

fn between_darns(world: World, tool: Tool) -> Str {
  has_marks = not world.mender.marks.is_empty()
  if tool == :chalk and not has_marks { return "Waiting for your chalk" }
  if world.hand.is_busy() { return "Waiting for your hand" }
  if has_marks { "Looking at your mark" } else { "Looking for holes" }
}

pub table refusal(why: Refusal) -> Str {
  :too_small => "Too small to darn"
  :too_many  => "Five marks are waiting"
}

pub fn tally(world: World) -> Text {
  darns = world.patchwork.darn_count.with_noun("darn", "darns")
  meters = F64(world.bench.sewn * millimeters_per_cell) / 1000.0
  "{darns} · {meters.to_fixed(1)} m of wool · {world.bench.cloth.original_percent()}% old cloth"
}
