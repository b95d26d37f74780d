// What's seen when the darn in hand is spoiled. The bench and the mender decide when it is.
part of world

fn World.set_adrift(edit self, threads: [Thread]) {
  for thread in threads { @lint.add(stitches.whole_thread(@bench.darn.grain, thread)) }
}
