// What's seen when the darn in hand is spoiled. The bench and the mender decide when it is.
part of world

// Call this whenever the mender has given up a darn.
fn World.tell_of_spoiling(edit self, threads: [Thread]) {
  @messages.post(:unpicking)
  @set_adrift(threads)
}

// These are threads of the darn that was in hand, whose grain the bench still has.
fn World.set_adrift(edit self, threads: [Thread]) {
  for thread in threads { @lint.add(stitches.whole_thread(@bench.darn.grain, thread)) }
}
