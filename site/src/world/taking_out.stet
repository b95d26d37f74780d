// Taking out the darn that was finished last.
part of world

fn World.take_out(edit self) {
  claim every spot: Spot {
    @bench.cloth.at(spot).strength <= (old @bench.cloth).at(spot).strength
  }

  claim identical(@bench.basket, old @bench.basket) and identical(@mender, old @mender)
  claim @bench.darn.weave == old @bench.darn.weave

  // The tally loses one darn and its wool, and a second try does nothing.
  claim not @patchwork.can_take_out()
  claim if (old @patchwork).can_take_out() and old @bench.last is some(last) {
    @patchwork.darn_count == old @patchwork.darn_count - 1
      and @bench.sewn == old @bench.sewn - last.darn.wool()
      and @is_worked_on
  } else {
    identical(self, old self)
  }

  if not @patchwork.can_take_out() { return }
  (gone, loose) = @bench.take_out()
  @patchwork.take_out(@bench.cloth)
  @is_worked_on = true
  @messages.post(:taking_out)
  @note_darn(gone)

  // It may be on another grain than the darn in hand.
  for thread in gone.threads { @lint.add(stitches.whole_thread(gone.grain, thread)) }
  @set_adrift(loose)
  @drop_islands()
}
