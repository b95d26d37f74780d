// Wearing the cloth, and noting where it has changed.
part of world

// All wear comes through here, whether it's a hand's, a moth's or that of a piece that falls out.
fn World.wear(edit self, scuffs: [Scuff]) {
  if scuffs.is_empty() { return }
  for scuff in scuffs {
    @note_change(scuff.spot)
    @raise_lint(scuff)
  }

  loose = @bench.wear(scuffs)
  for strand in @patchwork.wear(@bench.cloth) { @lint.shed(strand.from, strand.color, 0.6) }
  @set_adrift(loose)
}

// Call this after a change that may have cut a piece off, so that nothing anchors in it.
fn World.drop_islands(edit self) { @wear(abrasion.falling_out(@bench.cloth)) }

// The more of the old fabric that a scuff takes, the likelier it is to shed a fiber.
fn World.raise_lint(edit self, scuff: Scuff) {
  cell = @bench.cloth.at(scuff.spot)
  if cell.is_darned { return }
  chance = F64(min(scuff.amount, cell.original)) / 2500.0
  @lint.shed(stage.place_of(scuff.spot), @pattern().ground, chance)
}

fn World.note_darn(edit self, darn: Darn) {
  for thread in darn.threads {
    (start, end) = darn.grain.ends_of(thread.pass)
    @note_change(start)
    @note_change(end)
  }
}

fn World.note_change(edit self, spot: Spot) {
  place = stage.place_of(spot)
  so_far = @changed else Region { low: place, high: place }
  @changed = Region { low: so_far.low.min(place), high: so_far.high.max(place) }
}
