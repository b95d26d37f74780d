// Wearing the cloth, and noting where it has changed.
part of world

fn World.wear(edit self, scuffs: [Scuff]) {
  if scuffs.is_empty() { return }
  @wear_layers(scuffs)
  @drop_islands()
}

// Whatever is cut off from the rest of the cloth falls away, so that nothing anchors in it.
fn World.drop_islands(edit self) {
  islands = scuffs_of_islands(@bench.cloth)
  if not islands.is_empty() { @wear_layers(islands) }
}

fn scuffs_of_islands(worn: Cloth) -> List<Scuff> {
  survey.find_islands(worn).map(spot => Scuff { spot, amount: cloth.full_strength })
}

fn World.wear_layers(edit self, scuffs: [Scuff]) {
  for scuff in scuffs {
    @note_change(scuff.spot)
    @raise_lint(scuff)
  }

  loose = @bench.wear(scuffs)
  for strand in @patchwork.wear(@bench.cloth) { @lint.shed(strand.from, strand.color, 0.6) }
  @set_adrift(loose)
}

// The more of the old fabric that a scuff takes, the likelier it is to shed a fiber.
fn World.raise_lint(edit self, scuff: Scuff) {
  cell = @bench.cloth.at(scuff.spot)
  if cell.is_darned { return }
  chance = F64(min(scuff.amount, cell.original)) / 2500.0
  @lint.shed(stage.place_of(scuff.spot), @pattern().ground, chance)
}

fn World.note_darn(edit self, darn: Darn) {
  for thread in darn.threads {
    (start, end) = darn.grain.ends_of(thread.pass)
    @note_change(start)
    @note_change(end)
  }
}

fn World.note_change(edit self, spot: Spot) {
  place = stage.place_of(spot)
  so_far = @changed else Region { low: place, high: place }
  @changed = Region { low: so_far.low.min(place), high: so_far.high.max(place) }
}
