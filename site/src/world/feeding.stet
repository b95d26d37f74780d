// The moths' turn: when they come, and what they may eat.
part of world

// No more come while the mender is behind, or while the viewer has the chalk.
fn World.step_moths(edit self, seconds: F32, settings: Settings) {
  // No moth spoils the darn in hand, now or when a later pass has its turn.
  claim @bench.has_spared_darn(old @bench)

  var threats = List<Vec2>()
  if @hand.over is some(place) { threats.push(place) }
  if @mender.job is not none { threats.push(@needle.pose.eye) }
  if not settings.has_moths {
    @moths.shoo()
  } else if settings.tool == :chalk {
    @moths.turn_back()
  } else if @mender.backlog.size < 2 {
    @moths.lure(seconds, @bench.cloth, threats)
  }

  for meal in @moths.step(seconds, threats) {
    if not @feed_moth(meal.scuffs) { @moths.shoo_one(meal.moth) }
  }
}

// Lets a moth eat, unless the darn in hand needs any of that, or of a piece that would fall out.
fn World.feed_moth(edit self, scuffs: [Scuff]) -> Bool {
  claim @bench.has_spared_darn(old @bench)
  claim if not result { identical(self, old self) }

  // It doesn't even thin an anchor or the cloth under a tail.
  claim every spot: Spot {
    if (old @bench).darn_needs(spot) { @bench.cloth.at(spot) == (old @bench.cloth).at(spot) }
  }

  // With no darn in hand, it's never refused.
  claim result or not old @bench.planned.is_empty()

  // The threads that are laid were planned, so the plan has all of the anchors and tails.
  prove @bench.is_as_planned()

  // The bite is tried on a copy, to find what would fall out. That's then lost with the bite, so no
  // island is left to drop.
  var eaten = copy @bench.cloth
  for scuff in scuffs { eaten.wear(scuff.spot, scuff.amount) }
  lost = scuffs + abrasion.falling_out(eaten)
  if lost.any(scuff => @bench.darn_needs(scuff.spot)) { return false }
  @wear(lost)
  true
}
