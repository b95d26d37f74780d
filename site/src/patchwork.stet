// The finished darns, as the strands that are left of them.
import shading { mix, rgb }
import ./rules/cloth { Cloth, Spot, Strength, full_strength }
import ./rules/darn { Darn, is_woven }
import ./rules/grain { Crossing }
import ./scene/stitches { Stitches }
import ./scene/strand { Strand }
import ./stage { Region }

// A strand stays as worn as its spot has ever been, even once a later darn has made that sound.
// `depth` counts the darns that lie over it.
data Piece { strand: Strand, spot: Spot, strength: Strength = full_strength, depth: Int = 0 }

// The pieces are in the order that they're drawn. `earlier` has them as they were just before the
// last darn was added, until that's taken out.
pub type Patchwork {
  pieces: List<Piece> = [],
  earlier: List<Piece>? = none,
  pub readonly darn_count: Int = 0,
}
  claim every method except [add, take_out] {
    @darn_count == old @darn_count and identical(@earlier, old @earlier)
  }

// Whether a piece has cloth under it, and looks at least as worn as that cloth is.
spec fn Piece.rests_on(self, cloth: Cloth) -> Bool { 0 < @strength <= cloth.at(@spot).strength }

pub spec fn Patchwork.rests_on(self, cloth: Cloth) -> Bool {
  every piece in @pieces { piece.rests_on(cloth) }
}

pub fn Patchwork.new() -> Patchwork { Patchwork {} }

// What's under two later darns can't be seen, and is forgotten so that the layers don't pile up.
pub fn Patchwork.add(edit self, cloth: Cloth, darn: Darn, patch: Set<Crossing>) {
  claim @darn_count == old @darn_count + 1 and identical(@earlier, some(old @pieces))
  claim @rests_on(cloth)

  passes = darn.threads.map(thread => thread.pass)
  covered = Set.of(cloth.spots().filter(spot => is_woven(darn.grain, passes, spot)))
  @earlier = @pieces
  for edit piece in @pieces {
    if covered.has(piece.spot) { piece.depth += 1 }
  }

  @pieces.retain(piece => piece.depth < 2)
  Stitches { below, above } = Stitches.of(darn, patch)
  for strand in below + above {
    middle = strand.from.mix(strand.to, 0.5)
    @pieces.push(Piece { strand, spot: stage.spot_at(middle - stage.sag(middle)) })
  }

  @darn_count += 1

  // A tail looks as worn as the cloth that it's sewn to.
  _ = @wear(cloth)
}

pub fn Patchwork.can_take_out(self) -> Bool { @earlier is not none }

// Call this when the last darn has been taken out of the cloth. The earlier ones catch up on the
// wear that they've had since.
pub fn Patchwork.take_out(edit self, cloth: Cloth) {
  proved require @can_take_out()
  claim @darn_count == old @darn_count - 1 and not @can_take_out() and @rests_on(cloth)

  // Unless the cloth under them has worn, the earlier darns' strands are all back, in their order.
  claim if old @earlier is some(kept) and every piece in kept { piece.rests_on(cloth) } {
    identical(@pieces, kept)
  }

  @pieces = @earlier.take() else panic("there's a last darn")
  @darn_count -= 1
  _ = @wear(cloth)
}

// Call this whenever the cloth has been worn. It returns the strands that have worn through.
pub fn Patchwork.wear(edit self, cloth: Cloth) -> List<Strand> {
  claim @rests_on(cloth)

  // A strand is left alone unless the cloth under it has worn.
  claim every piece in old @pieces {
    if piece.rests_on(cloth) {
      any kept in @pieces { identical(kept, piece) }
    }
  }

  for edit piece in @pieces {
    piece.strength = min(piece.strength, cloth.at(piece.spot).strength)
  }

  broken = @pieces.filter(piece => piece.strength == 0).map(piece => piece.strand)
  @pieces.retain(piece => piece.strength > 0)
  broken
}

pub fn Patchwork.strands(self, within: Region) -> List<Strand> {
  @pieces.filter_map(piece => if within.has(stage.place_of(piece.spot)) {
    piece.as_worn()
  } else {
    none
  })
}

// Worn wool is thin and faded, and has been pushed askew.
fn Piece.as_worn(self) -> Strand {
  if @strength == full_strength { return @strand }
  worn = 1 - F32(@strength) / F32(full_strength)
  skew = shading.direction(@strand.twist * 40) * (worn * worn * 0.3)
  Strand {
    ..@strand,
    from: @strand.from + skew,
    to: @strand.to - skew,
    color: @strand.color.mix(rgb(0.6, 0.56, 0.5), 0.3 * worn),
    radius: @strand.radius * mix(1, 0.35, worn),
  }
}
