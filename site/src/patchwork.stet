// The finished darns, as the strands that are left of them.
import ./rules/cloth { Cloth, Spot }
import ./rules/darn { Darn }
import ./rules/grain { Crossing }
import ./scene/stitches { Stitches }
import ./scene/strand { Strand }
import ./stage

// `depth` counts the darns that lie over it.
data Piece { strand: Strand, spot: Spot, depth: Int = 0 }

// The pieces are in the order that they're drawn.
pub type Patchwork { pieces: List<Piece> = [], pub readonly darn_count: Int = 0 }

pub fn Patchwork.new() -> Patchwork { Patchwork {} }

// What's under two later darns can't be seen, and is forgotten so that the layers don't pile up.
pub fn Patchwork.add(edit self, cloth: Cloth, darn: Darn, patch: Set<Crossing>) {
  covered = Set.of(cloth.spots().filter(spot => darn.covers(spot)))
  for edit piece in @pieces {
    if covered.has(piece.spot) { piece.depth += 1 }
  }

  @pieces.retain(piece => piece.depth < 2)
  Stitches { below, above } = Stitches.of(darn, patch)
  for strand in below + above {
    middle = strand.from.mix(strand.to, 0.5)
    @pieces.push(Piece { strand, spot: stage.spot_at(middle - stage.sag(middle)) })
  }

  if not darn.threads.is_empty() { @darn_count += 1 }
}

pub fn Patchwork.strands(self) -> List<Strand> { @pieces.map(piece => piece.strand) }
