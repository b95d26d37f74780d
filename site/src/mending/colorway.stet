// Choosing wool. A weave shows best where a pale thread crosses a deep one, so the basket keeps
// pale scraps in its even slots and deep ones in its odd slots.
import random { Rng }
import ../rules/basket { Dye, Scrap, Slot }
import ../rules/cloth { Cloth }
import ../rules/darn { Thread, is_anchored }
import ../rules/grain { Grain, Pass }
import ./mark { Choices }

// A fresh scrap is long enough for any pass, even from corner to corner.
const shortest_scrap = 3 * cloth.max_side
const longest_scrap = 1500

// Otherwise the mender could throw away scrap after scrap, and never begin the pass.
pub proof fn fresh_scraps_suffice(cloth: Cloth, grain: Grain, pass: Pass) {
  require is_anchored(cloth, grain, pass)
  claim pass.length() <= shortest_scrap
}

fn all_slots() -> List<Slot> { List.filled_by(basket.slot_count, slot => Slot(slot)) }

fn holds_pale(slot: Slot) -> Bool { slot % 2 == 0 }

// A scrap for this slot, in a color that the basket doesn't have.
pub fn fresh_scrap(slot: Slot, scraps: [Scrap], edit rng: Rng) -> Scrap {
  claim result.length >= shortest_scrap

  dyes =
    Dye.all.filter(dye => dye.is_pale == holds_pale(slot) and scraps.all(scrap => scrap.dye != dye))
  dye = rng.choice(dyes) else panic("there are more dyes than slots")
  scrap_of(dye, edit rng)
}

pub fn scrap_of(dye: Dye, edit rng: Rng) -> Scrap {
  claim result.dye == dye and result.length >= shortest_scrap

  Scrap { dye, length: rng.between(shortest_scrap, longest_scrap) }
}

// The slot to clear for one of a mark's wools. It's of the same shade, and doesn't hold the mark's
// other wool. It's the shortest, but for any that these threads have come from.
pub fn spare_slot(dye: Dye, scraps: [Scrap], choices: Choices, threads: [Thread]) -> Slot {
  claim holds_pale(result) == dye.is_pale
  claim choices.warp != scraps[result].dye and choices.weft != scraps[result].dye

  spare = all_slots()
    .filter(slot => holds_pale(slot) == dye.is_pale and not choices.has_wool(scraps[slot].dye))
  spare.min_by(slot => (threads.any(thread => thread.dye == scraps[slot].dye), scraps[slot].length))
    else panic("each shade has three slots, and no two have one color")
}

pub fn first_scraps(edit rng: Rng) -> List<Scrap> {
  var scraps = List<Scrap>()
  for slot in 0..basket.slot_count { scraps.push(fresh_scrap(slot, scraps, edit rng)) }
  scraps
}

// The warp and the weft each take turns between two scraps, in stripes of so many threads.
pub data Colorway { warp: (Slot, Slot), weft: (Slot, Slot), stripe: Int }

// The slots of the pale scraps or the deep ones, with the longer mostly first. So a darn seldom
// runs short, and seldom has the colors of the last.
fn fullest_first(scraps: [Scrap], is_pale: Bool, edit rng: Rng) -> List<Slot> {
  appeal = scraps.map(scrap => scrap.length + rng.below(1300))
  all_slots().filter(slot => holds_pale(slot) == is_pale).sorted_by(slot => -appeal[slot])
}

// It's used for whichever wools these choices leave open.
pub fn Colorway.new(scraps: [Scrap], choices: Choices, edit rng: Rng) -> Colorway {
  if (choices.warp else choices.weft) is some(chosen) {
    slot = fullest_first(scraps, not chosen.is_pale, edit rng)[0]
    return Colorway { warp: (slot, slot), weft: (slot, slot), stripe: 1 }
  }

  is_warp_pale = rng.chance(0.5)
  a = fullest_first(scraps, is_warp_pale, edit rng)
  b = fullest_first(scraps, not is_warp_pale, edit rng)
  match rng.below(8) {
    0 => Colorway { warp: (a[0], b[0]), weft: (a[0], b[0]), stripe: 4 }      // Checks.
    1 => Colorway { warp: (a[0], a[1]), weft: (b[0], b[1]), stripe: 6 }      // A plaid.
    2 | 3 => Colorway { warp: (a[0], a[0]), weft: (b[0], b[1]), stripe: 4 }  // Stripes.
    else => Colorway { warp: (a[0], a[0]), weft: (b[0], b[0]), stripe: 1 }
  }
}

pub fn Colorway.slot_for(self, pass: Pass) -> Slot {
  (first, second) = if pass.role == :warp { @warp } else { @weft }
  if pass.line.floor_mod(2 * @stripe) < @stripe { first } else { second }
}
