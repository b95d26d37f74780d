// The scraps of wool that there are to darn with. Lengths are in cells.

pub const slot_count = 7

pub type Slot = Int where 0 <= it < slot_count
pub type Length = Int where it >= 0

pub table Dye | color: u32 | is_pale: Bool {
  poppy       | 0xe8392c   | false
  tangerine   | 0xfb7a24   | true
  marigold    | 0xffb81f   | true
  primrose    | 0xfbe57a   | true
  lime        | 0xaed136   | true
  fern        | 0x2c9452   | false
  mint        | 0x8fe3c0   | true
  peacock     | 0x088a96   | false
  sky         | 0x62bdf2   | true
  cobalt      | 0x2653c9   | false
  indigo      | 0x1f2a6b   | false
  lilac       | 0xb9a0f0   | true
  damson      | 0x73309a   | false
  raspberry   | 0xd41f6b   | false
  rose        | 0xff9bb0   | true
}

pub data Scrap { dye: Dye, length: Length }

// `drawn` has gone into needles, and `offcuts` are the ends that were put aside.
pub type Basket {
  pub readonly scraps: List<Scrap>,
  pub readonly supplied: Length,
  pub readonly drawn: Length = 0,
  pub readonly offcuts: Length = 0,
}
  claim @scraps.size == slot_count
  claim @supplied == @scraps.sum(scrap => scrap.length) + @drawn + @offcuts

// Whether that slot has this much of this dye, and every other slot is as it was.
pub spec fn Basket.differs_only_by(
  self,
  before: Basket,
  slot: Slot,
  dye: Dye,
  length: Int,
) -> Bool {
  @scraps[slot].dye == dye
    and @scraps[slot].length == length
    and every other in 0..slot_count { other == slot or @scraps[other] == before.scraps[other] }
}

pub fn Basket.new(scraps: [Scrap]) -> Basket {
  require scraps.size == slot_count
  claim result.scraps == scraps and result.drawn == 0 and result.offcuts == 0

  Basket { scraps, supplied: scraps.sum(scrap => scrap.length) }
}

// Takes all of this length from one scrap, or else takes nothing and returns false.
pub fn Basket.draw(edit self, slot: Slot, length: Length) -> Bool {
  claim result == (old @scraps[slot].length >= length)
  claim if result { @scraps[slot].length == old @scraps[slot].length - length }
  claim if not result { identical(self, old self) }

  if @scraps[slot].length < length { return false }
  @scraps[slot].length -= length
  @drawn += length
  true
}

// Puts what's left of a scrap with the offcuts, and a fresh one in its place.
pub fn Basket.restock(edit self, slot: Slot, fresh: Scrap) {
  claim @scraps[slot] == fresh and @supplied == old @supplied + fresh.length
  claim @offcuts == old @offcuts + old @scraps[slot].length

  @offcuts += @scraps[slot].length
  @supplied += fresh.length
  @scraps[slot] = fresh
}
