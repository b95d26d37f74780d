// The workbench: the cloth, the wool and the darn in hand. Every change to them goes through here,
// so whatever the planner, the moths or a hand may try, the world's rules hold.
import ./basket { Basket, Scrap, Slot }
import ./cloth { Cloth, Spot, Strength }
import ./darn { Darn, Thread, is_anchored, is_under_end, is_under_tail, is_woven }
import ./grain { Grain, Pass }
import ./weave { Weave }

// A tear cuts threads that are closer than this, which is about as far as it rips the cloth.
const cutting_reach = 3

pub data Scuff { spot: Spot, amount: Strength }

// All that these scuffs would take from one cell.
spec fn wear_at(scuffs: [Scuff], spot: Spot) -> Int {
  scuffs.sum(scuff => if scuff.spot == spot { scuff.amount } else { 0 })
}

// A finished darn, and the whole cloth as it was just before.
pub data Finished { darn: Darn, beneath: Cloth }

// Whether a cloth differs from the one beneath this darn only by the darn and by wear.
spec fn Finished.lies_on(self, cloth: Cloth) -> Bool {
  cloth.width == @beneath.width and cloth.height == @beneath.height and every spot: Spot {
    (under, now) = (@beneath.at(spot), cloth.at(spot))
    is_under = cloth.has(spot) and @darn.covers(spot)
    now.original <= under.original
      and (is_under or (now.strength <= under.strength and now.is_darned == under.is_darned))
  }
}

// `planned` has the passes that the darn in hand needs, and is empty once that's finished or
// spoiled. `last` is the darn that was finished last, until it's taken out. `sewn` is the wool in
// finished darns, and `unpicked` is the wool that was in those that were spoiled or taken out.
pub type Bench {
  pub readonly cloth: Cloth,
  pub readonly basket: Basket,
  pub readonly darn: Darn = Darn { grain: :upright, weave: :plain },
  pub readonly planned: List<Pass> = [],
  pub readonly last: Finished? = none,
  pub readonly sewn: Int = 0,
  pub readonly unpicked: Int = 0,
}
  // Every thread of the darn in hand starts and ends in sound cloth.
  claim every thread in @darn.threads { is_anchored(@cloth, @darn.grain, thread.pass) }
  // So no end dangles in a hole or off the cloth, or is held by less than 70% of its strength.
  claim every thread in @darn.threads {
    @cloth.at(@darn.grain.spot_of(thread.pass.crossing(thread.pass.low()))).strength >= 700
      and @cloth.at(@darn.grain.spot_of(thread.pass.crossing(thread.pass.high()))).strength >= 700
  }
  // Every thread has some length, and none is laid along another.
  claim every thread in @darn.threads { thread.pass.from != thread.pass.to }
  claim every later in 0..@darn.threads.size {
    every earlier in 0..later {
      not @darn.threads[earlier].pass.overlaps(@darn.threads[later].pass)
    }
  }
  // The wool that has been used matches the length that has been laid.
  claim @basket.drawn == @sewn + @unpicked + @darn.wool()
  // Since the last darn was finished, the cloth has only worn.
  claim if @last is some(last) { last.lies_on(@cloth) }
  // A darn keeps the grain and the weave that it began with, whatever method is added later.
  claim every method except [begin] {
    @darn.grain == old @darn.grain and @darn.weave == old @darn.weave
  }
  // Each of these is changed only by the methods that are named, whose own claims say how.
  claim every method except [wear, finish, take_out] { identical(@cloth, old @cloth) }
  claim every method except [lay, restock] { identical(@basket, old @basket) }
  claim every method except [lay, wear, cut, unpick, finish, take_out] {
    @darn.threads == old @darn.threads
  }
  claim every method except [begin, wear, cut, unpick, finish, take_out] {
    @planned == old @planned
  }
  claim every method except [finish, take_out] {
    @sewn == old @sewn and identical(@last, old @last)
  }
  claim every method except [wear, cut, unpick, take_out] { @unpicked == old @unpicked }

pub spec fn Bench.is_bare(self) -> Bool { @darn.threads.is_empty() and @planned.is_empty() }

// Whether the darn that was in hand is gone, and all of its wool has been counted as unpicked.
pub spec fn Bench.has_unpicked(self, before: Bench) -> Bool {
  @is_bare() and @unpicked == before.unpicked + before.darn.wool()
}

// Whether every thread of the darn in hand is one that was planned.
pub spec fn Bench.is_as_planned(self) -> Bool {
  every thread in @darn.threads { @planned.has(thread.pass) }
}

// Whether the darn in hand is as it was, and each of its passes that had its anchors still has.
pub spec fn Bench.has_spared_darn(self, before: Bench) -> Bool {
  @darn == before.darn and @planned == before.planned and every pass in @planned {
    if is_anchored(before.cloth, @darn.grain, pass) { is_anchored(@cloth, @darn.grain, pass) }
  }
}

pub fn Bench.new(take cloth: Cloth, scraps: [Scrap]) -> Bench {
  claim identical(result.cloth, cloth) and result.basket.scraps == scraps
  claim result.darn.threads.is_empty() and result.sewn == 0 and result.unpicked == 0

  Bench { cloth, basket: Basket(scraps) }
}

// This is true from when a darn is begun until it's finished or spoiled.
pub fn Bench.has_darn_in_hand(self) -> Bool { not @planned.is_empty() }

// Puts a fresh scrap in a slot. What was left there becomes an offcut, and doesn't count as used.
pub fn Bench.restock(edit self, slot: Slot, fresh: Scrap) {
  claim identical(self, Bench { ..old self, basket: @basket })
  claim @basket.differs_only_by(old @basket, slot, fresh.dye, fresh.length)
  claim @basket.supplied == old @basket.supplied + fresh.length
  claim @basket.offcuts == old @basket.offcuts + old @basket.scraps[slot].length

  @basket.restock(slot, fresh)
}

pub fn Bench.begin(edit self, grain: Grain, weave: Weave, take planned: List<Pass>) {
  proved require @darn.threads.is_empty()
  claim identical(self, Bench { ..old self, darn: Darn { grain, weave }, planned })

  (@darn, @planned) = (Darn { grain, weave }, planned)
}

pub type Outcome = laid | no_anchor | no_length | overlapping | too_little_wool

// Adds a thread to the darn in hand. All of its wool is measured off before the needle moves.
pub fn Bench.lay(edit self, pass: Pass, slot: Slot) -> Outcome {
  spec scrap = old @basket.scraps[slot]
  spec has_anchors = is_anchored(old @cloth, old @darn.grain, pass)
  spec has_room = every thread in old @darn.threads { not thread.pass.overlaps(pass) }
  claim (result == :laid) == (has_anchors and has_room and 0 < pass.length() <= scrap.length)

  // The mender throws a scrap away on this answer, so it's given only if more wool would help.
  claim (result == :too_little_wool) == (has_anchors and has_room and scrap.length < pass.length())
  claim @basket.supplied == old @basket.supplied and @basket.offcuts == old @basket.offcuts
  claim if result != :laid { identical(self, old self) }
  claim if result == :laid {
    @darn.threads == old @darn.threads + [Thread { pass, dye: scrap.dye }]
      and @basket.differs_only_by(old @basket, slot, scrap.dye, scrap.length - pass.length())
  }

  if not is_anchored(@cloth, @darn.grain, pass) { return :no_anchor }
  if pass.length() == 0 { return :no_length }
  if @darn.threads.any(thread => thread.pass.overlaps(pass)) { return :overlapping }
  if not @basket.draw(slot, pass.length()) { return :too_little_wool }
  @darn.threads.push(Thread { pass, dye: @basket.scraps[slot].dye })
  :laid
}

// Makes the darn in hand part of the cloth, so that later ones can anchor in it, and returns it.
pub fn Bench.finish(edit self) -> Darn {
  // Only a whole darn is finished, and so never one that's been spoiled.
  proved require not @planned.is_empty() and @darn.passes() == @planned

  // No hole counts as mended unless wool has really been woven over it.
  claim every spot: Spot {
    @cloth.is_sound(spot)
      == ((old @cloth).is_sound(spot) or (@cloth.has(spot) and result.covers(spot)))
  }

  // What it covers is as good as new, and the rest of the cloth is left just as it was.
  claim every spot: Spot {
    (before, after) = ((old @cloth).at(spot), @cloth.at(spot))
    if @cloth.has(spot) and result.covers(spot) {
      after.is_darned_from(before)
    } else {
      after == before
    }
  }

  claim result == old @darn and @is_bare()
  claim @sewn == old @sewn + result.wool()
  claim @last is some(last) and last.darn == result and identical(last.beneath, old @cloth)

  finished = @darn
  @last = Finished { darn: finished, beneath: @cloth }
  @cloth.cover(spot => is_woven(finished.grain, @planned, spot))
  @sewn += finished.wool()
  @darn.threads.clear()
  @planned.clear()
  finished
}

// Gives up the darn in hand, and returns its threads. Their wool stays used.
pub fn Bench.unpick(edit self) -> List<Thread> {
  claim @has_unpicked(old self) and result == old @darn.threads

  pull_out(edit @darn, edit @planned, edit @unpicked)
}

// Tears at these spots. If that cuts a thread, the darn is unpicked, and its threads are returned.
pub fn Bench.cut(edit self, spots: [Spot]) -> List<Thread> {
  spec is_cut = any thread in old @darn.threads {
    any spot in spots { (old @darn.grain).is_near(thread.pass, spot, 3) }
  }

  claim if is_cut {
    @has_unpicked(old self) and result == old @darn.threads
  } else {
    identical(self, old self) and result.is_empty()
  }

  is_hit = @darn.threads.any(thread => {
    spots.any(spot => @darn.grain.is_near(thread.pass, spot, cutting_reach))
  })

  if is_hit { @unpick() } else { [] }
}

// Whether there's cloth to lose at this spot, and the darn in hand has an anchor or a tail on it.
// That counts the threads that are still to be laid.
pub fn Bench.darn_needs(self, spot: Spot) -> Bool {
  @cloth.can_wear(spot)
    and not @cloth.is_hole(spot)
    and (is_under_end(@darn.grain, @planned, spot) or is_under_tail(@darn.grain, @planned, spot))
}

// Whether wearing the cloth to this would take a thread's anchor, or open a new hole under a tail.
spec fn Bench.is_spoiled_by(self, worn: Cloth) -> Bool {
  loses_anchor = any thread in @darn.threads { not is_anchored(worn, @darn.grain, thread.pass) }
  loses_anchor or any spot: Spot {
    worn.is_hole(spot) and not @cloth.is_hole(spot) and is_under_tail(@darn.grain, @planned, spot)
  }
}

// Wears the cloth. If that spoils the darn in hand, it's unpicked, and its threads are returned.
pub fn Bench.wear(edit self, scuffs: [Scuff]) -> List<Thread> {
  claim every spot: Spot { @cloth.at(spot).strength <= (old @cloth).at(spot).strength }

  // Only the scuffed cells wear, and inside the hem each loses just what its scuffs add up to.
  claim every spot: Spot {
    scuffs.any(scuff => scuff.spot == spot) or @cloth.at(spot) == (old @cloth).at(spot)
  }

  claim every spot: Spot {
    @cloth.is_in_hem(spot)
      or @cloth.at(spot).is_worn_from((old @cloth).at(spot), wear_at(scuffs, spot))
  }

  claim if (old self).is_spoiled_by(@cloth) {
    @has_unpicked(old self) and result == old @darn.threads
  } else {
    identical(self, Bench { ..old self, cloth: @cloth }) and result.is_empty()
  }

  // Wear that keeps off the cells which the darn in hand needs can't spoil it, now or later.
  claim if (old self).is_as_planned()
      and not scuffs.any(scuff => (old self).darn_needs(scuff.spot)) {
    @has_spared_darn(old self)
  }

  // A stroke scuffs each cell many times, and it's costly to look for the tails over one.
  intact = Set.of(scuffs.map(scuff => scuff.spot).filter(spot => not @cloth.is_hole(spot))).keys()
  for done, scuff in scuffs {
    // Each cell has lost what the scuffs so far add up to. The proof is far slower without this.
    invariant every spot: Spot {
      @cloth.is_in_hem(spot)
        or @cloth.at(spot).is_worn_from((old @cloth).at(spot), wear_at(scuffs[..done], spot))
    }

    // And none has gained.
    invariant every spot: Spot { @cloth.at(spot).strength <= (old @cloth).at(spot).strength }

    @cloth.wear(scuff.spot, scuff.amount)
  }

  // Each new hole is at a cell that was scuffed, so no other has to be looked at.
  prove every spot: Spot {
    if @cloth.is_hole(spot) and not (old @cloth).is_hole(spot) { intact.has(spot) }
  }

  if not is_spoiled(@darn, @planned, @cloth, intact) { return [] }
  pull_out(edit @darn, edit @planned, edit @unpicked)
}

// Takes out the darn that was finished last, and returns it. Its wool stays used. If that spoils
// the darn in hand, as wear would, that one is unpicked and its threads are returned too.
pub fn Bench.take_out(edit self) -> (Darn, List<Thread>) {
  proved require @last is not none
  claim @last is none
  claim old @last is some(taken) and result.0 == taken.darn and @sewn == old @sewn - result.0.wool()

  // Each cell under it is as it was just before, or as it is now if that's weaker. No other
  // changes.
  claim old @last is some(taken) and every spot: Spot {
    (darned, now) = ((old @cloth).at(spot), @cloth.at(spot))
    if @cloth.has(spot) and taken.darn.covers(spot) {
      now.is_bared_from(darned, taken.beneath.at(spot))
    } else {
      now == darned
    }
  }

  // It never strengthens a cell, and it neither harms the old fabric nor brings any back.
  claim every spot: Spot {
    @cloth.at(spot).strength <= (old @cloth).at(spot).strength
      and @cloth.at(spot).original == (old @cloth).at(spot).original
  }

  // A cell that's just as the darn left it is just as it was before.
  claim old @last is some(taken) and every spot: Spot {
    (under, darned) = (taken.beneath.at(spot), (old @cloth).at(spot))
    if darned == under or darned.is_darned_from(under) { @cloth.at(spot) == under }
  }

  claim if (old self).is_spoiled_by(@cloth) {
    @is_bare() and result.1 == old @darn.threads
  } else {
    @darn == old @darn and @planned == old @planned and result.1.is_empty()
  }

  Finished { darn: gone, beneath } = @last.take() else panic("there's a last darn")
  reopened = @cloth.uncover(beneath)
  @sewn -= gone.wool()
  @unpicked += gone.wool()
  if not is_spoiled(@darn, @planned, @cloth, reopened) { return (gone, []) }
  (gone, pull_out(edit @darn, edit @planned, edit @unpicked))
}

// Once the cloth has weakened, the bench's claims may not hold until the darn in hand is out, and
// until then none of its methods can be called. So these two take just the fields that they need.

// Whether a laid thread has lost an anchor, or a new hole has opened under a tail. None of the
// `weakened` cells was a hole before, and every new hole is among them.
fn is_spoiled(darn: Darn, planned: [Pass], cloth: Cloth, weakened: [Spot]) -> Bool {
  darn.threads.any(thread => not is_anchored(cloth, darn.grain, thread.pass))
    or weakened.any(spot => cloth.is_hole(spot) and is_under_tail(darn.grain, planned, spot))
}

// Empties the darn and its plan, counts its wool as unpicked, and returns its threads.
fn pull_out(edit darn: Darn, edit planned: List<Pass>, edit unpicked: Int) -> List<Thread> {
  unpicked += darn.wool()
  planned.clear()
  replace(edit darn.threads, [])
}
