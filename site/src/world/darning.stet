// The mender's turn, and what follows from it for the needle, the balls and the finished darns.
part of world

// The mender has its turn, and the needle and the balls then follow it.
fn World.step_darning(edit self, seconds: F32, weave: Weave?, is_chalking: Bool = false) {
  @step_mender(seconds, weave, is_chalking)
  @needle.step(seconds, @mender.job)
  for slot, edit ball in @balls {
    ball.step(seconds, @bench.basket.scraps[slot], @stage.home_of(slot), @mender.picked == slot)
  }
}

fn World.step_mender(edit self, seconds: F32, weave: Weave?, is_chalking: Bool) {
  // The tally gains a darn only with its wool, and that's then the one that can be taken out.
  claim if @patchwork.darn_count == old @patchwork.darn_count {
    @bench.sewn == old @bench.sewn and identical(@bench.last, old @bench.last)
  } else {
    @patchwork.darn_count == old @patchwork.darn_count + 1
      and @patchwork.can_take_out()
      and @bench.last is some(last)
      and @bench.sewn == old @bench.sewn + last.darn.wool()
  }

  // These pass on what the mender's step claims.
  claim if old @mender.marks.is_empty() { @mender.marks.is_empty() }
  claim if old @mender.job is none { @patchwork.darn_count == old @patchwork.darn_count }
  claim if old @mender.job is not none or @mender.job is none {
    @bench.darn.weave == old @bench.darn.weave
  } else if (old @mender).next_weave(weave) is some(wanted) {
    @bench.darn.weave == wanted
  }

  if @messages.holds_up_mender() { return @messages.count_down(:unpicking, seconds) }

  attention = stage.spot_at(@hand.at)
  var busy = @moths.all.filter(moth => moth.errand == :feeding).map(moth => stage.spot_at(moth.at))
  if @hand.is_busy() { busy.push(attention) }
  wishes = Wishes { weave, attention, busy, is_chalking }
  events = @mender.step(edit @bench, seconds, wishes)
  for done, event in events {
    invariant @patchwork.darn_count
      == old @patchwork.darn_count + events[..done].count(past => past is :finished(_, _))
    invariant @patchwork.darn_count == old @patchwork.darn_count or @patchwork.can_take_out()

    match event {
      :restocked(slot) => @replace_ball(slot)
      :finished(darn, plan) => @keep_darn(darn, plan)
      :spoiled(threads) => @tell_of_spoiling(threads)
    }
  }
}

// Nothing proves that each cell which a darn mends joins the rest, so any that doesn't falls away.
fn World.keep_darn(edit self, darn: Darn, plan: Plan) {
  proved require @bench.last is not none
  claim @patchwork.darn_count == old @patchwork.darn_count + 1 and @patchwork.can_take_out()
  claim @bench.sewn == old @bench.sewn and identical(@bench.last, old @bench.last)
  claim identical(@mender, old @mender) and @bench.darn.weave == old @bench.darn.weave

  @patchwork.add(@bench.cloth, darn, plan.patch)
  @drop_islands()
  @note_darn(darn)
}

// The end of the old ball blows away, and the fresh one rolls in from beyond the table's edge.
fn World.replace_ball(edit self, slot: Slot) {
  Ball { at, color, .. } = @balls[slot]
  @lint.add(Strand { from: at - 3, to: at + 3, color, radius: 0.32 })
  @balls[slot] = Ball(@bench.basket.scraps[slot], @stage.home_of(slot) + @stage.outward() * 40)
}
