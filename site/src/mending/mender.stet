// The mender chooses the next repair, and works through its plan a pass at a time.
import random { Rng }
import shading
import ../rules/basket { Slot }
import ../rules/bench { Bench }
import ../rules/cloth { Spot }
import ../rules/darn { Darn, Thread, is_woven }
import ../rules/grain { Pass }
import ../rules/weave { Weave }
import ./colorway { Colorway }
import ./mark { Choices, Mark, Refusal, fewest_cells, most_marks }
import ./plan { Plan }
import ./survey { Damage }

pub const chalking_seconds: F32 = 0.9
const seconds_between_looks: F32 = 0.4

// The needle speeds up on a large darn, so that none takes longer than this.
const longest_darn_seconds: F32 = 26

// The mender keeps this many cells away from a hand or a moth that's still at work.
const elbow_room = 7

// What the viewer would like. With no `weave`, the mender chooses one for each darn of its own, and
// while `is_chalking` it begins none of those. Damage near `attention` is mended first, and damage
// or a mark near one of the `busy` spots is left for now.
pub data Wishes {
  weave: Weave? = none,
  attention: Spot = Spot { x: 0, y: 0 },
  busy: List<Spot> = [],
  is_chalking: Bool = false,
}

// A darn that's `spoiled` comes with those of its threads that hadn't already come away.
pub type Event = restocked(Slot) | finished(darn: Darn, plan: Plan) | spoiled(List<Thread>)

// Whether the darn that an event hands over, if any, is the one that began, with this much wool.
spec fn Event.keeps_to(self, began: Darn, wool: Int) -> Bool {
  :finished(darn, _) = self else return true
  darn.grain == began.grain and darn.weave == began.weave and darn.wool() == wool
}

// Whether the darn that an event hands over, if any, has just the threads that were planned.
spec fn Event.is_whole(self) -> Bool {
  :finished(darn, plan) = self else return true
  darn.passes() == plan.passes
}

// Whether at most one darn was finished, and the bench's last darn has changed just if one was.
pub spec fn keeps_last(events: [Event], before: Bench, after: Bench) -> Bool {
  if events.count(event => event is :finished(_, _)) == 0 {
    return identical(after.last, before.last) and after.sewn == before.sewn
  }

  events.count(event => event is :finished(_, _)) == 1
    and after.last is some(last)
    and after.sewn == before.sewn + last.darn.wool()
}

// The pass that the needle is on. Its `progress` runs from 0 to 1.
pub data Stitching { pass: Pass, slot: Slot, progress: F32 = 0 }

// The needle spends this share of each pass turning round.
pub const turning_share: F32 = 0.3

// The step that the thread has reached. It's drawn through slowly at each end.
pub fn Stitching.step(self) -> F32 {
  shading.mix(F32(@pass.from), F32(@pass.to), shading.smoothstep(turning_share, 1, @progress))
}

// What a darn is for: so many holes that the mender has found, or the first of the viewer's marks.
pub type Purpose = holes(Int) | mark(Choices)

fn Purpose.choices(self) -> Choices {
  if self is :mark(kept) { kept } else { Choices {} }
}

// `next` is the position in the plan of the pass that comes after this one.
pub data Job {
  plan: Plan,
  colorway: Colorway,
  purpose: Purpose,
  haste: F32,
  age: F32 = 0,
  next: Size = 0,
  stitching: Stitching? = none,
}

pub fn Job.is_marked(self) -> Bool { @purpose is :mark(_) }

// Whether the bench has this job's plan, and a thread for each of the passes before its next.
spec fn Job.is_on(self, bench: Bench) -> Bool {
  bench.planned == @plan.passes
    and not bench.planned.is_empty()
    and @next <= @plan.passes.size
    and bench.darn.passes() == @plan.passes[..@next]
}

// `picked` is the ball that the viewer has picked for the rest of the warp or the weft. `backlog`
// has a spot of each repair that's waiting, in the order that they were found. `marks` are in the
// order that they were drawn, and each stays until its darn is finished.
pub type Mender {
  pub readonly job: Job? = none,
  pub readonly picked: Slot? = none,
  pub readonly backlog: List<Spot> = [],
  pub readonly marks: List<Mark> = [],
  rng: Rng,
  rest: F32 = 0,
}
  claim @marks.size <= 5 and every mark in @marks { mark.cells.size >= 16 }
  claim every method except [add_mark, rub_out, step, advance_job] { identical(@marks, old @marks) }

// Whether the darn in hand is the one that's planned. With no job, or one that has been spoiled
// since the last step, the bench has no darn.
pub spec fn Mender.is_at(self, bench: Bench) -> Bool {
  job = @job else return bench.is_bare()
  job.plan.grain == bench.darn.grain
    and (bench.is_bare() or job.is_on(bench))
    and job.keeps_to_mark(@marks, bench)
}

// Whether a job that's for a mark is for the first, with its choices and all of its cells.
spec fn Job.keeps_to_mark(self, marks: [Mark], bench: Bench) -> Bool {
  :mark(choices) = @purpose else return true
  not marks.is_empty()
    and choices == marks[0].choices
    and (choices.weave is none or choices.weave == bench.darn.weave)
    and (choices.grain is none or choices.grain == @plan.grain)
    and every spot in marks[0].cells {
      if bench.cloth.has(spot) { is_woven(@plan.grain, @plan.passes, spot) }
    }
}

// The weave that the next darn has to have, if this one is chosen now.
pub spec fn Mender.next_weave(self, chosen: Weave?) -> Weave? {
  if @marks.is_empty() { chosen } else { @marks[0].choices.weave }
}

pub fn Mender.new(seed: Int) -> Mender { Mender { rng: random.new(seed) } }

pub fn Mender.pick(edit self, slot: Slot) { @picked = slot }

pub fn Mender.has_mark_in_hand(self) -> Bool { @job is some(job) and job.is_marked() }

// Puts a mark last in turn. If that spoils the darn in hand, its threads are returned.
pub fn Mender.add_mark(edit self, edit bench: Bench, take mark: Mark) -> List<Thread>? {
  proved require @is_at(bench)
  claim @is_at(bench) and identical(bench.cloth, old bench.cloth)
  claim succeeds == (mark.cells.size >= 16 and old @marks.size < 5)
  claim if fails { identical(self, old self) and identical(bench, old bench) }
  claim if succeeds { identical(@marks, old @marks + [mark]) }

  // Only a darn of the mender's own is spoiled, and only by a mark that shares a cell with it.
  spec is_shared = any spot in (old mark).cells {
    is_woven(old bench.darn.grain, old bench.planned, spot)
  }

  claim if succeeds and is_shared and not (old self).has_mark_in_hand() {
    @job is none and bench.has_unpicked(old bench) and result == some(old bench.darn.threads)
  } else {
    identical(@job, old @job) and identical(bench, old bench) and (fails or result is none)
  }

  if mark.cells.size < fewest_cells { fail Refusal.too_small }
  if @marks.size >= most_marks { fail Refusal.too_many }
  is_in_the_way = not @has_mark_in_hand()
    and mark.cells.any(spot => is_woven(bench.darn.grain, bench.planned, spot))
  @marks.push(mark)
  if is_in_the_way and @job.take() is some(job) { @give_up(job, edit bench) } else { none }
}

// Rubs out the newest mark that has this cell. If it's in hand, its darn's threads are returned.
pub fn Mender.rub_out(edit self, edit bench: Bench, spot: Spot) -> List<Thread>? {
  proved require @is_at(bench)
  claim @is_at(bench) and identical(bench.cloth, old bench.cloth)

  spec drawn = old @marks
  claim if every mark in drawn { not mark.cells.has(spot) } {
    identical(self, old self) and identical(bench, old bench) and result is none
  }

  claim every k in 0..drawn.size {
    if drawn[k].cells.has(spot)
        and every later in k + 1..drawn.size { not drawn[later].cells.has(spot) } {
      identical(@marks, drawn[..k] + drawn[k + 1..])
        and if k == 0 and (old self).has_mark_in_hand() {
          @job is none and bench.has_unpicked(old bench) and result == some(old bench.darn.threads)
        } else {
          identical(@job, old @job) and identical(bench, old bench) and result is none
        }
    }
  }

  newest = @marks.find_last_where(mark => mark.cells.has(spot)) else return none
  is_in_hand = newest == 0 and @has_mark_in_hand()
  loose = if is_in_hand and @job.take() is some(job) { @give_up(job, edit bench) } else { none }
  _ = @marks.remove(newest)
  loose
}

// Ends a job whose darn is spoiled, and returns any of its threads that are still on the bench.
fn Mender.give_up(edit self, job: Job, edit bench: Bench) -> List<Thread> {
  @end_pick(job)
  bench.unpick()
}

fn seconds_for(pass: Pass) -> F32 {
  cells_a_second: F32 = if pass.role == :warp { 120 } else { 48 }
  0.2 + F32(pass.length()) / cells_a_second
}

pub fn Mender.step(edit self, edit bench: Bench, seconds: F32, wishes: Wishes) -> List<Event> {
  proved require @is_at(bench)
  claim @is_at(bench)

  // Mending never harms the cloth.
  claim every spot: Spot {
    bench.cloth.at(spot).strength >= (old bench.cloth).at(spot).strength
  }

  // A scrap is thrown away only when it has just been found too short for a pass, or to make room
  // for a wool of the mark in hand that no ball has.
  claim before Bench.restock(now, slot, fresh) {
    last Bench.lay(_, _, slot) returned :too_little_wool
      or (old @job is some(job)
        and job.purpose.choices().has_wool(fresh.dye)
        and every scrap in now.basket.scraps { scrap.dye != fresh.dye })
  }

  // A darn begins in the weave that the viewer asked for, which for a mark is the one that it kept.
  claim if old @job is none
      and @job is not none
      and (old self).next_weave(wishes.weave) is some(wanted) {
    bench.darn.weave == wanted
  }

  // Marks go first, and the mender begins nothing of its own while the viewer is chalking.
  claim if old @job is none and @job is some(begun) {
    begun.is_marked() == not @marks.is_empty() and (begun.is_marked() or not wishes.is_chalking)
  }

  claim if old @job is some(was) and @job is some(now) { now.purpose == was.purpose }

  // A mark goes when its darn is finished, and never otherwise.
  claim if (old self).has_mark_in_hand() and result.any(event => event is :finished(_, _)) {
    identical(@marks, (old @marks)[1..])
  } else {
    identical(@marks, old @marks)
  }

  // So no mark is lost with any of its cells left undarned.
  claim if @marks.size != old @marks.size { (old @marks)[0].is_darned_on(bench.cloth) }

  // It keeps its grain and weave to the end, even if the wishes change.
  spec began = old bench.darn
  claim if old @job is not none {
    bench.darn.grain == began.grain and bench.darn.weave == began.weave
  }

  // While there's no darn in hand, none is finished, and the bench changes only if one begins.
  claim if old @job is none { result.is_empty() }
  claim if old @job is none and @job is none { identical(bench, old bench) }

  claim every event in result { event.keeps_to(began, bench.sewn - old bench.sewn) }

  // A darn is finished only whole.
  claim every event in result { event.is_whole() }

  // It's then the one that can be taken out.
  claim keeps_last(result, old bench, bench)

  // Nothing else mends the cloth or adds to the wool that's sewn, so a spoiled darn doesn't.
  claim result.any(event => event is :finished(_, _))
    or (identical(bench.cloth, old bench.cloth) and bench.sewn == old bench.sewn)

  var events = List<Event>()
  if @job.take() is some(job) {
    @job = @advance_job(job, edit bench, seconds, edit events)
  } else if @rest > 0 {
    @rest -= seconds
  } else {
    @job = @find_job(edit bench, wishes)
    @rest = seconds_between_looks
  }

  events
}

fn is_near(damage: Damage, spot: Spot) -> Bool {
  damage.distance_squared(spot) <= elbow_room.pow(2)
}

// After the viewer's own, repairs take their turns, so that none is passed over for ever.
fn Mender.next_damage(edit self, bench: Bench, wishes: Wishes) -> Damage? {
  waiting = survey.find_damage(bench.cloth)
    .filter(found => not wishes.busy.any(spot => is_near(found, spot)))
    .sorted_by(found => {
      turn = @backlog.find_where(spot => found.spots.has(spot)) else @backlog.size
      (not is_near(found, wishes.attention), turn, -found.spots.size)
    })

  @backlog = waiting[min(1, waiting.size)..].map(found => found.spots[0])
  waiting.first()
}

fn Mender.find_job(edit self, edit bench: Bench, wishes: Wishes) -> Job? {
  proved require bench.darn.threads.is_empty()

  if @marks.first() is some(mark) {
    if wishes.busy.any(spot => mark.is_within(elbow_room, spot)) { return none }
    (cells, choices) = (mark.cells.keys(), mark.choices)
    on = choices.grain else plan.choose_grain(cells, bench.darn.grain, edit @rng)
    shaped = Plan.over(bench.cloth, cells, on)
    if not mark.cells.all(spot => is_woven(on, shaped.passes, spot)) {
      panic("a plan misses its mark")
    }

    return @begin(edit bench, shaped, choices.weave, :mark(choices))
  }

  if wishes.is_chalking { return none }
  damage = try @next_damage(bench, wishes)
  planned = Plan(bench.cloth, damage, bench.darn.grain, edit @rng)
  @begin(edit bench, planned, wishes.weave, :holes(damage.hole_count))
}

fn Mender.begin(
  edit self,
  edit bench: Bench,
  take planned: Plan,
  wanted: Weave?,
  purpose: Purpose,
) -> Job? {
  proved require bench.darn.threads.is_empty()

  any_other = try @rng.choice(Weave.all.filter(other => other != bench.darn.weave))
  bench.begin(planned.grain, wanted else any_other, planned.passes)

  for_size = max(planned.passes.sum(seconds_for) / longest_darn_seconds, 1)
  for_backlog = 1 + 0.2 * F32(min(@backlog.size, 8))
  Job {
    plan: planned,
    colorway: Colorway(bench.basket.scraps, purpose.choices(), edit @rng),
    purpose,
    haste: for_size * for_backlog,
  }
}

// Returns the job as it is after these seconds, or none if it's finished or spoiled.
fn Mender.advance_job(
  edit self,
  take job: Job,
  edit bench: Bench,
  seconds: F32,
  edit events: List<Event>,
) -> Job? {
  proved require events.is_empty()
  proved require bench.is_bare() or job.is_on(bench)
  proved require job.plan.grain == bench.darn.grain and job.keeps_to_mark(@marks, bench)
  claim if result is some(kept) {
    kept.is_on(bench) and identical(kept.plan, job.plan) and kept.purpose == job.purpose
  } else {
    bench.is_bare()
  }

  claim every event in events { event.keeps_to(old bench.darn, bench.sewn - old bench.sewn) }
  claim every event in events { event.is_whole() }
  claim keeps_last(events, old bench, bench)
  claim events.any(event => event is :finished(_, _))
    or (identical(bench.cloth, old bench.cloth) and bench.sewn == old bench.sewn)

  claim if job.is_marked() and events.any(event => event is :finished(_, _)) {
    result is none
      and identical(@marks, (old @marks)[1..])
      and (old @marks)[0].is_darned_on(bench.cloth)
  } else {
    identical(@marks, old @marks)
  }

  // When wear, a cut or taking out spoils a darn, the bench unpicks it at once, and its threads go
  // to whoever did that. The mender only finds out here.
  if not bench.has_darn_in_hand() {
    events.push(:spoiled(@give_up(job, edit bench)))
    return none
  }

  job.age += seconds
  if job.age < chalking_seconds { return job }

  var unspent = seconds * job.haste
  loop {
    invariant every event in events { event is :restocked(_) }

    if edit job.stitching is some(stitching) {
      stitching.progress += unspent / seconds_for(stitching.pass)
      unspent = (stitching.progress - 1) * seconds_for(stitching.pass)
    }

    if unspent < 0 { return job }
    if job.next == job.plan.passes.size {
      @end_pick(job)
      if job.is_marked() { _ = @marks.remove(0) }
      events.push(:finished(bench.finish(), job.plan))
      return none
    }

    job.stitching = @next_pass(edit job, edit bench, edit events) else {
      events.push(:spoiled(@give_up(job, edit bench)))
      return none
    }
  }
}

// A pick ends with the warp or the weft that it was used for. One that hasn't been used is kept.
fn Mender.end_pick(edit self, job: Job) {
  if @picked == job.stitching?.slot { @picked = none }
}

// Begins the next pass, or returns none if the bench won't take it.
fn Mender.next_pass(
  edit self,
  edit job: Job,
  edit bench: Bench,
  edit events: List<Event>,
) -> Stitching? {
  proved require job.is_on(bench) and job.next < job.plan.passes.size
  claim job.is_on(bench) and identical(job, Job { ..old job, next: job.next })
  claim every event in events { (old events).has(event) or event is :restocked(_) }

  // The needle sets out only on a pass that the bench has just laid, from the ball that it trails.
  claim if result is some(begun) {
    bench.darn.threads
      == old bench.darn.threads
        + [Thread { pass: begun.pass, dye: bench.basket.scraps[begun.slot].dye }]
  } else {
    bench.darn.threads == old bench.darn.threads
  }

  // That's the picked ball while there is one, and otherwise one of the mark's color.
  claim @picked is none or @picked == old @picked
  claim if result is some(begun) {
    if @picked is some(slot) {
      begun.slot == slot
    } else if job.purpose.choices().wool_for(begun.pass.role) is some(chosen) {
      bench.basket.scraps[begun.slot].dye == chosen
    }
  }

  // A ball of either of the mark's colors keeps that color.
  claim every slot in 0..basket.slot_count {
    was = (old bench).basket.scraps[slot].dye
    if job.purpose.choices().has_wool(was) { bench.basket.scraps[slot].dye == was }
  }

  pass = job.plan.passes[job.next]
  if job.stitching?.pass.role != pass.role { @end_pick(job) }
  loop {
    slot = @picked else @find_wool(job, pass, edit bench, edit events)
    match bench.lay(pass, slot) {
      :laid => {
        job.next += 1
        return Stitching { pass, slot }
      }
      :no_anchor | :no_length | :overlapping => return none
      :too_little_wool => {
        dye = bench.basket.scraps[slot].dye
        fresh = if job.purpose.choices().has_wool(dye) {
          colorway.scrap_of(dye, edit @rng)
        } else {
          colorway.fresh_scrap(slot, bench.basket.scraps, edit @rng)
        }

        events.push(:restocked(slot))
        bench.restock(slot, fresh)
        @picked = none
      }
    }
  }
}

// The slot for a pass, when no ball has been picked. If the basket lacks a mark's wool, it's
// fetched.
fn Mender.find_wool(
  edit self,
  job: Job,
  pass: Pass,
  edit bench: Bench,
  edit events: List<Event>,
) -> Slot {
  // A ball that the viewer has picked is never the one that's replaced.
  proved require @picked is none

  choices = job.purpose.choices()
  dye = choices.wool_for(pass.role) else return job.colorway.slot_for(pass)
  if bench.basket.scraps.find_where(scrap => scrap.dye == dye) is some(slot) { return slot }

  spare = colorway.spare_slot(dye, bench.basket.scraps, choices, bench.darn.threads)
  events.push(:restocked(spare))
  bench.restock(spare, colorway.scrap_of(dye, edit @rng))
  spare
}
