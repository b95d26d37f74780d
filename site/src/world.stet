// All that's on the table, and how one thing leads to another.
import random
import shading { Vec2, vec2 }
import ./abrasion
import ./hand { Hand, Tool }
import ./mending/colorway
import ./mending/lasso
import ./mending/mark { Choices, Mark }
import ./mending/mender { Mender, Wishes }
import ./mending/plan { Plan }
import ./mending/survey
import ./moths { Moths }
import ./patchwork { Patchwork }
import ./rules/basket { Dye, Slot }
import ./rules/bench { Bench, Scuff }
import ./rules/cloth { Cloth, Spot }
import ./rules/darn { Darn, Thread }
import ./rules/grain { Grain }
import ./rules/weave { Weave }
import ./scene/balls { Ball }
import ./scene/lint { Lint }
import ./scene/needle { Needle }
import ./scene/pattern { Pattern, patterns }
import ./scene/stitches
import ./scene/strand { Strand }
import ./stage { Region, Stage }

const taking_out_seconds: F32 = 1

// What the viewer has chosen. `pace` multiplies the speed of all but the hand. `grain`, `warp` and
// `weft` are only for marks.
pub data Settings {
  tool: Tool = :rub,
  weave: Weave? = none,
  grain: Grain? = none,
  warp: Dye? = none,
  weft: Dye? = none,
  pace: Int = 1,
  has_moths: Bool = true,
}

// `number` counts the cloths that came before this one. `changed` holds each place where the last
// step wore the cloth, finished a darn or took one out. `is_touched` is true once the viewer has
// rubbed it, torn it, marked it, taken out a darn or touched a ball. `taking_out` is the seconds
// that are left of telling of a darn that was taken out.
pub type World {
  pub readonly number: Size,
  pub readonly stage: Stage,
  pub readonly bench: Bench,
  pub readonly mender: Mender,
  pub hand: Hand,
  pub readonly balls: List<Ball>,
  pub readonly needle: Needle,
  pub readonly moths: Moths,
  pub readonly lint: Lint,
  pub readonly patchwork: Patchwork = Patchwork(),
  pub readonly changed: Region? = none,
  pub readonly is_touched: Bool = false,
  taking_out: F32 = 0,
}
  // No finished darn shows wool over a hole, or looks sounder than it is.
  claim @patchwork.rests_on(@bench.cloth)
  // The darn in hand is on the grain that its passes were planned for.
  claim @mender.is_at(@bench)
  // The button is never offered without a darn to take out.
  claim if @patchwork.can_take_out() { @bench.last is not none }

// Where a cloth is worn to begin with, as shares of its size, and how widely and deeply.
const old_wear: List<(Vec2, F32, F32)> = [
  (vec2(0.24, 0.3), 7, 1900),
  (vec2(0.52, 0.55), 6, 2200),
  (vec2(0.59, 0.47), 4, 2000),
  (vec2(0.82, 0.26), 6, 2400),
  (vec2(0.2, 0.76), 5, 2200),
  (vec2(0.84, 0.78), 8, 520),
]

pub fn World.new(stage: Stage, number: Size, seed: Int, weave: Weave? = none) -> World {
  // The darns that a cloth opens with are in the viewer's weave too.
  claim before World.work(_, _, asked, _) { asked == weave }
  claim if weave is some(wanted) { result.bench.darn.weave == wanted }
  claim result.mender.marks.is_empty()

  var rng = random.new(seed)
  bench = Bench(Cloth(stage.width, stage.height), colorway.first_scraps(edit rng))
  scraps = bench.basket.scraps
  balls = List.filled_by(scraps.size, slot => Ball(scraps[slot], stage.home_of(slot)))
  var world = World {
    number,
    stage,
    bench,
    balls,
    lint: Lint(seed + 3),
    moths: Moths(seed + 2),
    needle: Needle(stage.size() - vec2(5, 12)),
    mender: Mender(seed + 1),
    hand: Hand(old_wear[0].0 * stage.size()),
  }

  for (share, radius, force) in old_wear {
    _ = world.bench.wear(abrasion.scuffs_around(share * stage.size(), radius, force))
  }

  world.drop_islands()
  world.catch_up(weave)
  world
}

// The viewer comes in when one darn is done and the next has some of its weft.
fn World.catch_up(edit self, weave: Weave?) {
  proved require @mender.job is none and @mender.marks.is_empty() and @patchwork.darn_count == 0
  claim if weave is some(wanted) { @bench.darn.weave == wanted }
  claim @mender.marks.is_empty()

  while @patchwork.darn_count == 0 {
    invariant @mender.marks.is_empty()
    invariant if weave is some(wanted) and (@mender.job is not none or @patchwork.darn_count != 0) {
      @bench.darn.weave == wanted
    }

    @work(0.2, weave)
  }

  while @mender.job is none and not @mender.backlog.is_empty() { @work(0.2, weave) }
  while @mender.job is some(job) and 3 * job.next < 2 * job.plan.passes.size { @work(0.2, weave) }
}

pub fn World.pattern(self) -> Pattern { patterns[@number % patterns.size] }

pub fn World.is_taking_out(self) -> Bool { @taking_out > 0 }

// A press on a ball of wool picks it for the needle. Anywhere else, it sets the tool to work.
pub fn World.press(edit self, at: Vec2, tool: Tool) {
  match @ball_at(at) {
    some(slot) => {
      @mender.pick(slot)
      @is_touched = true
    }
    none => @hand.press(at, tool)
  }
}

// Ends a stroke. A tap of the chalk rubs out a mark, and a longer line makes one or is refused.
pub fn World.lift(edit self, settings: Settings) {
  claim identical(@bench.cloth, old @bench.cloth)

  // A new mark keeps the choices as they stand, lies inside the hem, and counts as a touch.
  claim if @mender.marks.size > old @mender.marks.size {
    made = @mender.marks[@mender.marks.size - 1]
    made.choices.weave == settings.weave
      and made.choices.grain == settings.grain
      and made.choices.warp == settings.warp
      and made.choices.weft == settings.weft
      and @is_touched
      and every spot in made.cells { not @bench.cloth.is_in_hem(spot) }
  } else {
    @is_touched == old @is_touched
  }

  (line, is_tap) = (@hand.line, @hand.is_tapping())
  @hand.lift()
  start = line.first() else return
  if is_tap {
    return @set_adrift(@mender.rub_out(edit @bench, stage.spot_at(start)))
  }

  Settings { weave, grain, warp, weft, .. } = settings
  drawn = Mark(lasso.enclosed(@bench.cloth, line), Choices { weave, grain, warp, weft })
  @set_adrift(@mender.add_mark(edit @bench, drawn))
  @is_touched = true
}

// Later balls lie on top. A small one can be missed by a little, unless that hits another.
fn World.ball_at(self, at: Vec2) -> Int? {
  if @balls.find_last_where(ball => (ball.at - at).length() < ball.radius()) is some(slot) {
    return slot
  }

  @balls.find_where(ball => (ball.at - at).length() < 3)
}

// With `takes_out`, the step begins by taking out the last darn, if there's one to take.
pub fn World.step(
  edit self,
  seconds: F32,
  settings: Settings = Settings {},
  takes_out: Bool = false,
) {
  // The viewer's weave is taken up by the next darn, and never by the one in hand. A mark has its
  // own.
  claim if old @mender.job is not none { @bench.darn.weave == old @bench.darn.weave }
  spec asked = (old @mender).next_weave(settings.weave)
  claim if old @mender.job is none and @mender.job is not none and asked is some(wanted) {
    @bench.darn.weave == wanted
  }

  @changed = none
  paced = seconds * F32(settings.pace)
  @taking_out -= paced
  if takes_out { @take_out() }
  harm = @hand.step(seconds)
  cut = @bench.cut(harm.cuts)
  if harm.reaches(@bench.cloth) or not cut.is_empty() { @is_touched = true }
  @set_adrift(cut)
  @wear(harm.scuffs)
  @step_moths(paced, settings)
  @work(paced, settings.weave, is_chalking: settings.tool == :chalk)
  @lint.step(seconds)
}

fn World.take_out(edit self) {
  claim every spot: Spot {
    @bench.cloth.at(spot).strength <= (old @bench.cloth).at(spot).strength
  }

  claim identical(@bench.basket, old @bench.basket) and identical(@mender, old @mender)
  claim @bench.darn.weave == old @bench.darn.weave

  // The tally loses one darn and its wool, and a second try does nothing.
  claim not @patchwork.can_take_out()
  claim if (old @patchwork).can_take_out() and old @bench.last is some(last) {
    @patchwork.darn_count == old @patchwork.darn_count - 1
      and @bench.sewn == old @bench.sewn - last.darn.wool()
      and @is_touched
  } else {
    identical(self, old self)
  }

  if not @patchwork.can_take_out() { return }
  (gone, loose) = @bench.take_out()
  @patchwork.take_out(@bench.cloth)
  (@is_touched, @taking_out) = (true, taking_out_seconds)
  @note_darn(gone)

  // It may be on another grain than the darn in hand.
  for thread in gone.threads { @lint.add(stitches.whole_thread(gone.grain, thread)) }
  @set_adrift(loose)
  @drop_islands()
}

fn World.work(edit self, seconds: F32, weave: Weave?, is_chalking: Bool = false) {
  @mend(seconds, weave, is_chalking)
  @needle.step(seconds, @mender.job)
  for slot, edit ball in @balls {
    ball.step(seconds, @bench.basket.scraps[slot], @stage.home_of(slot), @mender.picked == slot)
  }
}

// No more come while the mender is behind, or while the viewer has the chalk.
fn World.step_moths(edit self, seconds: F32, settings: Settings) {
  // No moth spoils the darn in hand, now or when a later pass has its turn.
  claim @bench.has_spared_darn(old @bench)

  var threats = List<Vec2>()
  if @hand.over is some(place) { threats.push(place) }
  if @mender.job is not none { threats.push(@needle.pose.eye) }
  if not settings.has_moths {
    @moths.shoo()
  } else if settings.tool == :chalk {
    @moths.turn_back()
  } else if @mender.backlog.size < 2 {
    @moths.lure(seconds, @bench.cloth, threats)
  }

  for meal in @moths.step(seconds, threats) {
    if not @feed_moth(meal.scuffs) { @moths.shoo_one(meal.moth) }
  }
}

// Lets a moth eat, unless the darn in hand needs any of that, or of a piece that would fall out.
fn World.feed_moth(edit self, scuffs: [Scuff]) -> Bool {
  claim @bench.has_spared_darn(old @bench)
  claim if not result { identical(self, old self) }

  // It doesn't even thin an anchor or the cloth under a tail.
  claim every spot: Spot {
    if (old @bench).darn_needs(spot) { @bench.cloth.at(spot) == (old @bench.cloth).at(spot) }
  }

  // With no darn in hand, it's never refused.
  claim result or not old @bench.planned.is_empty()

  // The threads that are laid were planned, so the plan has all of the anchors and tails.
  prove @bench.is_as_planned()

  var eaten = copy @bench.cloth
  for scuff in scuffs { eaten.wear(scuff.spot, scuff.amount) }
  lost = scuffs + scuffs_of_islands(eaten)
  if lost.any(scuff => @bench.darn_needs(scuff.spot)) { return false }
  @wear_layers(lost)
  true
}

fn World.mend(edit self, seconds: F32, weave: Weave?, is_chalking: Bool) {
  // The tally gains a darn only with its wool, and that's then the one that can be taken out.
  claim if @patchwork.darn_count == old @patchwork.darn_count {
    @bench.sewn == old @bench.sewn and identical(@bench.last, old @bench.last)
  } else {
    @patchwork.darn_count == old @patchwork.darn_count + 1
      and @patchwork.can_take_out()
      and @bench.last is some(last)
      and @bench.sewn == old @bench.sewn + last.darn.wool()
  }

  // These pass on what the mender's step claims.
  claim if old @mender.marks.is_empty() { @mender.marks.is_empty() }
  claim if old @mender.job is none { @patchwork.darn_count == old @patchwork.darn_count }
  claim if old @mender.job is not none or @mender.job is none {
    @bench.darn.weave == old @bench.darn.weave
  } else if (old @mender).next_weave(weave) is some(wanted) {
    @bench.darn.weave == wanted
  }

  attention = stage.spot_at(@hand.at)
  var busy = @moths.all.filter(moth => moth.errand == :feeding).map(moth => stage.spot_at(moth.at))
  if @hand.is_busy() { busy.push(attention) }
  wishes = Wishes { weave, attention, busy, is_chalking, is_taking_out: @is_taking_out() }
  events = @mender.step(edit @bench, seconds, wishes)
  for done, event in events {
    invariant @patchwork.darn_count
      == old @patchwork.darn_count + events[..done].count(past => past is :finished(_, _))
    invariant @patchwork.darn_count == old @patchwork.darn_count or @patchwork.can_take_out()

    match event {
      :restocked(slot) => @replace_ball(slot)
      :finished(darn, plan) => @keep_darn(darn, plan)
      :unpicked(threads) => @set_adrift(threads)
    }
  }
}

// Nothing proves that each cell which a darn mends joins the rest, so any that doesn't falls away.
fn World.keep_darn(edit self, darn: Darn, plan: Plan) {
  proved require @bench.last is not none
  claim @patchwork.darn_count == old @patchwork.darn_count + 1 and @patchwork.can_take_out()
  claim @bench.sewn == old @bench.sewn and identical(@bench.last, old @bench.last)
  claim identical(@mender, old @mender) and @bench.darn.weave == old @bench.darn.weave

  @patchwork.add(@bench.cloth, darn, plan.patch)
  @drop_islands()
  @note_darn(darn)
}

// The end of the old ball blows away, and the fresh one rolls in from beyond the table's edge.
fn World.replace_ball(edit self, slot: Slot) {
  Ball { at, color, .. } = @balls[slot]
  @lint.add(Strand { from: at - 3, to: at + 3, color, radius: 0.32 })
  @balls[slot] = Ball(@bench.basket.scraps[slot], @stage.home_of(slot) + @stage.outward() * 40)
}

fn World.wear(edit self, scuffs: [Scuff]) {
  if scuffs.is_empty() { return }
  @wear_layers(scuffs)
  @drop_islands()
}

// Whatever is cut off from the rest of the cloth falls away, so that nothing anchors in it.
fn World.drop_islands(edit self) {
  islands = scuffs_of_islands(@bench.cloth)
  if not islands.is_empty() { @wear_layers(islands) }
}

fn scuffs_of_islands(worn: Cloth) -> List<Scuff> {
  survey.find_islands(worn).map(spot => Scuff { spot, amount: cloth.full_strength })
}

fn World.wear_layers(edit self, scuffs: [Scuff]) {
  for scuff in scuffs {
    @note_change(scuff.spot)
    @raise_lint(scuff)
  }

  loose = @bench.wear(scuffs)
  for strand in @patchwork.wear(@bench.cloth) { @lint.shed(strand.from, strand.color, 0.6) }
  @set_adrift(loose)
}

fn World.set_adrift(edit self, threads: [Thread]) {
  for thread in threads { @lint.add(stitches.whole_thread(@bench.darn.grain, thread)) }
}

// The more of the old fabric that a scuff takes, the likelier it is to shed a fiber.
fn World.raise_lint(edit self, scuff: Scuff) {
  cell = @bench.cloth.at(scuff.spot)
  if cell.is_darned { return }
  chance = F64(min(scuff.amount, cell.original)) / 2500.0
  @lint.shed(stage.place_of(scuff.spot), @pattern().ground, chance)
}

fn World.note_darn(edit self, darn: Darn) {
  for thread in darn.threads {
    for end in [thread.pass.from, thread.pass.to] {
      @note_change(darn.grain.spot_of(thread.pass.crossing(end)))
    }
  }
}

fn World.note_change(edit self, spot: Spot) {
  place = stage.place_of(spot)
  so_far = @changed else Region { low: place, high: place }
  @changed = Region { low: so_far.low.min(place), high: so_far.high.max(place) }
}
