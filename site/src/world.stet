// All that's on the table, and how one thing leads to another.
import random
import shading { Vec2, vec2 }
import ./abrasion
import ./hand { Hand, Harm, Tool }
import ./mending/colorway
import ./mending/lasso
import ./mending/mark { Choices, Mark }
import ./mending/mender { Mender, Wishes }
import ./mending/plan { Plan }
import ./mending/survey
import ./messages { Messages }
import ./moths { Moths }
import ./patchwork { Patchwork }
import ./rules/basket { Slot }
import ./rules/bench { Bench, Scuff }
import ./rules/cloth { Cloth, Spot }
import ./rules/darn { Darn, Thread }
import ./rules/weave { Weave }
import ./scene/balls { Ball }
import ./scene/lint { Lint }
import ./scene/needle { Needle }
import ./scene/pattern { Pattern, patterns }
import ./scene/stitches
import ./scene/strand { Strand }
import ./stage { Region, Stage }

part world/opening
part world/strokes
part world/marks
part world/wear
part world/darning
part world/spoiling
part world/feeding
part world/taking_out

// What the viewer has chosen. A mark keeps all of the `choices`, and the mender's own darns take
// only their weave. `pace` multiplies the speed of all but the hand.
pub data Settings {
  tool: Tool = :rub,
  choices: Choices = Choices {},
  pace: Int = 1,
  has_moths: Bool = true,
}

// `number` counts the cloths that came before this one. `changed` holds each place where the last
// step wore the cloth, finished a darn or took one out. `is_worked_on` is true once the viewer has
// rubbed it, torn it, marked it, taken out a darn or picked a ball.
pub type World {
  pub readonly number: Size,
  pub readonly stage: Stage,
  pub readonly bench: Bench,
  pub readonly mender: Mender,
  pub readonly hand: Hand,
  pub readonly balls: List<Ball>,
  pub readonly needle: Needle,
  pub readonly moths: Moths,
  pub readonly lint: Lint,
  pub readonly patchwork: Patchwork = Patchwork(),
  pub readonly changed: Region? = none,
  pub readonly is_worked_on: Bool = false,
  pub readonly messages: Messages = Messages(),
}
  // No finished darn shows wool over a hole, or looks sounder than it is.
  claim @patchwork.rests_on(@bench.cloth)
  // The darn in hand is on the grain that its passes were planned for.
  claim @mender.is_at(@bench)
  // The button is never offered without a darn to take out.
  claim if @patchwork.can_take_out() { @bench.last is not none }

pub fn World.pattern(self) -> Pattern { patterns[@number % patterns.size] }

// With `takes_out`, the step begins by taking out the last darn, if there's one to take.
pub fn World.step(
  edit self,
  seconds: F32,
  settings: Settings = Settings {},
  takes_out: Bool = false,
) {
  // The viewer's weave is taken up by the next darn, and never by the one in hand. A mark has its
  // own.
  claim if old @mender.job is not none { @bench.darn.weave == old @bench.darn.weave }
  spec asked = (old @mender).next_weave(settings.choices.weave)
  claim if old @mender.job is none and @mender.job is not none and asked is some(wanted) {
    @bench.darn.weave == wanted
  }

  @changed = none
  paced = seconds * F32(settings.pace)
  @messages.count_down(:taking_out, paced)
  if takes_out { @take_out() }
  @take_harm(@hand.step(seconds))
  @step_moths(paced, settings)
  @step_darning(paced, settings.choices.weave, is_chalking: settings.tool == :chalk)
  @lint.step(seconds)
}
