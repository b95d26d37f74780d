// The bar's line for hints, which also says why a loop of chalk was dropped.
import ../mending/mark { Refusal }
import ../report
import ./ring
import ./settings

var shows_welcome = true
var refusal: Refusal? = none

// Someone who only watches needn't look at the first hint for ever.
task put_welcome_away {
  await sleep(25s)
  hide_welcome()
}

pub fn hide_welcome() { @shows_welcome = false }

pub action show_refusal(why: Refusal) {
  restart if running

  @refusal = why
  await sleep(4s)
  hide_refusal()
}

pub fn hide_refusal() { @refusal = none }

pub view Hint() {
  if @refusal is some(why) {
    <p class="notice refusal">{report.refusal(why)}</p>
  } else if ring.is_shown and not ring.has_pressed {
    <p class="notice">"The arrows move the ring. Hold Space to press on the cloth or a ball."</p>
  } else if settings.current.tool == :chalk {
    <p class="notice">"Chalk round a shape to have it darned. Tap a mark to rub it out."</p>
  } else if @shows_welcome {
    <p class="notice">
      "Rub the cloth to wear a hole, or Chalk a darn of your own. Touch a ball to use its wool."
    </p>
  }
}
