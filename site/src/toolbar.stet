// The bar under the cloth, with its report, its hints and its buttons.
import browser
import icons { Icon }
import ./chalk_choices { ChalkChoices }
import ./controls
import ./lens { ZoomButtons }
import ./report
import ./rules/weave { Weave }

pub view Toolbar(activity: Str, tally: Str, can_take_out: Bool, has_picture: Bool) {
  <footer class="toolbar">
    <div class="report">
      <h1>"Darning in Bright Wool"</h1>
      <p class="activity">{activity}</p>
      <p class="tally muted">{tally}</p>
    </div>
    <div class="hints" role="status">
      if has_picture { <Hint/> }
    </div>
    <ZoomButtons/>
    <div class="row" on.mount={controls.keep_shortcuts_from_closed_lists(element)}>
      <Tools/>
      <WeaveChoice/>
      <ChalkChoices/>
      <Paces/>
      <button
        aria-pressed={controls.settings.has_moths}
        data-tip="Let moths eat the cloth"
        data-tip-keys="M"
        on.click={controls.run(:moths)}
      >
        <Icon name={icons.bug}/>"Moths"
      </button>
      <button
        disabled={not (can_take_out and has_picture)}
        data-tip="Take out the last darn"
        data-tip-keys="U"
        on.pointerdown={controls.press_take_out(event)}
        on.click={controls.click_take_out(event)}
      >
        <Icon name={icons.undo_2}/>"Take out"
      </button>
      <button
        class="ghost"
        data-tip="Start again on another fabric"
        data-tip-keys="N"
        on.click={controls.run(:new_cloth)}
      >
        <Icon name={icons.rotate_ccw}/>"New cloth"
      </button>
    </div>
  </footer>
}

view Hint() {
  if controls.refusal is some(why) {
    <p class="notice refusal">{report.refusal(why)}</p>
  } else if controls.explains_ring {
    <p class="notice">"The arrows move the ring. Hold Space to press on the cloth or a ball."</p>
  } else if controls.settings.tool == :chalk {
    <p class="notice">"Chalk round a shape to have it darned. Tap a mark to rub it out."</p>
  } else if controls.shows_hint {
    <p class="notice">
      "Rub the cloth to wear a hole, or Chalk a darn of your own. Touch a ball to use its wool."
    </p>
  }
}

view Tools() {
  <div class="segmented" role="group" aria-label="Tool">
    <button
      aria-pressed={controls.settings.tool == :rub}
      data-tip="Wear the cloth thin"
      data-tip-keys="R"
      on.click={controls.run(:rub)}
    >
      <Icon name={icons.pointer}/>"Rub"
    </button>
    <button
      aria-pressed={controls.settings.tool == :tear}
      data-tip="Rip a line through it"
      data-tip-keys="T"
      on.click={controls.run(:tear)}
    >
      <Icon name={icons.scissors}/>"Tear"
    </button>
    <button
      aria-pressed={controls.settings.tool == :chalk}
      data-tip="Draw round a shape to darn"
      data-tip-keys="C"
      on.click={controls.run(:chalk)}
    >
      <Icon name={icons.lasso}/>"Chalk"
    </button>
  </div>
}

view WeaveChoice() {
  <select
    aria-label="Weave"
    value={controls.settings.choices.weave?.name else "any"}
    on.change={controls.set_weave(Weave.from_name(value))}
    on.mount={controls.hear_repeated_choices(element)}
  >
    <option value="any">"any weave"</option>
    for choice in Weave.all {
      <option value={choice.name}>{choice.title}</option>
    }
  </select>
}

view Paces() {
  <div class="segmented" role="group" aria-label="Pace">
    for pace in [1, 3, 10] {
      <button aria-pressed={controls.settings.pace == pace} on.click={controls.set_pace(pace)}>
        "{pace}×"
      </button>
    }
  </div>
}
