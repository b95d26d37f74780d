// The bar under the cloth, with its report, its hints and its buttons.
import browser
import icons { Drawing, Icon }
import ./chalk_choices { ChalkChoices }
import ./controls/actions { Action }
import ./controls/closed_lists
import ./controls/hints { Hint }
import ./controls/settings
import ./controls/stray { WaryButton }
import ./controls/lens { ZoomButtons }
import ./rules/weave { Weave }

pub view Toolbar(activity: Str, tally: Str, can_take_out: Bool, has_picture: Bool) {
  <footer class="toolbar">
    <div class="report">
      <h1>"Darning in Bright Wool"</h1>
      <p class="activity">{activity}</p>
      <p class="tally muted">{tally}</p>
    </div>
    <div class="hints" role="status">
      if has_picture { <Hint/> }
    </div>
    <ZoomButtons/>
    <div class="row" on.mount={closed_lists.catch_shortcuts(element)}>
      <Tools/>
      <WeaveChoice/>
      <ChalkChoices/>
      <Paces/>
      <ActionButton action={:moths} icon={icons.bug} aria-pressed={settings.current.has_moths}/>
      <TakeOutButton is_enabled={can_take_out and has_picture}/>
      <ActionButton action={:new_cloth} icon={icons.rotate_ccw} class="ghost"/>
    </div>
  </footer>
}

view ActionButton(action: Action, icon: Drawing, ...button) {
  <button data-tip={action.tip} data-tip-keys={action.letter} on.click={actions.run(action)} ...>
    <Icon name={icon}/>{action.label}
  </button>
}

// It changes the cloth without asking, so it ignores a stray press as the cloth does.
view TakeOutButton(is_enabled: Bool) {
  take_out = Action.take_out

  <WaryButton
    disabled={not is_enabled}
    data-tip={take_out.tip}
    data-tip-keys={take_out.letter}
    on.activate={actions.run(take_out)}
  >
    <Icon name={icons.undo_2}/>{take_out.label}
  </WaryButton>
}

view Tools() {
  tool = settings.current.tool

  <div class="segmented" role="group" aria-label="Tool">
    <ActionButton action={:rub} icon={icons.pointer} aria-pressed={tool == :rub}/>
    <ActionButton action={:tear} icon={icons.scissors} aria-pressed={tool == :tear}/>
    <ActionButton action={:chalk} icon={icons.lasso} aria-pressed={tool == :chalk}/>
  </div>
}

view WeaveChoice() {
  <select
    aria-label="Weave"
    value={settings.current.choices.weave?.name else "any"}
    on.change={settings.choose_weave(Weave.from_name(value))}
    on.mount={stray.hear_repeated_choices(element)}
  >
    <option value="any">"any weave"</option>
    for choice in Weave.all {
      <option value={choice.name}>{choice.title}</option>
    }
  </select>
}

view Paces() {
  <div class="segmented" role="group" aria-label="Pace">
    for pace in [1, 3, 10] {
      <button aria-pressed={settings.current.pace == pace} on.click={settings.set_pace(pace)}>
        "{pace}×"
      </button>
    }
  </div>
}
