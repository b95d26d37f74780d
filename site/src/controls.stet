// What the viewer does with the page, kept until the next frame passes it to the world.
import browser
import shading { Camera2d }
import widgets/dialog
import widgets/shortcuts { Command, Listener }
import ./lens
import ./mending/mark { Refusal }
import ./ring
import ./rules/basket { Dye }
import ./rules/grain { Grain, Role }
import ./rules/weave { Weave }
import ./touches { Touch, Touches }
import ./world { Settings, World }

// Choosing closes a list, so the second half of a double click lands on what lay under it. A press
// that begins within this many milliseconds of a choice is stray.
const stray_milliseconds = 500.0

var touching = Touches()
var chosen_at: F64? = none
var is_take_out_stray = false
var touches_due: List<(Touch, Settings)> = []
var listener = Listener()
var wants_darn_out = false
pub var wants_new_cloth = false
pub var settings = Settings {}
pub var shows_hint = true
pub var refusal: Refusal? = none
var has_used_ring = false
pub live explains_ring = ring.is_shown and not @has_used_ring

// Someone who only watches needn't look at the hint for ever.
task put_hint_away {
  await sleep(25s)
  @shows_hint = false
}

// A button that's let go in another window, or behind the browser's menu or its question about
// leaving, is never reported. A tool that's held still would go on working.
task end_interrupted_strokes {
  loop {
    await Window.wait_for(["blur", "contextmenu", "beforeunload"])
    @touching.interrupt()
  }
}

action explain(why: Refusal) {
  restart if running

  @refusal = why
  await sleep(4s)
  @refusal = none
}

pub type Action = rub | tear | chalk | take_out | moths | new_cloth

const commands: List<Command<Action>> = [
  Command { id: :rub, label: "Rub", keys: "r" },
  Command { id: :tear, label: "Tear", keys: "t" },
  Command { id: :chalk, label: "Chalk", keys: "c" },
  Command { id: :take_out, label: "Take out", keys: "u" },
  Command { id: :moths, label: "Moths", keys: "m" },
  Command { id: :new_cloth, label: "New cloth", keys: "n" },
]

pub fn run(action: Action) {
  match action {
    :rub => @settings.tool = :rub
    :tear => @settings.tool = :tear
    :chalk => @settings.tool = :chalk
    :take_out => @wants_darn_out = true
    :moths => @settings.has_moths = not @settings.has_moths
    :new_cloth => ask_for_new_cloth()
  }
}

// Returns whether the key is a shortcut.
pub fn press_key(event: KeyEvent) -> ignorable Bool {
  id = @listener.press(event, commands) else return false
  if not event.repeat { run(id) }
  true
}

// A list that has the focus would take any letter, even while it's closed. So the shortcuts are
// caught on their way to it.
pub fn keep_shortcuts_from_closed_lists(bar: HTMLElement) {
  bar.on_keydown(event => {
    if not is_closed_list(event.target) { return }
    key = KeyEvent {
      key: event.key,
      code: event.code,
      shift: event.shift_key,
      ctrl: event.ctrl_key,
      alt: event.alt_key,
      meta: event.meta_key,
      repeat: event.repeat,
    }

    if press_key(key) {
      event.prevent_default()
      event.stop_propagation()
    }
  }, capture: true)
}

// With `:is`, a browser that doesn't know `:open` takes any `<select>` for closed, and doesn't
// throw.
fn is_closed_list(target: EventTarget?) -> Bool {
  element = target?.as<Element>() else return false
  element.matches("select:not(:is(:open)), [role=combobox][aria-expanded=false]")
}

pub fn set_weave(weave: Weave?) {
  @settings.choices.weave = weave
  note_choice()
}

// A `<select>` has no change when its own choice is chosen again, but it may get a click as it
// closes.
pub fn hear_repeated_choices(list: HTMLSelectElement) {
  list.on_click(_ => if is_closed_list(list) { note_choice() })
}

pub fn set_grain(grain: Grain?) {
  @settings.choices.grain = grain
  note_choice()
}

pub fn set_wool(role: Role, dye: Dye?) {
  if role == :warp { @settings.choices.warp = dye } else { @settings.choices.weft = dye }
  note_choice()
}

fn note_choice() { @chosen_at = window.performance.now() }

fn is_stray(event: PointerEvent) -> Bool {
  @chosen_at is some(time) and event.time_stamp - time <= stray_milliseconds
}

pub fn press_take_out(event: PointerEvent) { @is_take_out_stray = is_stray(event) }

// A click that a key makes has no count, and no press came before it.
pub fn click_take_out(event: PointerEvent) {
  if event.click_count == 0 or not @is_take_out_stray { run(:take_out) }
}

pub fn set_pace(pace: Int) { @settings.pace = pace }

action ask_for_new_cloth() {
  skip if running

  detail = "This one and its darns won't be kept."
  @wants_new_cloth = await dialog.confirm("Start on a new cloth?", detail, accept: "Start again")
}

// This is true once for each time that the viewer asks.
pub fn take_wish_for_new_cloth() -> Bool { replace(edit @wants_new_cloth, false) }

pub fn take_wish_for_darn_out() -> Bool { replace(edit @wants_darn_out, false) }

pub fn press(event: PointerEvent) {
  if event.button != 0 { return }
  put_ring_away()
  @touching.press(event, is_stray: is_stray(event))
  @shows_hint = false
}

pub fn move(event: PointerEvent) {
  pinch = @touching.move(event, is_pressed(event)) else return
  lens.follow(pinch, event.width, event.height)
}

// Whether the main button is held. A pointer's `pressure` can be 0 even then.
fn is_pressed(event: PointerEvent) -> Bool {
  buttons = browser.event_of(event.handle)?.as<MouseEvent>()?.buttons else 0
  event.touch or buttons & 1 == 1
}

// A mark keeps the choices as they are now, even if one is changed before the next frame.
pub fn lift(event: PointerEvent, is_cut_short: Bool = false) {
  @touching.lift(event, is_cut_short: is_cut_short)
  gather_touches(0)
}

fn gather_touches(seconds: F32) {
  for touch in @touching.step(seconds) { @touches_due.push((touch, @settings)) }
}

// The arrows move the ring, and Space presses it. With Shift, the arrows move the view.
pub fn press_canvas_key(event: KeyEvent) {
  if event.shift or event.ctrl or event.alt or event.meta { return lens.press_key(event) }
  if ring.follow(event.key) {
    // The ring has a stroke only while Space is held.
    _ = @touching.move(ring.pointer(), true)
  } else if event.key == " " and ring.is_shown and not event.repeat {
    @touching.press(ring.pointer())
    (@has_used_ring, @shows_hint) = (true, false)
  } else {
    lens.press_key(event)
  }
}

// A Tab that's let go on the canvas has just brought the focus there.
pub fn lift_canvas_key(event: KeyEvent) {
  if event.key == "Tab" { ring.show() }
  if event.key == " " { lift(ring.pointer()) }
}

// Space may be let go after the focus has left, and the canvas wouldn't hear of it.
pub fn put_ring_away() {
  if ring.is_shown { lift(ring.pointer(), is_cut_short: true) }
  ring.hide()
}

pub fn pass_touches(edit world: World, camera: Camera2d, seconds: F32) {
  gather_touches(seconds)
  for (touch, chosen) in replace(edit @touches_due, []) {
    match touch {
      :press(share) => {
        @refusal = none
        world.press(camera.top_left + share * camera.size, chosen.tool)
      }
      :drag(share) => world.drag(camera.top_left + share * camera.size)
      :lift => world.complete_stroke(chosen.choices) catch why { explain(why) }
      :cancel => world.cancel_stroke()
    }
  }
}

// While the cloth can't be seen, nothing touches it.
pub fn drop_touches(edit world: World, seconds: F32) {
  _ = @touching.step(seconds)
  @touches_due.clear()
  @wants_darn_out = false
  world.cancel_stroke()
}
