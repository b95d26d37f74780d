// A list that has the focus would take any letter, even while it's closed. So the shortcuts are
// caught on their way to it.
import browser
import ./actions

pub fn catch_shortcuts(bar: HTMLElement) {
  bar.on_keydown(event => {
    if not is_closed_list(event.target) { return }
    key = KeyEvent {
      key: event.key,
      code: event.code,
      shift: event.shift_key,
      ctrl: event.ctrl_key,
      alt: event.alt_key,
      meta: event.meta_key,
      repeat: event.repeat,
    }

    if actions.press_key(key) {
      event.prevent_default()
      event.stop_propagation()
    }
  }, capture: true)
}

// With `:is`, a browser that doesn't know `:open` takes any `<select>` for closed, and doesn't
// throw.
pub fn is_closed_list(target: EventTarget?) -> Bool {
  element = target?.as<Element>() else return false
  element.matches("select:not(:is(:open)), [role=combobox][aria-expanded=false]")
}
