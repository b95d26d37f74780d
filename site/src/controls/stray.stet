// The half second after a choice. Choosing closes a list, so the second half of a double click
// lands on what lay under it. A press that begins so soon is stray, and does nothing.
import browser
import ./closed_lists { is_closed_list }

const stray_milliseconds = 500.0

var chosen_at: F64? = none

pub fn note_choice() { @chosen_at = window.performance.now() }

// A `<select>` has no change when its own option is chosen again, but it may get a click as it
// closes.
pub fn hear_repeated_choices(list: HTMLSelectElement) {
  list.on_click(_ => if is_closed_list(list) { note_choice() })
}

pub fn is_stray(press: PointerEvent) -> Bool {
  @chosen_at is some(time) and press.time_stamp - time <= stray_milliseconds
}

// A button that takes no notice of a stray press, however long that's held.
pub view WaryButton(children: view(), on.activate, ...button) {
  var was_stray = false

  // A click that a key makes has no count, and no press came before it.
  <button
    on.pointerdown={@was_stray = is_stray(event)}
    on.click={if event.click_count == 0 or not @was_stray { on.activate() }}
    ...
  >
    children()
  </button>
}
