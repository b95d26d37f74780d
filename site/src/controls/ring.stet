// The keyboard's pointer: a ring that the arrows move across the canvas, and that Space presses.
import ./lens
import ./pointers

// It takes this many steps to cross the canvas, either way.
const steps = 50

// No real pointer has this id.
const pointer_id = -2

var x = steps / 2
var y = steps / 2
pub var is_shown = false
pub var has_pressed = false

// The canvas's other keys zoom, and with Shift the arrows move the view.
pub fn press_key(event: KeyEvent) {
  if event.shift or event.ctrl or event.alt or event.meta { return lens.press_key(event) }
  if follow(event.key) {
    pointers.move_ring(pointer())
  } else if event.key == " " and @is_shown and not event.repeat {
    pointers.press_ring(pointer())
    @has_pressed = true
  } else {
    lens.press_key(event)
  }
}

// A Tab that's let go on the canvas has just brought the focus there.
pub fn lift_key(event: KeyEvent) {
  if event.key == "Tab" { @is_shown = true }
  if event.key == " " { pointers.lift(pointer()) }
}

// Space may be let go after the focus has left, and the canvas wouldn't hear of it.
pub fn put_away() {
  if @is_shown { pointers.lift(pointer(), is_cut_short: true) }
  @is_shown = false
}

// Returns false if the key isn't an arrow.
fn follow(key: Str) -> Bool {
  match key {
    "ArrowLeft" => @x = max(@x - 1, 0)
    "ArrowRight" => @x = min(@x + 1, steps)
    "ArrowUp" => @y = max(@y - 1, 0)
    "ArrowDown" => @y = min(@y + 1, steps)
    else => return false
  }

  @is_shown = true
  true
}

// The ring as a mouse at the same place would be reported.
fn pointer() -> PointerEvent {
  PointerEvent { x: F64(@x), y: F64(@y), width: F64(steps), height: F64(steps), id: pointer_id }
}

pub view Ring() {
  if @is_shown {
    <div class="ring" style.left="{100 * @x / steps}%" style.top="{100 * @y / steps}%"></div>
  }
}
