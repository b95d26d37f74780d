// The keyboard's pointer: a ring that the arrows move across the canvas.

// It takes this many steps to cross the canvas, either way.
const steps = 50

// No real pointer has this id.
const pointer_id = -2

var x = steps / 2
var y = steps / 2
pub var is_shown = false

pub fn show() { @is_shown = true }

pub fn hide() { @is_shown = false }

// Returns false if the key isn't an arrow.
pub fn follow(key: Str) -> Bool {
  match key {
    "ArrowLeft" => @x = max(@x - 1, 0)
    "ArrowRight" => @x = min(@x + 1, steps)
    "ArrowUp" => @y = max(@y - 1, 0)
    "ArrowDown" => @y = min(@y + 1, steps)
    else => return false
  }

  show()
  true
}

// The ring as a mouse at the same place would be reported.
pub fn pointer() -> PointerEvent {
  PointerEvent { x: F64(@x), y: F64(@y), width: F64(steps), height: F64(steps), id: pointer_id }
}

pub view Ring() {
  if @is_shown {
    <div class="ring" style.left="{100 * @x / steps}%" style.top="{100 * @y / steps}%"></div>
  }
}
