// Turns a canvas's pointer events into what the hand does. One pointer works on the cloth, and two
// move the view.
import shading { Vec2, vec2 }
import extra/gestures { Motion, Pointers }

// Its places run from (0, 0) to (1, 1) across the canvas.
pub type Touch = press(Vec2) | drag(Vec2) | lift

// The press that's working on the cloth, and the id of its pointer.
data Stroke { pointer: Int }

// `pending` is what the hand has done since the last frame.
pub type Touches {
  pointers: Pointers = Pointers(),
  stroke: Stroke? = none,
  pending: List<Touch> = [],
}

pub fn Touches.new() -> Touches { Touches {} }

fn place_of(event: PointerEvent) -> Vec2 {
  vec2(F32(event.x / max(event.width, 1.0)), F32(event.y / max(event.height, 1.0)))
}

pub fn Touches.press(edit self, event: PointerEvent) {
  @pointers.press(event)
  if @stroke.take() is not none { @pending.push(:lift) }
  if @pointers.count() > 1 { return }
  @stroke = Stroke { pointer: event.id }
  @pending.push(:press(place_of(event)))
}

// During a stroke, the hand takes no notice of another pointer that passes over the canvas.
fn Touches.follows(self, pointer: Int) -> Bool { @stroke is none or @stroke?.pointer == pointer }

// Returns how the view should move, if this is part of a pinch.
pub fn Touches.move(edit self, event: PointerEvent) -> Motion? {
  if @pointers.move(event) is some(motion) and motion.pointer_count > 1 { return motion }
  if @follows(event.id) { @pending.push(:drag(place_of(event))) }
  none
}

pub fn Touches.lift(edit self, event: PointerEvent) {
  @pointers.lift(event)
  if not @follows(event.id) { return }
  @stroke = none
  @pending.push(:lift)
}

// Call this once a frame.
pub fn Touches.step(edit self) -> List<Touch> { replace(edit @pending, []) }
