// Turns a canvas's pointer events into what the hand does. One pointer works on the cloth, and two
// move the view.
import shading { Vec2, vec2 }
import extra/gestures { Motion, Pointers }

// The two fingers of a pinch may land this far apart.
const pinch_seconds: F32 = 0.2

// Its places run from (0, 0) to (1, 1) across the canvas. A stroke that's cut short, as by a pinch,
// ends with `cancel` in place of `lift`.
pub type Touch = press(Vec2) | drag(Vec2) | lift | cancel

// The press that's working on the cloth. A finger may be the first of a pinch, so what it does is
// withheld for the seconds of `doubt`, or until it lifts. A finger or a pen `is_on_screen`.
data Stroke { pointer: Int, is_on_screen: Bool, doubt: F32, withheld: List<Touch> }

// `pending` is what the hand has done since the last frame, before the stroke.
pub type Touches {
  pointers: Pointers = Pointers(),
  stroke: Stroke? = none,
  pending: List<Touch> = [],
}

pub fn Touches.new() -> Touches { Touches {} }

fn place_of(event: PointerEvent) -> Vec2 {
  vec2(F32(event.x / max(event.width, 1.0)), F32(event.y / max(event.height, 1.0)))
}

// A stray press begins no stroke, though it can be part of a pinch.
pub fn Touches.press(edit self, event: PointerEvent, is_stray: Bool = false) {
  claim if is_stray { @stroke is none }

  @pointers.press(event)
  if @stroke.take() is not none { @pending.push(:cancel) }
  if is_stray or @pointers.count() > 1 { return }
  doubt: F32 = if event.touch { pinch_seconds } else { 0 }
  @stroke = Stroke {
    pointer: event.id,
    is_on_screen: event.touch or event.pen,
    doubt,
    withheld: [:press(place_of(event))],
  }
}

// Returns how the view should move, if this is part of a pinch. During a stroke, the hand takes no
// notice of another pointer that passes over the canvas.
pub fn Touches.move(edit self, event: PointerEvent, is_pressed: Bool) -> Motion? {
  // A pointer that isn't pressed has no stroke. If it had one, that's cut short where it last was.
  claim if not is_pressed and @stroke is some(kept) { kept.pointer != event.id }
  claim if not is_pressed and old @stroke is some(lost) and lost.pointer == event.id {
    ended = old @pending + lost.withheld + [Touch.cancel]
    @pending.size >= ended.size and identical(@pending[..ended.size], ended)
  }

  if not is_pressed {
    @pointers.cancel(event)
    if @stroke?.pointer == event.id { @lift(event, is_cut_short: true) }
  }

  if @pointers.move(event) is some(motion) and motion.pointer_count > 1 { return motion }
  if edit @stroke is some(stroke) {
    if stroke.pointer == event.id { stroke.withheld.push(:drag(place_of(event))) }
  } else {
    @pending.push(:drag(place_of(event)))
  }

  none
}

// Only the release of the main button completes a stroke.
pub fn Touches.lift(edit self, event: PointerEvent, is_cut_short: Bool = false) {
  @pointers.lift(event)
  if @stroke is some(stroke) {
    if stroke.pointer != event.id { return }
    @pending += stroke.withheld
  }

  @stroke = none
  @pending.push(if is_cut_short or event.button != 0 { :cancel } else { :lift })
}

// Call this when a release might go unheard. A finger or a pen is left alone, since holding one
// still asks for the browser's menu, and the browser says so when it takes one over.
pub fn Touches.interrupt(edit self) {
  if @stroke is some(stroke) and not stroke.is_on_screen {
    @lift(PointerEvent { id: stroke.pointer }, is_cut_short: true)
  }
}

// Returns what the hand has done since the last call, which was this many seconds ago.
pub fn Touches.step(edit self, seconds: F32) -> List<Touch> {
  if edit @stroke is some(stroke) {
    if stroke.doubt <= 0 { @pending += replace(edit stroke.withheld, []) }
    stroke.doubt -= seconds
  }

  replace(edit @pending, [])
}
