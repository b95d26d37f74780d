const frame: F32 = 1.0 / 60.0

// A pointer that's this many eighths of the way along the canvas's top.
fn mouse(eighths: Int) -> PointerEvent {
  PointerEvent { x: F64(eighths) * 100.0, width: 800.0, height: 400.0 }
}

fn along(eighths: Int) -> Vec2 { vec2(F32(eighths) / 8, 0) }

test "the hand follows a mouse, and each touch is passed on once" {
  var touches = Touches()
  expect touches.move(mouse(1), false) is none
  touches.press(mouse(1))
  expect touches.step(frame) == [:drag(along(1)), :press(along(1))]
  expect touches.move(mouse(3), true) is none
  touches.lift(mouse(3))
  expect touches.step(frame) == [:drag(along(3)), :lift]
}

// Each pointer keeps to a row of its own, so a touch's place says whose it is.
type Pointer = mouse | thumb | finger

fn Pointer.at(self, eighths: Int) -> PointerEvent {
  PointerEvent { ..mouse(eighths), y: F64(Int(self)) * 100.0, id: Int(self), touch: self != :mouse }
}

fn Pointer.row(self) -> F32 { F32(Int(self)) / 4 }

type Eighths = Int where 0 <= it <= 8

// A pointer that lifts when it isn't down has left the canvas. A wait is a second long.
type Act = press | move | lift | wait
data Deed { pointer: Pointer, act: Act, eighths: Eighths }

test "a stroke follows the pointer that began it, until that lifts or another is pressed" (
  deeds: List<Deed>,
) {
  var touches = Touches(), down = Set<Pointer>(), stroke: F32? = none
  for Deed { pointer, act, eighths } in deeds {
    match act {
      :press if down.has(pointer) => continue
      :press => touches.press(pointer.at(eighths))
      :move => _ = touches.move(pointer.at(eighths), down.has(pointer))
      :lift => touches.lift(pointer.at(eighths))
      :wait => {}
    }

    if act == :press { down.add(pointer) }
    if act == :lift { _ = down.swap_remove(pointer) }
    for touch in touches.step(frame) {
      match touch {
        :press(place) => stroke = place.y
        :drag(place) => expect stroke is none or stroke == place.y
        :lift => {
          expect stroke is none or (act == :lift and stroke == pointer.row())
          stroke = none
        }
        :cancel => {
          expect act == :press
          stroke = none
        }
      }
    }

    if stroke is some(row) { expect down.keys().map(held => held.row()) == [row] }
  }
}

// With `slip`, the mouse's button is let go and the page isn't told.
type Mishap = deed(Deed) | slip

test "only a pointer that's pressed drags a stroke, and only its release completes one" (
  mishaps: List<Mishap>,
) {
  var touches = Touches(), down = Set<Pointer>(), stroke: F32? = none
  for mishap in mishaps {
    :deed(Deed { pointer, act, eighths }) = mishap else {
      _ = down.swap_remove(:mouse)
      continue
    }

    was_down = down.has(pointer)
    match act {
      :press if down.add(pointer) => touches.press(pointer.at(eighths))
      :move => _ = touches.move(pointer.at(eighths), was_down)
      :lift if was_down => touches.lift(pointer.at(eighths))
      else => {}
    }

    if act == :lift { _ = down.swap_remove(pointer) }
    for touch in touches.step(1) + touches.step(1) {
      match touch {
        :press(place) => stroke = place.y
        :drag(_) => expect stroke is none or (was_down and stroke == pointer.row())
        :lift => expect replace(edit stroke, none) is none or act == :lift
        :cancel => stroke = none
      }
    }

    // Once it has moved, the page knows.
    if act == :move and not was_down { expect stroke != pointer.row() }
  }
}

test "the release of another button doesn't complete a stroke whose own release was lost" {
  var touches = Touches()
  touches.press(mouse(1))
  touches.lift(PointerEvent { ..mouse(1), button: each(1..=4) })
  expect touches.step(frame) == [:press(along(1)), :cancel]
}

test "an interruption ends a mouse's stroke, and not that of a finger or a pen" {
  (touch, pen) = each((false, false), (true, false), (false, true))
  var touches = Touches()
  touches.press(PointerEvent { ..mouse(1), touch, pen })
  touches.interrupt()
  expect touches.step(frame).has(:cancel) == not (touch or pen)
}

test "a mouse that has lost its release and moved doesn't stop the next press from being a stroke" {
  var touches = Touches()
  touches.press(Pointer.mouse.at(1))
  _ = touches.move(Pointer.mouse.at(2), false)
  _ = touches.step(frame)
  next = each(Pointer.all)
  touches.press(next.at(4))
  expect touches.step(1) + touches.step(1) == [Touch.press(vec2(0.5, next.row()))]
}

// Moves a pointer to each of these places, a frame apart, and returns what the hand did.
fn Touches.slide(edit self, pointer: Pointer, path: [Eighths]) -> List<Touch> {
  var done = List<Touch>()
  for eighths in path {
    _ = @move(pointer.at(eighths), true)
    done += @step(frame)
  }

  done
}

// A pinch's first finger may be down, and moving, for 150 ms before the second.
type HeadStart = List<Eighths> where it.size <= 9

test "no part of a pinch presses on the cloth" (
  head_start: HeadStart,
  paths: [List<Eighths>; 3],
  thumb_lifts_first: Bool,
) {
  var touches = Touches()
  touches.press(Pointer.thumb.at(4))
  var done = touches.slide(:thumb, head_start)
  touches.press(Pointer.finger.at(4))
  done += touches.slide(:thumb, paths[0]) + touches.slide(:finger, paths[1])
  (first, last): (Pointer, Pointer) = if thumb_lifts_first {
    (:thumb, :finger)
  } else {
    (:finger, :thumb)
  }

  touches.lift(first.at(4))
  done += touches.slide(last, paths[2])
  touches.lift(last.at(4))
  done += touches.step(frame)
  expect not done.any(touch => touch is :press(_))
}

test "all of a lone finger's stroke arrives, however short or long" (path: List<Eighths>) {
  var touches = Touches()
  touches.press(Pointer.thumb.at(4))
  var done = touches.slide(:thumb, path)
  if path.size >= 15 { expect done.size == path.size + 1 }
  touches.lift(Pointer.thumb.at(4))
  done += touches.step(frame)
  drags = path.map(eighths => Touch.drag(vec2(F32(eighths) / 8, 0.25)))
  expect done == [Touch.press(vec2(0.5, 0.25))] + drags + [Touch.lift]
}
