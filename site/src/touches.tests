// A pointer that's this many eighths of the way along the canvas's top.
fn mouse(eighths: Int) -> PointerEvent {
  PointerEvent { x: F64(eighths) * 100.0, width: 800.0, height: 400.0 }
}

fn along(eighths: Int) -> Vec2 { vec2(F32(eighths) / 8, 0) }

test "the hand follows a mouse, and each touch is passed on once" {
  var touches = Touches()
  expect touches.move(mouse(1)) is none
  touches.press(mouse(1))
  expect touches.step() == [:drag(along(1)), :press(along(1))]
  expect touches.move(mouse(3)) is none
  touches.lift(mouse(3))
  expect touches.step() == [:drag(along(3)), :lift]
}

// Each pointer keeps to a row of its own, so a touch's place says whose it is.
type Pointer = mouse | thumb | finger

fn Pointer.at(self, eighths: Int) -> PointerEvent {
  PointerEvent { ..mouse(eighths), y: F64(Int(self)) * 100.0, id: Int(self), touch: self != :mouse }
}

fn Pointer.row(self) -> F32 { F32(Int(self)) / 4 }

// A pointer that lifts when it isn't down has left the canvas. A wait is a second long.
type Act = press | move | lift | wait
data Deed { pointer: Pointer, act: Act, eighths: Int where 0 <= it <= 8 }

test "a stroke follows the pointer that began it, until that lifts or another is pressed" (
  deeds: List<Deed>,
) {
  var touches = Touches(), down = Set<Pointer>(), stroke: F32? = none
  for Deed { pointer, act, eighths } in deeds {
    match act {
      :press if down.has(pointer) => continue
      :press => touches.press(pointer.at(eighths))
      :move => _ = touches.move(pointer.at(eighths))
      :lift => touches.lift(pointer.at(eighths))
      :wait => {}
    }

    if act == :press { down.add(pointer) }
    if act == :lift { _ = down.swap_remove(pointer) }
    for touch in touches.step() {
      match touch {
        :press(place) => stroke = place.y
        :drag(place) => expect stroke is none or stroke == place.y
        :lift => {
          expect stroke is none or act == :press or (act == :lift and stroke == pointer.row())
          stroke = none
        }
      }
    }

    if stroke is some(row) { expect down.keys().map(held => held.row()) == [row] }
  }
}
