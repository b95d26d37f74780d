// A pointer that's this many eighths of the way along the canvas's top.
fn mouse(eighths: Int) -> PointerEvent {
  PointerEvent { x: F64(eighths) * 100.0, width: 800.0, height: 400.0 }
}

fn along(eighths: Int) -> Vec2 { vec2(F32(eighths) / 8, 0) }

test "the hand follows a mouse, and each touch is passed on once" {
  var touches = Touches()
  expect touches.move(mouse(1)) is none
  touches.press(mouse(1))
  expect touches.step() == [:drag(along(1)), :press(along(1))]
  expect touches.move(mouse(3)) is none
  touches.lift(mouse(3))
  expect touches.step() == [:drag(along(3)), :lift]
}
