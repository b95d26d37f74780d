test "the whole cloth is in view, unstretched, in any window" (width: u16, height: u16) {
  window = vec2(F32(width) + 1, F32(height) + 1)
  stage = Stage.for_window(window)
  view = stage.camera(window)
  far = view.top_left + view.size
  expect view.top_left.x < 0 and view.top_left.y < 0
  expect far.x > stage.size().x and far.y > stage.size().y
  expect (view.size.x / window.x / (view.size.y / window.y) - 1).abs() < 0.001
}

test "a window that's nearly square is filled" {
  window = vec2(800, 787)
  stage = Stage.for_window(window)
  spare = stage.camera(window).size - stage.bounds().size
  expect spare.x < 2 and spare.y < 2
}

type Pixels = Int where 400 <= it <= 4000

// A longer window may want a cloth that's longer than any can be.
test "a window that's up to twice as long as it's wide is filled" (width: Pixels, percent: u8) {
  window = vec2(F32(width), F32(width) * (1 + F32(percent % 101) / 100))
  for turned in [window, vec2(window.y, window.x)] {
    stage = Stage.for_window(turned)
    spare = stage.camera(turned).size - stage.bounds().size
    expect spare.x < 2 and spare.y < 2
  }
}
