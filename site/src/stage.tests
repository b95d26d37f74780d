test "the whole cloth is in view, unstretched, in any window" (width: u16, height: u16) {
  window = vec2(F32(width) + 1, F32(height) + 1)
  stage = Stage.for_window(window)
  view = stage.camera(window)
  far = view.top_left + view.size
  expect view.top_left.x < 0 and view.top_left.y < 0
  expect far.x > stage.size().x and far.y > stage.size().y
  expect (view.size.x / window.x / (view.size.y / window.y) - 1).abs() < 0.001
}

test "a window that's nearly square is filled" {
  window = vec2(800, 787)
  stage = Stage.for_window(window)
  spare = stage.camera(window).size - stage.bounds().size
  expect spare.x < 2 and spare.y < 2
}
