// Taking out the last darn, by its button or its key.
import shading { vec2 }
import test_tabs { BrowserTab, becomes_true, wait }
import ../viewer {
  activity_of, color_of, draw_frame, is_idle, is_wool, look, open_page, open_with_chalk, shows,
  square_cells, stage_of, stroke_cells, tally_of,
}

with test_tabs

fn darn_square(tab: BrowserTab) {
  stroke_cells(tab, square_cells)
  expect becomes_true(1s, () => not is_idle(tab))
  expect becomes_true(5s, () => is_idle(tab))
}

test "Take out brings back the old cloth or an earlier darn, pixel for pixel, and the tally too" {
  set_time_limit(480s)
  tab = open_with_chalk()
  across = List.filled_by(40, k => vec2(42 + F32(k) * 0.45, 2 + F32(k) * 0.45))
  for _ in 0..each(0, 2) { darn_square(tab) }
  wait(3s)  // The needle has to be put down.
  look(tab)
  (seen, before) = (across.map(place => color_of(tab, place)), tally_of(tab))
  darn_square(tab)
  tab.click("1×")
  look(tab)
  expect tally_of(tab) != before and across.map(place => color_of(tab, place)) != seen

  // A click runs a frame too, and that's the one in which the darn goes.
  tab.set_gpu_drawing(true)
  tab.click("Take out")
  draw_frame(tab)
  expect tally_of(tab) == before and tab.is_disabled("Take out")
  expect shows(tab, vec2(50, 10) / stage_of(tab).size(), is_wool)
  wait(800ms)
  expect activity_of(tab) == "Taking out the last darn"
  wait(400ms)
  expect is_idle(tab)
  wait(3s)
  draw_frame(tab)
  expect across.map(place => color_of(tab, place)) == seen
}

test "U takes out one darn with any tool, and a press that's too soon isn't kept for the next" {
  set_time_limit(480s)
  tab = open_page()
  tab.click("Moths")
  tab.click("10×")
  for tool in ["r", "t", "c"] {
    expect tally_of(tab).starts_with("1 darn") and tab.is_enabled("Take out")
    tab.press(tool)
    for _ in 0..2 {
      tab.press("u")
      wait(100ms)
      expect tally_of(tab).starts_with("0 darns · 0.0 m") and tab.is_disabled("Take out")
    }

    if tool == "c" { stroke_cells(tab, square_cells) }
    expect becomes_true(5s, () => tab.is_enabled("Take out"))
    wait(100ms)
  }
}
