// Looking closer, by the buttons, the wheel, a pinch or the keys.
import shading { vec2 }
import test_tabs { BrowserTab, css, wait }
import ../viewer {
  is_wood, look, open_darned, open_page, picture, plain_linen, rub, shows, tally_of,
}

with test_tabs

test "zooming in enlarges the cloth, and a tear still lands under the pointer" {
  set_time_limit(480s)
  tab = open_page()
  tab.click("Zoom in")
  tab.click("Tear")
  rub(tab, plain_linen, 1)
  wait(2500ms)
  look(tab)
  expect not shows(tab, vec2(-0.04, 0.5), is_wood)
  expect shows(tab, plain_linen, is_wood)
}

// Whether each of "Zoom in", "Zoom out" and "Show all" is disabled.
fn disabled_buttons(tab: BrowserTab) -> List<Bool> {
  ["Zoom in", "Zoom out", "Show all"].map(button => tab.is_disabled(button))
}

test "each button is disabled at its own end of the zoom, and none changes the tally" {
  set_time_limit(480s)
  tab = open_darned("Rub")
  before = tally_of(tab)
  expect disabled_buttons(tab) == [false, true, true]
  for _ in 0..3 { tab.click("Zoom in") }
  wait(200ms)
  expect disabled_buttons(tab) == [true, false, false] and tally_of(tab) == before
  tab.click("Show all")
  wait(200ms)
  expect disabled_buttons(tab) == [false, true, true] and tally_of(tab) == before
}

test "the wheel and a pinch both zoom, and a pinch makes no hole" {
  set_time_limit(480s)
  tab = open_page()
  before = tally_of(tab)
  tab.scroll_by(picture, 0.0, -200.0)
  expect not tab.is_disabled("Zoom out")
  tab.press_in(picture, "0")
  expect tab.is_disabled("Zoom out")
  tab.finger_down(picture, 300.0, 100.0)
  tab.finger_down(picture, 340.0, 100.0, finger: 2)
  for x in [600.0, 340.0, 600.0, 340.0, 600.0] { tab.finger_move(picture, x, 100.0, finger: 2) }
  wait(2s)
  expect not tab.is_disabled("Zoom out") and tally_of(tab) == before
}

test "a pinch makes no hole when the tool is Tear" {
  set_time_limit(480s)
  tab = open_page()
  before = tally_of(tab)
  tab.click("Tear")
  for x in [280.0, 320.0, 360.0, 400.0, 440.0, 480.0] {
    tab.finger_down(picture, x, 70.0)
    wait(100ms)
    tab.finger_down(picture, x, 200.0, finger: 2)
    tab.finger_up()
    tab.finger_up(finger: 2)
  }

  wait(500ms)
  expect tally_of(tab) == before
}

test "with Shift, the arrows move the view" {
  set_time_limit(480s)
  tab = open_page()
  tab.press_in(picture, "+")
  look(tab)
  expect not shows(tab, vec2(-0.04, 0.5), is_wood)
  for _ in 0..10 { tab.press("shift+left") }
  look(tab)
  expect shows(tab, vec2(-0.04, 0.5), is_wood) and tab.count(css(".ring")) == 0
}
