// Choosing from the bar's lists, and the half second after a choice.
import test_tabs { BrowserTab, becomes_true, css, open_tab, role, wait }
import ../rules/weave { Weave }
import ../viewer {
  Pixel, Pointer, activity_of, asks_to_reload, choose, hold_pixels, is_idle, let_go, lists,
  lists_of, move_through_pixels, next_activity, open_darned, open_page, past_stray, picture,
  pixel_of_share, ring_round, share_of_ball, square_pixels, stroke_pixels, tally_of,
}

with test_tabs

fn middle_of(tab: BrowserTab, target: Str) -> Pixel {
  box = tab.bounding_box(target)
  (box.x + box.width / 2.0, box.y + box.height / 2.0)
}

// Chooses a list's second option. Three of the lists work only with Chalk.
fn choose_from(tab: BrowserTab, list: Str) {
  tab.press("c")
  if list == "Weave" { return tab.type(list, "plain weave") }
  tab.click(list)
  tab.click(role(:option, if list == "Warp direction" { "across" } else { "poppy" }))
}

// A stroke that waits a second after its press, by when the half second is over.
fn stroke_pixels_slowly(tab: BrowserTab, pixels: [Pixel], pointer: Pointer) {
  hold_pixels(tab, pixels[..1], pointer)
  wait(1s)
  move_through_pixels(tab, pixels[1..], pointer)
  let_go(tab, pointer)
}

test "Chalk offers ten directions and fifteen colors, each of which starts at any" {
  tab = open_tab("/")
  buttons = css(".choices > button")
  expect tab.is_disabled("Warp wool")
  tab.press("c")
  expect tab.texts(buttons) == ["any direction", "Warp any", "Weft any"]

  tab.click("Warp direction")
  expect tab.texts(css("[role=option]")).join(", ")
    == "any direction, across, falling 16°, falling 37°, falling 53°, falling 74°, upright, "
      + "rising 74°, rising 53°, rising 37°, rising 16°"
  tab.press("escape")

  // Typing in a list finds a color, and isn't taken for Rub.
  tab.click("Weft wool")
  expect tab.count(css("[role=option] .swatch")) == 15
  for key in ["r", "o", "enter"] { tab.press(key) }
  expect tab.attribute("Chalk", "aria-pressed") == "true"
  expect tab.texts(buttons) == ["any direction", "Warp any", "Weft rose"]
  expect tab.attribute(css(".wool .swatch"), "style") == "background-color: rgb(255, 155, 176);"

  choose(tab, "across", "mint", "any")
  expect tab.texts(buttons) == ["across", "Warp mint", "Weft any"]
}

test "the keyboard alone makes every choice in every list" {
  set_time_limit(480s)
  tab = open_tab("/")
  tab.press("c")
  tab.focus("Weave")
  for weave in Weave.all {
    tab.press("down")
    expect tab.value("Weave") == weave.name
  }

  for (list, count) in [("Warp direction", 10), ("Warp wool", 15), ("Weft wool", 15)] {
    var seen = Set.of(tab.texts(list))
    tab.press("tab")
    for _ in 0..count {
      for key in ["enter", "down", "enter"] { tab.press(key) }
      expect seen.add(tab.texts(list)[0])
    }
  }
}

test "a click on the cloth that closes a list does nothing else, and the next rubs out a mark" {
  set_time_limit(480s)
  tab = open_darned("Chalk")
  stroke_pixels(tab, square_pixels)
  expect becomes_true(3s, () => activity_of(tab).ends_with("across your mark"))
  tab.click("Warp wool")
  wait(1s)
  expect lists_of(tab).1 == 1

  // An open list has a clear backdrop, which covers the window.
  tab.point_at(css(".floating-backdrop"), 650.0, 100.0)
  tab.pointer_down()
  tab.pointer_up()
  wait(500ms)
  expect lists_of(tab) == (["any", "any direction", "Warp any", "Weft any"], 0)
  expect activity_of(tab).ends_with("across your mark")

  stroke_pixels(tab, [(650, 100)])
  wait(100ms)
  expect activity_of(tab) == "Unpicking a spoiled darn"
  expect next_activity(tab) == "Waiting for your chalk"
}

test "a double click on a wool leaves the mark under it, and a tap a second later rubs it out" {
  set_time_limit(480s)
  tab = open_darned("Chalk")
  stroke_pixels(tab, square_pixels)
  expect becomes_true(3s, () => activity_of(tab).contains("across your mark"))
  tab.click("Warp wool")
  poppy = middle_of(tab, role(:option, "poppy"))
  tab.click(role(:option, "poppy"))
  wait(100ms)
  stroke_pixels(tab, [poppy])
  wait(900ms)
  expect tab.texts(css(".wool"))[0] == "Warp poppy"
  expect activity_of(tab).contains("across your mark")

  stroke_pixels(tab, [poppy])
  wait(200ms)
  expect activity_of(tab) == "Unpicking a spoiled darn"
  expect becomes_true(2s, () => is_idle(tab))
}

test "no press within half a second of a choice touches the cloth or a ball, and a later one does" {
  set_time_limit(480s)
  pointer = each(Pointer.all)
  tab = open_page(1100, 700)
  ball = pixel_of_share(tab, share_of_ball(tab, 3))
  presses: [(Str, List<Pixel>)] = [
    ("t", square_pixels),
    ("r", square_pixels),
    ("c", square_pixels),
    ("r", [ball]),
  ]
  for k, (tool, pixels) in presses {
    choose_from(tab, lists[(k + Int(pointer)) % lists.size])
    tab.press(tool)
    wait(450ms)
    stroke_pixels_slowly(tab, pixels, pointer)
  }

  // This is all that Chromium tells of a weave that's chosen again.
  tab.fire_event("Weave", "click")
  stroke_pixels_slowly(tab, square_pixels, pointer)
  expect lists_of(tab).0 == ["plain", "across", "Warp poppy", "Weft poppy"]
  expect not asks_to_reload(tab)

  choose_from(tab, "Weft wool")
  wait(past_stray)
  stroke_pixels_slowly(tab, square_pixels, pointer)
  expect asks_to_reload(tab)
}

test "a press on Take out just after a choice does nothing however long it's held, but keys work" {
  set_time_limit(480s)
  tab = open_darned("Chalk")
  choose_from(tab, "Weave")
  tab.hover("Take out")
  tab.pointer_down()
  wait(1s)
  tab.pointer_up()
  wait(100ms)
  expect tally_of(tab).starts_with("4 darns")

  choose_from(tab, "Weft wool")
  tab.press("t")
  ring_round(tab)
  wait(100ms)
  expect activity_of(tab) == "Waiting for your hand"
  tab.press_in("Take out", "enter")
  wait(100ms)
  expect tally_of(tab).starts_with("3 darns")
}

test "a pinch just after a choice still zooms" {
  set_time_limit(480s)
  tab = open_page()
  choose_from(tab, "Weave")
  tab.finger_down(picture, 300.0, 100.0)
  tab.finger_down(picture, 340.0, 100.0, finger: 2)
  tab.finger_move(picture, 600.0, 100.0, finger: 2)
  expect not tab.is_disabled("Zoom out")
}
