// Rubbing and tearing with the mouse or a finger, and how a stroke ends.
import test_tabs { BrowserTab, becomes_true, wait }
import ../scene/stitches
import ../viewer {
  activity_of, expect_no_mark, hold_pixels, is_wood, is_wool, look, move_through_pixels,
  open_darned, open_page, picture, plain_linen, point_at_share, rub, shows, square_pixels, stage_of,
  stroke_pixels, tally_of, twin_of,
}

with test_tabs

// A test's mouse can't lose its release, but an event that's fired has no button held.
fn hover_unreleased(tab: BrowserTab) { tab.fire_event(picture, "pointermove") }

// What the page may hear in place of a release: the mouse hovers or leaves, the window loses the
// focus, or the browser opens its menu or asks about leaving.
const signs_of_release = ["pointermove", "pointerleave", "blur", "contextmenu", "beforeunload"]

test "rubbing wears a hole under the pointer, which is then darned" {
  set_time_limit(480s)
  tab = open_page()
  rub(tab, plain_linen, 5)
  wait(2500ms)  // The lint has to clear.
  look(tab)
  expect shows(tab, plain_linen, is_wood)
  tab.press("m")
  tab.click("10×")
  wait(5s)
  look(tab)
  expect shows(tab, plain_linen, is_wool)
}

test "a tear through the darn in hand takes its wool off the cloth, and the bar says so" {
  set_time_limit(480s)
  tab = open_page()
  before = tally_of(tab)
  in_hand = twin_of(tab).bench.darn
  warps = in_hand.threads.filter(thread => thread.pass.role == :warp).map(thread => thread.pass)
  middles = warps.map(warp => {
    stitches.place_along(in_hand.grain, warp, F32(warp.from + warp.to) / 2)
  })

  // The hand stays down, so that the mender keeps away.
  tab.press("t")
  point_at_share(tab, middles[middles.size / 2] / stage_of(tab).size())
  tab.pointer_down()
  wait(900ms)
  expect activity_of(tab) == "Unpicking a spoiled darn"
  wait(400ms)
  expect activity_of(tab) == "Waiting for your hand"
  wait(1500ms)
  look(tab)
  expect not middles.any(place => shows(tab, place / stage_of(tab).size(), is_wool))
  expect tally_of(tab).cut_text("of wool").0 == before.cut_text("of wool").0
}

test "the right button tears nothing, and a click of the main one makes a hole" {
  set_time_limit(480s)
  tab = open_darned("Tear")
  before = tally_of(tab)

  // A test's right button can click only on the middle of an element.
  tab.right_click(picture)
  for _ in 0..30 {
    wait(100ms)
    expect activity_of(tab) == "Looking for holes" and tally_of(tab) == before
  }

  stroke_pixels(tab, [(400, 100)])
  expect becomes_true(3s, () => activity_of(tab).ends_with("across 1 hole"))
}

test "a finger's tear stays and is darned, though the browser cancels the touch at once" {
  set_time_limit(480s)
  tab = open_darned("Tear")
  hold_pixels(tab, [(400, 100), (460, 100)], :finger)
  tab.cancel_touch()
  expect becomes_true(30s, () => tally_of(tab).starts_with("5 darns"))
}

test "a mouse that hovers doesn't drag a finger's tool across the cloth" {
  set_time_limit(480s)
  tab = open_page()
  before = tally_of(tab)
  tab.click("Tear")
  tab.finger_down(picture, 5.0, 60.0)  // It's on the table.
  tab.finger_move(picture, 5.0, 120.0)
  tab.point_at(picture, 600.0, 350.0)
  wait(1s)
  expect tally_of(tab) == before
}

test "a mouse whose release was lost tears no further, and its next drag tears as usual" {
  set_time_limit(480s)
  tab = open_darned("Tear")
  hold_pixels(tab, [(100, 60), (130, 60)])
  wait(200ms)
  torn = tally_of(tab)
  hover_unreleased(tab)
  move_through_pixels(tab, [(400, 60), (400, 500), (100, 500), (100, 60)])
  wait(200ms)
  expect tally_of(tab) == torn and torn.ends_with("86% old cloth")
  tab.press_in("10×", "enter")
  expect becomes_true(3s, () => tally_of(tab).starts_with("5 darns"))

  tab.pointer_up()
  hold_pixels(tab, square_pixels)
  wait(200ms)
  expect tally_of(tab).ends_with("65% old cloth")
}

test "a line of chalk whose release was lost is dropped, and makes no mark" {
  set_time_limit(480s)
  tab = open_darned("Chalk")
  hold_pixels(tab, square_pixels[..4])
  hover_unreleased(tab)
  move_through_pixels(tab, [(400, 60), (400, 690)])
  tab.fire_event(picture, "pointerleave")
  expect_no_mark(tab)
}

test "a stroke ends at the first sign that its release may be lost, with any tool" {
  set_time_limit(480s)
  tool = each("Rub", "Tear", "Chalk")
  tab = open_darned(tool)
  for k, sign in signs_of_release {
    x = 150.0 + 150.0 * F64(k)
    hold_pixels(tab, [(x, 60), (x + 60.0, 60), (x + 60.0, 120)])
    wait(200ms)
    before = tally_of(tab)
    if sign == "blur" {
      // That event doesn't bubble, so the window has to lose the focus itself.
      tab.hide()
      tab.show()
    } else {
      tab.fire_event(picture, sign)
    }

    wait(1s)
    expect not activity_of(tab).contains("your hand")
    move_through_pixels(tab, [(x + 60.0, 500), (50, 500), (x, 60)])
    tab.pointer_up()
    wait(200ms)
    expect tally_of(tab) == before
    if tool == "Chalk" { expect_no_mark(tab) }
  }
}
