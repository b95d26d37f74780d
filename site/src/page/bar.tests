// What the bar says, and how it's laid out in each size of window.
import test_tabs { BrowserTab, becomes_true, css, wait }
import ../report
import ../viewer { activity_of, choose, open_page, picture, tally_of, twin_of }

with test_tabs

// The controls, the chosen slant and wools, the hint and the report are all on the screen, and no
// button's words overflow it.
fn expect_on_screen(tab: BrowserTab, width: Int, height: Int) {
  for box in tab.bounding_boxes(css("button, select, .slant, .swatch, .notice, .report p")) {
    expect 0.0 <= box.x and box.x + box.width <= F64(width) and box.y + box.height <= F64(height)
  }

  expect not tab.overflows_horizontally(css("button"))
}

// Besides that, each is clear of the canvas and of the others, and no words are cut off.
fn expect_laid_out(tab: BrowserTab, width: Int, height: Int) {
  expect_on_screen(tab, width, height)
  boxes = tab.bounding_boxes(css("button, select, .notice, .report p"))
  expect boxes.size == tab.count(css("button, select, .notice, .report p"))
  for k, box in boxes {
    expect not box.overlaps(tab.bounding_box(picture))
    expect not boxes[..k].any(other => other.overlaps(box))
  }

  expect not tab.overflows_horizontally(css(".notice, .report p"))
}

// How tall the bar may be at a width, in a window that's 700 tall.
table tallest_bar(width: Int, has_touch_screen: Bool) -> F64 {
  ..=340 | true  => 346.0
  ..=348 | true  => 294.0
  _      | true  => 242.0
  _      | false => 206.0
}

test "the bar says what the mender is doing" {
  set_time_limit(480s)
  tab = open_page()
  expect tally_of(tab) == report.tally(twin_of(tab))
  tab.type("Weave", "goose eye")
  tab.click("10×")
  for words in ["Laying", "across 2 holes", "in goose eye", "Looking for holes"] {
    expect becomes_true(20s, () => activity_of(tab).contains(words))
  }
}

test "the hint goes away by itself" {
  set_time_limit(480s)
  tab = open_page()
  tab.set_frame_rate(1)
  wait(20s)
  expect tab.count(css(".notice")) == 1
  wait(10s)
  expect tab.count(css(".notice")) == 0
}

test "every control fits, nothing lies on the cloth, and it stays put as the tool or the hint changes" {
  set_time_limit(480s)
  (width, height, has_touch_screen) =
    each((390, 780, true), (390, 780, false), (1100, 700, false), (780, 390, true))
  tab = open_page(width, height, has_touch_screen)
  canvas = tab.bounding_box(picture)
  expect tab.is_visible("Zoom in") and tab.count(css(".notice")) == 1
  for key in ["t", "c", "r", "u", "up", "space"] {
    tab.press_in(picture, key)
    wait(100ms)
    expect tab.bounding_box(picture) == canvas
    expect_laid_out(tab, width, height)
  }

  expect tab.count(css(".notice")) == 0 and tab.is_disabled("Take out")

  tab.click("Chalk")
  choose(tab, "falling 74°", "tangerine", "raspberry")
  expect tab.bounding_box(picture) == canvas
  expect_laid_out(tab, width, height)
}

test "on a narrow phone every control is on the screen, with the slant and both colors" {
  set_time_limit(480s)
  (width, height, tall) = each((375, 667, 425.0), (360, 740, 498.0), (320, 568, 222.0))
  tab = open_page(width, height, true)
  tab.click("Chalk")
  choose(tab, "falling 37°", "poppy", "rose")
  expect_on_screen(tab, width, height)
  expect tab.bounding_boxes(css(".slant, .swatch")).count(box => box.width > 12.0) == 3
  expect tab.bounding_box(picture).height >= tall
}

test "at each width from 320 up, each control and what it shows is on the screen" {
  set_time_limit(480s)
  has_touch_screen = each(true, false)
  tab = open_page(320, 700, has_touch_screen)
  tab.click("Chalk")
  phones = List.filled_by(17, k => 320 + 7 * k)
  for is_chosen in [false, true] {
    if is_chosen { choose(tab, "falling 74°", "tangerine", "raspberry") }
    for width in phones + [500, 577, 640, 705, 900, 1057, 1185] {
      tab.resize(width, 700)
      expect_on_screen(tab, width, 700)
      if phones.has(width) {
        expect tab.bounding_box(css(".toolbar")).height <= tallest_bar(width, has_touch_screen)
      }
    }
  }
}
