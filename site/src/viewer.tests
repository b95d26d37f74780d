// How a test opens the page, works it and looks at it. A place is given in one of three ways: as a
// `pixel` of the canvas, in the cloth's `cells`, or as a `share`, which runs from (0, 0) to (1, 1)
// across the cloth.
import shading { Vec2, vec2 }
import test_tabs { BrowserTab, TestColor, becomes_true, css, open_blank_tab, role, wait }
import ./app { first_seed }
import ./helpers { loop_round }
import ./rules/basket { Slot }
import ./stage { Stage }
import ./world { World }

pub type Pixel = (F64, F64)

pub const picture = css("canvas")

// These are shares.
pub const old_hole = vec2(0.2, 0.76)
pub const plain_linen = vec2(0.5, 0.15)

pub const square_cells = loop_round(45, 5, 12, 12)

// This is for a window of 1100 by 700.
pub const square_pixels: List<Pixel> = [(400, 60), (700, 60), (700, 360), (400, 360), (400, 60)]

// Opening the page.

// The canvas's size decides which cloth the page opens with, and a height of 578 leaves it 427
// pixels. The software GPU is slow, so the page draws only when a test looks.
pub fn open_page(
  width: Int = 800,
  height: Int = 578,
  has_touch_screen: Bool = false,
) -> BrowserTab {
  tab = open_blank_tab()
  tab.add_gpu()
  if has_touch_screen { tab.add_touch_screen() }
  tab.resize(width, height)
  tab.set_frame_rate(10)
  tab.visit("/")
  tab.set_gpu_drawing(false)
  tab
}

// Opens the page with Chalk as the tool, and lets the darn in hand be finished.
pub fn open_with_chalk() -> BrowserTab {
  tab = open_page()
  expect tab.has_text(css(".notice"), "Chalk")
  tab.press("c")
  tab.click("10×")
  expect becomes_true(5s, () => is_idle(tab))
  tab
}

// A window of 1100 by 700, with the moths away and the old holes darned.
pub fn open_darned(tool: Str) -> BrowserTab {
  tab = open_page(1100, 700)
  tab.click("Moths")
  tab.click("10×")
  expect becomes_true(10s, () => tally_of(tab).starts_with("4 darns"))
  tab.click("1×")
  tab.click(tool)
  expect tally_of(tab).ends_with("86% old cloth")
  tab
}

// A world that's just like the one that the page opens with.
pub fn twin_of(tab: BrowserTab) -> World { World(stage_of(tab), 0, first_seed) }

// Finding places.

fn window_of(tab: BrowserTab) -> Vec2 {
  box = tab.bounding_box(picture)
  vec2(F32(box.width), F32(box.height))
}

pub fn stage_of(tab: BrowserTab) -> Stage { Stage.for_window(window_of(tab)) }

// If the window has changed since the cloth was laid, `cut` is the stage that it had then.
pub fn pixel_of_cell(tab: BrowserTab, cell: Vec2, cut: Stage? = none) -> Pixel {
  window = window_of(tab)
  camera = (cut else Stage.for_window(window)).camera(window)
  pixel = (cell - camera.top_left) / camera.size * window
  (F64(pixel.x), F64(pixel.y))
}

pub fn pixel_of_share(tab: BrowserTab, share: Vec2) -> Pixel {
  pixel_of_cell(tab, share * stage_of(tab).size())
}

pub fn share_of_ball(tab: BrowserTab, slot: Slot) -> Vec2 {
  stage_of(tab).home_of(slot) / stage_of(tab).size()
}

// The mouse and a finger.

pub type Pointer = mouse | finger

// The pointers, and the keyboard's ring.
pub type Way = mouse | finger | keys

pub fn point_at_share(tab: BrowserTab, share: Vec2) {
  (x, y) = pixel_of_share(tab, share)
  tab.point_at(picture, x, y)
}

pub fn move_through_pixels(tab: BrowserTab, pixels: [Pixel], pointer: Pointer = :mouse) {
  for (x, y) in pixels {
    if pointer == :mouse { tab.point_at(picture, x, y) } else { tab.finger_move(picture, x, y) }
  }
}

// Presses at the first pixel and drags through the rest, without letting go.
pub fn hold_pixels(tab: BrowserTab, pixels: [Pixel], pointer: Pointer = :mouse) {
  (x, y) = pixels[0]
  if pointer == :mouse {
    tab.point_at(picture, x, y)
    tab.pointer_down()
  } else {
    tab.finger_down(picture, x, y)
  }

  move_through_pixels(tab, pixels[1..], pointer)
}

pub fn hold_cells(tab: BrowserTab, cells: [Vec2], pointer: Pointer = :mouse) {
  hold_pixels(tab, cells.map(cell => pixel_of_cell(tab, cell)), pointer)
}

pub fn let_go(tab: BrowserTab, pointer: Pointer) {
  if pointer == :mouse { tab.pointer_up() } else { tab.finger_up() }
}

// A whole stroke, which for one pixel is a click or a tap.
pub fn stroke_pixels(tab: BrowserTab, pixels: [Pixel], pointer: Pointer = :mouse) {
  hold_pixels(tab, pixels, pointer)
  let_go(tab, pointer)
}

pub fn stroke_cells(tab: BrowserTab, cells: [Vec2], pointer: Pointer = :mouse) {
  hold_cells(tab, cells, pointer)
  let_go(tab, pointer)
}

// Drags to and fro across a place.
pub fn rub(tab: BrowserTab, share: Vec2, strokes: Int) {
  point_at_share(tab, share - vec2(0.07, 0))
  tab.pointer_down()
  for k in 0..strokes {
    point_at_share(tab, share + vec2(if k % 2 == 0 { 0.07 } else { -0.07 }, 0))
  }

  tab.pointer_up()
}

// The ring.

// The arrows' steps from the middle of the canvas to a place. Each is a fiftieth of the canvas.
pub fn steps_to(tab: BrowserTab, share: Vec2) -> (Int, Int) {
  (x, y) = pixel_of_share(tab, share)
  steps = vec2(F32(x), F32(y)) / window_of(tab) * 50 - 25
  (steps.x.round().to_int_clamped(), steps.y.round().to_int_clamped())
}

pub fn press_arrows(tab: BrowserTab, from: (Int, Int), to: (Int, Int)) {
  for _ in 0..(to.0 - from.0).abs() {
    tab.press(if to.0 < from.0 { "left" } else { "right" })
  }

  for _ in 0..(to.1 - from.1).abs() {
    tab.press(if to.1 < from.1 { "up" } else { "down" })
  }
}

pub fn point_at_steps(tab: BrowserTab, steps: (Int, Int)) {
  box = tab.bounding_box(picture)
  tab.point_at(picture, box.width * F64(25 + steps.0) / 50.0, box.height * F64(25 + steps.1) / 50.0)
}

// Holds Space while the ring goes round three sides of a box.
pub fn ring_round(tab: BrowserTab) {
  tab.press_in(picture, "up")
  tab.key_down("space")
  for step in [(5, 0), (0, -8), (-5, 0)] { press_arrows(tab, (0, 0), step) }
}

// The bar.

fn only_text(tab: BrowserTab, selector: Str) -> Text {
  [text] = tab.texts(css(selector)) else panic("the bar has just one of these")
  text
}

pub fn tally_of(tab: BrowserTab) -> Text { only_text(tab, ".tally") }

pub fn activity_of(tab: BrowserTab) -> Text { only_text(tab, ".activity") }

pub fn tool_of(tab: BrowserTab) -> Text { only_text(tab, "[aria-label=Tool] [aria-pressed=true]") }

// Lets time pass until the bar's words change, and returns the new ones.
pub fn next_activity(tab: BrowserTab) -> Text {
  before = activity_of(tab)
  expect becomes_true(30s, () => activity_of(tab) != before)
  activity_of(tab)
}

pub fn is_idle(tab: BrowserTab) -> Bool { activity_of(tab) == "Waiting for your chalk" }

pub fn expect_no_mark(tab: BrowserTab) {
  wait(300ms)
  expect is_idle(tab) and tab.count(css(".refusal")) == 0
}

pub const lists = ["Weave", "Warp direction", "Warp wool", "Weft wool"]

// What each list shows, and how many are open.
pub fn lists_of(tab: BrowserTab) -> (List<Text>, Int) {
  shown = [tab.value("Weave")] + tab.texts(css("[role=combobox]"))
  (shown, tab.count(css("select:open, [role=listbox]")))
}

pub fn choose(tab: BrowserTab, direction: Str, warp: Str, weft: Str) {
  for (list, option) in [("Warp direction", direction), ("Warp wool", warp), ("Weft wool", weft)] {
    tab.click(list)
    tab.click(role(:option, option))
  }
}

// A press that comes within half a second of a choice does nothing.
pub const past_stray = 550ms

pub fn start_again(tab: BrowserTab) {
  tab.click("New cloth")
  tab.click("Start again")
  wait(200ms)
}

// The browser.

pub const gpu_notice = "Waiting for the graphics to come back. Your cloth is still here."

// Reloads the page, and says whether the browser asked first.
pub fn asks_to_reload(tab: BrowserTab) -> Bool {
  wait(200ms)
  earlier = tab.browser_messages().size
  tab.reload()
  tab.set_gpu_drawing(false)
  tab.browser_messages()[earlier..] == ["Leave site?"]
}

// Looking at the picture.

// Draws one frame, in which only what has changed is drawn again.
pub fn draw_frame(tab: BrowserTab) {
  tab.set_gpu_drawing(true)
  wait(100ms)
  tab.set_gpu_drawing(false)
}

// The page keeps its picture of the cloth, and doesn't know that drawing was turned off. A change
// of size has it draw everything again.
pub fn look(tab: BrowserTab) {
  page = tab.bounding_box(css("main"))
  (width, height) = (page.width.to_int_clamped(), page.height.to_int_clamped())
  tab.resize(width, height + 1)
  wait(100ms)
  tab.set_gpu_drawing(true)
  tab.resize(width, height)
  draw_frame(tab)
}

// The color at a place that's measured in cells.
pub fn color_of(tab: BrowserTab, place: Vec2, cut: Stage? = none) -> TestColor {
  (x, y) = pixel_of_cell(tab, place, cut)
  tab.color_at(picture, x, y)
}

// The colors of a few pixels round a place, since one might fall between two threads.
fn colors_near(tab: BrowserTab, share: Vec2) -> List<TestColor> {
  (x, y) = pixel_of_share(tab, share)
  List.filled_by(9, k => tab.color_at(picture, x + F64(k % 3 - 1) * 4.0, y + F64(k / 3 - 1) * 4.0))
}

// Whether a line of chalk passes within a cell of a place, to its left or its right.
pub fn shows_chalk(tab: BrowserTab, place: Vec2) -> Bool {
  List.filled_by(13, k => color_of(tab, place + vec2(F32(k - 6) / 6, 0))).any(is_chalk)
}

pub fn shows(tab: BrowserTab, share: Vec2, is_it: fn(TestColor) -> Bool) -> Bool {
  colors_near(tab, share).count(is_it) >= 5
}

fn brightest(color: TestColor) -> Int { max(color.r, max(color.g, color.b)) }

pub fn chroma(color: TestColor) -> Int { brightest(color) - min(color.r, min(color.g, color.b)) }

pub fn is_wood(color: TestColor) -> Bool { 90 > color.r > color.g > color.b }

pub fn is_linen(color: TestColor) -> Bool {
  color.r >= color.g > color.b > 120 and chroma(color) < 50
}

pub fn is_lint(color: TestColor) -> Bool { color.b > 90 and chroma(color) < 40 }

pub fn is_chalk(color: TestColor) -> Bool { color.b > color.r + 60 and color.b > 180 }

pub fn is_wool(color: TestColor) -> Bool { chroma(color) >= 55 }

// How unlike a dye a pixel is, whatever the light on it.
pub fn difference(color: TestColor, dye: u32) -> F32 {
  seen = shading.vec3(F32(color.r), F32(color.g), F32(color.b))
  wanted = shading.vec3(F32(dye >> 16), F32((dye >> 8) & 255), F32(dye & 255))
  (seen.normalize_or_zero() - wanted.normalize_or_zero()).length()
}
