// How a test opens the page, touches it and looks at it. A `share` is a place that runs from (0, 0)
// to (1, 1) across the cloth.
import shading { Vec2, vec2 }
import test_tabs { BrowserTab, TestColor, css, open_blank_tab, wait }
import ./stage { Stage }

pub const picture = css("canvas")

// This leaves 427 pixels above the bar. The canvas's size decides which cloth the page opens with.
const window_height = 578

// The software GPU is slow, so the page draws only when a test looks.
pub fn open_world() -> BrowserTab {
  tab = open_blank_tab()
  tab.add_gpu()
  tab.resize(800, window_height)
  tab.set_frame_rate(10)
  tab.visit("/")
  tab.set_gpu_drawing(false)
  tab
}

// The page keeps its picture of the cloth, and doesn't know that drawing was turned off. A change
// of size has it draw everything again.
pub fn look(tab: BrowserTab) {
  tab.resize(800, window_height + 1)
  wait(100ms)
  tab.set_gpu_drawing(true)
  tab.resize(800, window_height)
  wait(100ms)
  tab.set_gpu_drawing(false)
}

fn window_of(tab: BrowserTab) -> Vec2 {
  box = tab.bounding_box(picture)
  vec2(F32(box.width), F32(box.height))
}

pub fn stage_of(tab: BrowserTab) -> Stage { Stage.for_window(window_of(tab)) }

pub fn pixel_of(tab: BrowserTab, share: Vec2) -> (F64, F64) {
  window = window_of(tab)
  laid_out = Stage.for_window(window)
  camera = laid_out.camera(window)
  pixel = (share * laid_out.size() - camera.top_left) / camera.size * window
  (F64(pixel.x), F64(pixel.y))
}

pub fn point_at(tab: BrowserTab, share: Vec2) {
  (x, y) = pixel_of(tab, share)
  tab.point_at(picture, x, y)
}

// The arrows' steps from the middle of the canvas to a place. Each is a fiftieth of the canvas.
pub fn steps_to(tab: BrowserTab, share: Vec2) -> (Int, Int) {
  (x, y) = pixel_of(tab, share)
  steps = vec2(F32(x), F32(y)) / window_of(tab) * 50 - 25
  (steps.x.round().to_int_clamped(), steps.y.round().to_int_clamped())
}

pub fn press_arrows(tab: BrowserTab, from: (Int, Int), to: (Int, Int)) {
  for _ in 0..(to.0 - from.0).abs() {
    tab.press(if to.0 < from.0 { "left" } else { "right" })
  }

  for _ in 0..(to.1 - from.1).abs() {
    tab.press(if to.1 < from.1 { "up" } else { "down" })
  }
}

pub fn point_at_steps(tab: BrowserTab, steps: (Int, Int)) {
  box = tab.bounding_box(picture)
  tab.point_at(picture, box.width * F64(25 + steps.0) / 50.0, box.height * F64(25 + steps.1) / 50.0)
}

// Drags to and fro across a place.
pub fn rub(tab: BrowserTab, share: Vec2, strokes: Int) {
  point_at(tab, share - vec2(0.07, 0))
  tab.pointer_down()
  for k in 0..strokes {
    point_at(tab, share + vec2(if k % 2 == 0 { 0.07 } else { -0.07 }, 0))
  }

  tab.pointer_up()
}

// Presses at the first of these places, which are measured in cells, and drags through the rest.
pub fn drag_through(tab: BrowserTab, places: [Vec2]) {
  for k, place in places {
    point_at(tab, place / stage_of(tab).size())
    if k == 0 { tab.pointer_down() }
  }
}

pub fn draw_line(tab: BrowserTab, places: [Vec2]) {
  drag_through(tab, places)
  tab.pointer_up()
}

// The color at a place that's measured in cells.
pub fn color_of(tab: BrowserTab, place: Vec2) -> TestColor {
  (x, y) = pixel_of(tab, place / stage_of(tab).size())
  tab.color_at(picture, x, y)
}

// The colors of a few pixels round a place, since one might fall between two threads.
fn colors_near(tab: BrowserTab, share: Vec2) -> List<TestColor> {
  (x, y) = pixel_of(tab, share)
  List.filled_by(9, k => tab.color_at(picture, x + F64(k % 3 - 1) * 4.0, y + F64(k / 3 - 1) * 4.0))
}

// Whether a line of chalk passes within a cell of a place, to its left or its right.
pub fn shows_chalk(tab: BrowserTab, place: Vec2) -> Bool {
  List.filled_by(13, k => color_of(tab, place + vec2(F32(k - 6) / 6, 0))).any(is_chalk)
}

pub fn shows(tab: BrowserTab, share: Vec2, is_it: fn(TestColor) -> Bool) -> Bool {
  colors_near(tab, share).count(is_it) >= 5
}

fn brightest(color: TestColor) -> Int { max(color.r, max(color.g, color.b)) }

pub fn chroma(color: TestColor) -> Int { brightest(color) - min(color.r, min(color.g, color.b)) }

pub fn is_wood(color: TestColor) -> Bool { 90 > color.r > color.g > color.b }

pub fn is_linen(color: TestColor) -> Bool {
  color.r >= color.g > color.b > 120 and chroma(color) < 50
}

pub fn is_lint(color: TestColor) -> Bool { color.b > 90 and chroma(color) < 40 }

pub fn is_chalk(color: TestColor) -> Bool { color.b > color.r + 60 and color.b > 180 }

pub fn is_wool(color: TestColor) -> Bool { chroma(color) >= 55 }

// How unlike a dye a pixel is, whatever the light on it.
pub fn difference(color: TestColor, dye: u32) -> F32 {
  seen = shading.vec3(F32(color.r), F32(color.g), F32(color.b))
  wanted = shading.vec3(F32(dye >> 16), F32((dye >> 8) & 255), F32(dye & 255))
  (seen.normalize_or_zero() - wanted.normalize_or_zero()).length()
}
