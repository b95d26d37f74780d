import test_tabs { BrowserTab, TestColor, css, open_blank_tab, open_tab, wait }

with test_tabs

const picture = css("canvas")

// Places on the cloth, as shares of its size.
const old_hole = vec2(0.2, 0.76)
const plain_linen = vec2(0.5, 0.15)

// The software GPU is slow, so the page draws only when a test looks.
fn open_world() -> BrowserTab {
  tab = open_blank_tab()
  tab.add_gpu()
  tab.resize(720, 480)
  tab.set_frame_rate(10)
  tab.visit("/")
  look(tab)
  tab
}

fn look(tab: BrowserTab) {
  tab.set_gpu_drawing(true)
  wait(200ms)
  tab.set_gpu_drawing(false)
}

fn window_of(tab: BrowserTab) -> Vec2 {
  box = tab.bounding_box(picture)
  vec2(F32(box.width), F32(box.height))
}

fn stage_of(tab: BrowserTab) -> Stage { Stage.for_window(window_of(tab)) }

fn pixel_of(tab: BrowserTab, share: Vec2) -> (F64, F64) {
  window = window_of(tab)
  laid_out = Stage.for_window(window)
  camera = laid_out.camera(window)
  pixel = (share * laid_out.size() - camera.top_left) / camera.size * window
  (F64(pixel.x), F64(pixel.y))
}

// The colors of a few pixels round a place, since one might fall between two threads.
fn colors_near(tab: BrowserTab, share: Vec2) -> List<TestColor> {
  (x, y) = pixel_of(tab, share)
  List.filled_by(9, k => tab.color_at(picture, x + F64(k % 3 - 1) * 4.0, y + F64(k / 3 - 1) * 4.0))
}

fn shows(tab: BrowserTab, share: Vec2, is_it: fn(TestColor) -> Bool) -> Bool {
  colors_near(tab, share).count(is_it) >= 5
}

fn brightest(color: TestColor) -> Int { max(color.r, max(color.g, color.b)) }
fn chroma(color: TestColor) -> Int { brightest(color) - min(color.r, min(color.g, color.b)) }

fn is_wood(color: TestColor) -> Bool { 90 > color.r > color.g > color.b }
fn is_linen(color: TestColor) -> Bool { color.r >= color.g > color.b > 120 and chroma(color) < 60 }

test "a cloth lies on the table, which shows through its holes" {
  set_time_limit(120s)
  tab = open_world()
  expect shows(tab, plain_linen, is_linen)
  expect shows(tab, old_hole, is_wood)
  expect shows(tab, vec2(-0.04, 0.5), is_wood)
}

test "a browser without WebGPU is told so" {
  tab = open_tab("/")
  expect tab.is_visible("This page needs WebGPU.")
}
