import test_tabs { BrowserTab, becomes_true, css, open_blank_tab, open_tab, role, wait }
import ./helpers { loop_round }
import ./rules/basket { Dye }
import ./rules/darn { Darn }
import ./rules/grain { Pass }
import ./rules/weave { Weave }
import ./scene/chalk
import ./scene/stitches
import ./viewer {
  Pixel, Pointer, Way, activity_of, asks_to_reload, choose, chroma, color_of, difference,
  draw_frame, expect_no_mark, gpu_notice, hold_cells, hold_pixels, is_idle, is_linen, is_lint,
  is_wood, is_wool, let_go, lists, lists_of, look, move_through_pixels, old_hole, open_darned,
  open_page, open_with_chalk, past_stray, picture, pixel_of_share, plain_linen, point_at_share,
  point_at_steps, press_arrows, ring_round, rub, share_of_ball, shows, shows_chalk, square_cells,
  square_pixels, stage_of, start_again, steps_to, stroke_cells, stroke_pixels, tally_of, tool_of,
  twin_of,
}

with test_tabs

// How many steps the world takes while the page is opened and looked at.
const frames_to_look = 2

// Runs the page and a world just like it until that one is as it's wanted, and looks at the page.
fn look_when(tab: BrowserTab, is_wanted: fn(World) -> Bool) -> World {
  var twin = twin_of(tab), frames = 0

  // A test's tab runs its first frames before any time has passed.
  twin.step(0)
  while frames < frames_to_look or not is_wanted(twin) {
    twin.step(0.1)
    frames += 1
  }

  wait(100ms * (frames - frames_to_look))
  look(tab)
  twin
}

test "a cloth lies on the table, which shows through its holes" {
  set_time_limit(480s)
  tab = open_page()
  look(tab)
  expect shows(tab, plain_linen, is_linen)
  expect shows(tab, old_hole, is_wood)
  expect shows(tab, vec2(-0.04, 0.5), is_wood)
}

// The first darn that the page will finish, from a world that's just like the page's.
fn next_darn(tab: BrowserTab) -> Darn {
  var twin = twin_of(tab), last = twin.bench.darn
  while twin.bench.darn.threads.size >= last.threads.size {
    last = twin.bench.darn
    twin.step(0.1)
  }

  last
}

test "each crossing of a finished darn has the color of the thread that its weave puts on top" {
  set_time_limit(480s)
  tab = open_page()
  woven = next_darn(tab)
  _ = look_when(tab, world => world.mender.job is none)
  var checked = 0
  for warp in woven.threads.filter(thread => thread.pass.role == :warp)[4..12] {
    for weft in woven.threads.filter(thread => thread.pass.role == :weft)[4..12] {
      place = stitches.place_along(woven.grain, warp.pass, F32(weft.pass.line))
      seen = color_of(tab, place)
      is_warp_on_top = woven.weave.top(warp.pass.crossing(weft.pass.line)) == :warp
      (top, bottom) = if is_warp_on_top { (warp.dye, weft.dye) } else { (weft.dye, warp.dye) }
      if top != bottom {
        expect difference(seen, top.color) < difference(seen, bottom.color)
        checked += 1
      }
    }
  }

  expect checked >= 32
}

test "the warps of the darn in hand show in their colors before they're woven" {
  set_time_limit(480s)
  tab = open_page()
  in_hand = look_when(tab, _ => true).bench.darn
  warps = in_hand.threads.filter(thread => thread.pass.role == :warp)
  shown = warps.count(warp => {
    place = stitches.place_along(in_hand.grain, warp.pass, F32(warp.pass.high() - 5))
    difference(color_of(tab, place), warp.dye.color) < 0.1
  })

  // The needle and its wool may lie over a few.
  expect shown > warps.size - 4 > 8
}

test "the needle is put down when there's nothing left to mend" {
  set_time_limit(480s)
  tab = open_page()
  tab.click("Moths")
  tab.click("10×")
  wait(6s)
  look(tab)
  expect tally_of(tab).starts_with("4 darns")
  eye = stage_of(tab).size() - vec2(5, 12)
  shaft = List.filled_by(6, k => color_of(tab, eye + vec2(-0.8, 0.6) * F32(k + 3)))
  expect shaft.all(seen => seen.b > seen.r and chroma(seen) < 30)
}

test "in time, wool covers the hole" {
  set_time_limit(480s)
  tab = open_page()
  tab.click("Moths")
  tab.click("10×")
  wait(7s)
  look(tab)
  expect shows(tab, old_hole, is_wool)
}

test "rubbing wears a hole under the pointer, which is then darned" {
  set_time_limit(480s)
  tab = open_page()
  rub(tab, plain_linen, 5)
  wait(2500ms)  // The lint has to clear.
  look(tab)
  expect shows(tab, plain_linen, is_wood)
  tab.press("m")
  tab.click("10×")
  wait(5s)
  look(tab)
  expect shows(tab, plain_linen, is_wool)
}

test "each scrap lies beside the cloth as a ball of its color" {
  set_time_limit(480s)
  tab = open_page()
  twin = twin_of(tab)
  look(tab)
  for slot, scrap in twin.bench.basket.scraps {
    home = share_of_ball(tab, slot)
    expect shows(tab, home, color => is_wool(color) and difference(color, scrap.dye.color) < 0.1)
  }
}

test "a repair is marked out in blue chalk, with the steel needle poised over it" {
  set_time_limit(480s)
  tab = open_page()
  twin = look_when(tab, world => world.mender.job is some(job) and 0.75 < job.age < 0.85)
  dashes = chalk.dashes(twin.mender.job else panic("it was waited for"))
  expect dashes.size > 20
  expect dashes.map(dash => color_of(tab, dash.at)).count(seen => seen.b > seen.r + 40)
    > dashes.size - 8

  pose = twin.needle.pose
  shaft =
    List.filled_by(6, k => color_of(tab, pose.eye + shading.direction(pose.angle) * F32(k + 3)))
  expect shaft.all(seen => seen.b > seen.r and chroma(seen) < 30)
}

test "wool runs from the ball that's in use to the needle" {
  set_time_limit(480s)
  tab = open_page()
  twin = look_when(tab, world => world.mender.job?.stitching is not none)
  slot = twin.mender.job?.stitching?.slot else panic("it was waited for")
  wool = twin.needle.trailing_wool(twin.balls[slot])
  expect (wool[0].from - twin.balls[slot].at).length() < 0.1
  expect (wool[wool.size - 1].to - twin.needle.pose.eye).length() < 0.1
  for k in [20, 40, 60] {
    expect difference(color_of(tab, wool[k].from), twin.bench.basket.scraps[slot].dye.color) < 0.06
  }
}

test "the bar says what the mender is doing" {
  set_time_limit(480s)
  tab = open_page()
  expect tally_of(tab) == report.tally(twin_of(tab))
  tab.type("Weave", "goose eye")
  tab.click("10×")
  for words in ["Laying", "across 2 holes", "in goose eye", "Looking for holes"] {
    expect becomes_true(20s, () => activity_of(tab).contains(words))
  }
}

test "a tear goes through in one stroke, and outlasts the loss of the GPU" {
  set_time_limit(480s)
  tab = open_page()
  expect tab.has_text(css(".notice"), "Rub the cloth")
  tab.press("t")
  expect tab.attribute("Tear", "aria-pressed") == "true"
  rub(tab, plain_linen, 1)
  expect tab.count(css(".notice")) == 0
  wait(100ms)
  tab.lose_gpu(1s)
  wait(3s)
  look(tab)
  expect shows(tab, plain_linen, is_wood)
}

test "a tear through the darn in hand takes its wool off the cloth, and the bar says so" {
  set_time_limit(480s)
  tab = open_page()
  before = tally_of(tab)
  in_hand = twin_of(tab).bench.darn
  warps = in_hand.threads.filter(thread => thread.pass.role == :warp).map(thread => thread.pass)
  middles = warps.map(warp => {
    stitches.place_along(in_hand.grain, warp, F32(warp.from + warp.to) / 2)
  })

  // The hand stays down, so that the mender keeps away.
  tab.press("t")
  point_at_share(tab, middles[middles.size / 2] / stage_of(tab).size())
  tab.pointer_down()
  wait(900ms)
  expect activity_of(tab) == "Unpicking a spoiled darn"
  wait(400ms)
  expect activity_of(tab) == "Waiting for your hand"
  wait(1500ms)
  look(tab)
  expect not middles.any(place => shows(tab, place / stage_of(tab).size(), is_wool))
  expect tally_of(tab).cut_text("of wool").0 == before.cut_text("of wool").0
}

test "a new cloth is of another fabric" {
  set_time_limit(480s)
  tab = open_page()
  tab.click("New cloth")
  tab.click("Start again")
  look(tab)
  expect shows(tab, plain_linen, color => color.b > color.g > color.r)
}

test "a new cloth is darned in the weave that's been chosen" {
  set_time_limit(480s)
  tab = open_page()
  tab.type("Weave", "goose eye")
  start_again(tab)
  expect activity_of(tab).ends_with("in goose eye")
}

test "a moth is drawn where it lands" {
  set_time_limit(480s)
  tab = open_page()
  twin = look_when(tab, world => world.moths.all.any(moth => moth.errand == :feeding))
  moth = twin.moths.all[0]
  expect twin.bench.cloth.at(stage.spot_at(moth.at)).original == 1000
  expect shows(tab, moth.at / twin.stage.size(), color => 200 > color.r > color.g > color.b + 10)
}

test "a piece that's torn out dissolves into lint, which blows away" {
  set_time_limit(480s)
  tab = open_page()
  tab.press("t")
  point_at_share(tab, vec2(0.7, 0.5))
  tab.pointer_down()
  for corner in [vec2(0.92, 0.5), vec2(0.92, 0.9), vec2(0.7, 0.9), vec2(0.7, 0.5)] {
    point_at_share(tab, corner)
  }

  // The hand stays down, so that the mender keeps away.
  inside = List.filled_by(30, k => vec2(0.75 + F32(k) * 0.004, 0.7) * stage_of(tab).size())
  look(tab)
  expect inside.any(place => is_lint(color_of(tab, place)))
  wait(3s)
  look(tab)
  expect not inside.any(place => is_lint(color_of(tab, place)))
  expect shows(tab, vec2(0.8, 0.6), is_wood)
}

test "zooming in enlarges the cloth, and a tear still lands under the pointer" {
  set_time_limit(480s)
  tab = open_page()
  tab.click("Zoom in")
  tab.click("Tear")
  rub(tab, plain_linen, 1)
  wait(2500ms)
  look(tab)
  expect not shows(tab, vec2(-0.04, 0.5), is_wood)
  expect shows(tab, plain_linen, is_wood)
}

test "the wheel and a pinch both zoom, and a pinch makes no hole" {
  set_time_limit(480s)
  tab = open_page()
  before = tally_of(tab)
  tab.scroll_by(picture, 0.0, -200.0)
  expect not tab.is_disabled("Zoom out")
  tab.press_in(picture, "0")
  expect tab.is_disabled("Zoom out")
  tab.finger_down(picture, 300.0, 100.0)
  tab.finger_down(picture, 340.0, 100.0, finger: 2)
  for x in [600.0, 340.0, 600.0, 340.0, 600.0] { tab.finger_move(picture, x, 100.0, finger: 2) }
  wait(2s)
  expect not tab.is_disabled("Zoom out") and tally_of(tab) == before
}

test "a pinch makes no hole when the tool is Tear" {
  set_time_limit(480s)
  tab = open_page()
  before = tally_of(tab)
  tab.click("Tear")
  for x in [280.0, 320.0, 360.0, 400.0, 440.0, 480.0] {
    tab.finger_down(picture, x, 70.0)
    wait(100ms)
    tab.finger_down(picture, x, 200.0, finger: 2)
    tab.finger_up()
    tab.finger_up(finger: 2)
  }

  wait(500ms)
  expect tally_of(tab) == before
}

test "a mouse that hovers doesn't drag a finger's tool across the cloth" {
  set_time_limit(480s)
  tab = open_page()
  before = tally_of(tab)
  tab.click("Tear")
  tab.finger_down(picture, 5.0, 60.0)  // It's on the table.
  tab.finger_move(picture, 5.0, 120.0)
  tab.point_at(picture, 600.0, 350.0)
  wait(1s)
  expect tally_of(tab) == before
}

test "a picture that's drawn again in part is the same as one that's drawn afresh" {
  set_time_limit(480s)
  tab = open_page()
  tab.click("Moths")
  tab.click("10×")
  wait(6s)
  look(tab)

  // Only the frame in which the tear is made gets drawn. The hand stays down, to keep the mender
  // off.
  tab.click("Tear")
  point_at_share(tab, vec2(0.2, 0.3))
  tab.set_gpu_drawing(true)
  tab.pointer_down()
  point_at_share(tab, vec2(0.38, 0.3))
  wait(100ms)
  tab.set_gpu_drawing(false)
  wait(3s)
  draw_frame(tab)

  line = List.filled_by(
    60,
    k => vec2(0.1 + F32(k) * 0.007, 0.2 + F32(k) * 0.0035) * stage_of(tab).size(),
  )
  in_part = line.map(place => color_of(tab, place))
  expect shows(tab, vec2(0.3, 0.3), is_wood)
  look(tab)
  expect line.map(place => color_of(tab, place)) == in_part
}

test "the arrows and Space tear the cloth" {
  set_time_limit(480s)
  tab = open_page()
  before = tally_of(tab)
  tab.press("t")
  tab.press("tab")
  tab.key_down("space")
  for _ in 0..20 { tab.press("right") }
  tab.key_up("space")
  wait(200ms)
  expect tally_of(tab) != before
}

test "the keys do what a mouse does, with each ball and each tool" {
  set_time_limit(480s)
  (mouse, keys) = (open_page(), open_page())
  var strokes = List<(Text, Vec2, Vec2)>(), last = (0, 0)
  for slot in 0..basket.slot_count {
    home = share_of_ball(mouse, slot)
    strokes.push(("r", home, home))
  }

  strokes.push(("t", vec2(0.9, 0.88), vec2(0.7, 0.88)))
  (left, right) = (vec2(0.4, 0.88), vec2(0.55, 0.88))
  for _ in 0..2 { strokes += [("r", right, left), ("r", left, right)] }
  for (tool, start, end) in strokes {
    (from, to) = (steps_to(mouse, start), steps_to(mouse, end))
    mouse.press(tool)
    point_at_steps(mouse, from)
    mouse.pointer_down()
    for k in 1..=(to.0 - from.0).abs() {
      point_at_steps(mouse, (if to.0 < from.0 { from.0 - k } else { from.0 + k }, to.1))
    }

    mouse.pointer_up()

    keys.press_in(picture, tool)
    press_arrows(keys, replace(edit last, to), from)
    keys.key_down("space")
    press_arrows(keys, from, to)
    keys.key_up("space")

    wait(600ms)
    expect keys.texts(css(".report p")) == mouse.texts(css(".report p"))
  }
}

test "the ring shows where Space will press, and lets go when the focus leaves" {
  set_time_limit(480s)
  tab = open_page()
  before = tally_of(tab)
  tab.press("tab")
  expect tab.has_text(css(".notice"), "The arrows move the ring")
  press_arrows(tab, (0, 0), (5, -15))
  (drawn, canvas) = (tab.bounding_box(css(".ring")), tab.bounding_box(picture))
  expect (drawn.x + drawn.width / 2.0 - 0.6 * canvas.width).abs() < 1.0
  expect (drawn.y + drawn.height / 2.0 - 0.2 * canvas.height).abs() < 1.0

  tab.key_down("space")
  tab.press("tab")
  tab.key_up("space")
  wait(3s)
  expect tab.count(css(".ring")) == 0 and tally_of(tab) == before
}

test "with Shift, the arrows move the view" {
  set_time_limit(480s)
  tab = open_page()
  tab.press_in(picture, "+")
  look(tab)
  expect not shows(tab, vec2(-0.04, 0.5), is_wood)
  for _ in 0..10 { tab.press("shift+left") }
  look(tab)
  expect shows(tab, vec2(-0.04, 0.5), is_wood) and tab.count(css(".ring")) == 0
}

test "holding M down sends the moths away, and doesn't call them back" {
  tab = open_tab("/")
  tab.key_down("m")
  for _ in 0..3 {
    tab.key_repeat("m")
    expect tab.attribute("Moths", "aria-pressed") == "false"
  }
}

test "the hint goes away by itself" {
  set_time_limit(480s)
  tab = open_page()
  tab.set_frame_rate(1)
  wait(20s)
  expect tab.count(css(".notice")) == 1
  wait(10s)
  expect tab.count(css(".notice")) == 0
}

test "a browser without WebGPU is told so" {
  tab = open_tab("/")
  expect tab.is_visible("This page needs WebGPU.")
}

test "while the GPU is away the page says that the cloth is safe, and the same darn then goes on" {
  set_time_limit(480s)
  tab = open_page()
  tab.click("Moths")
  wait(200ms)
  before = tab.texts(css(".report p"))
  expect before[0].starts_with("Weaving")
  tab.lose_gpu(10s)
  wait(5s)
  expect tab.is_visible(gpu_notice) and not tab.is_visible("This page needs WebGPU.")
  expect becomes_true(8s, () => not tab.is_visible(gpu_notice))
  expect tab.texts(css(".report p")) == before
  expect becomes_true(10s, () => tally_of(tab).starts_with("2 darns"))
}

test "all through each loss of the GPU the page is waiting, and strokes made blind do nothing" {
  set_time_limit(480s)
  tab = open_page()
  tab.click("Moths")
  tab.click("Tear")
  wait(200ms)
  for away in [1s, 7s, 3s] {
    before = tally_of(tab)
    tab.lose_gpu(away)
    for _ in 0..away.ms() / 500 {
      wait(500ms)
      expect tab.texts(css(".notice")) == [gpu_notice]
    }

    tab.press_in(picture, "up")
    tab.key_down("space")
    press_arrows(tab, (0, 0), (10, 0))
    tab.key_up("space")
    expect tab.texts(css(".notice")) == [gpu_notice]
    expect becomes_true(3s, () => not tab.is_visible(gpu_notice))
    wait(200ms)
    expect tally_of(tab) == before and activity_of(tab).contains("Weaving")
  }
}

test "leaving asks only once this cloth has been touched" {
  set_time_limit(480s)
  tab = open_page()
  tab.click("Zoom in")
  tab.click("3×")
  wait(3s)
  expect not asks_to_reload(tab)

  rub(tab, plain_linen, 1)
  expect asks_to_reload(tab)

  tab.press("tab")
  press_arrows(tab, (0, 0), steps_to(tab, share_of_ball(tab, 3)))
  tab.press("space")
  expect asks_to_reload(tab)

  rub(tab, plain_linen, 1)
  start_again(tab)
  expect not asks_to_reload(tab)

  start_again(tab)
  rub(tab, plain_linen, 1)
  expect asks_to_reload(tab)
}

type Target = cloth | ball | table

test "a press on the cloth or a ball makes leaving ask, by any means and with either tool" {
  set_time_limit(480s)
  way = each(Way.all)
  tab = open_page()
  for target in Target.all {
    share = match target {
      :cloth => plain_linen
      :ball => share_of_ball(tab, 3)
      :table => vec2(-0.04, 0.5)
    }

    for tool in ["Rub", "Tear"] {
      tab.click(tool)
      match way {
        :mouse => stroke_pixels(tab, [pixel_of_share(tab, share)])
        :finger => stroke_pixels(tab, [pixel_of_share(tab, share)], :finger)
        :keys => {
          tab.focus(picture)
          press_arrows(tab, (0, 0), steps_to(tab, share))
          tab.press("space")
        }
      }

      expect asks_to_reload(tab) == (target != :table)
    }
  }
}

test "hovering, zooming, the bar and the moths don't make leaving ask" {
  set_time_limit(480s)
  tab = open_page()
  point_at_share(tab, plain_linen)
  point_at_share(tab, old_hole)
  tab.scroll_by(picture, 0.0, -200.0)
  tab.finger_down(picture, 300.0, 100.0)
  tab.finger_down(picture, 340.0, 100.0, finger: 2)
  tab.finger_move(picture, 400.0, 100.0, finger: 2)
  tab.finger_up()
  tab.finger_up(finger: 2)
  for key in ["+", "shift+left", "left", "t"] { tab.press_in(picture, key) }
  tab.type("Weave", "twill")
  tab.click("10×")
  wait(3s)
  tab.click("Moths")
  expect not asks_to_reload(tab)
}

test "closing a touched cloth asks, even after New cloth is called off and the GPU is lost" {
  set_time_limit(480s)
  tab = open_page()
  rub(tab, plain_linen, 1)
  tab.click("New cloth")
  tab.press("escape")
  wait(200ms)
  tab.lose_gpu(10s)
  wait(3s)
  tab.close()
  expect open_blank_tab().browser_messages() == ["Leave site?"]
}

// The controls, the chosen slant and wools, the hint and the report are all on the screen, and no
// button's words overflow it.
fn expect_on_screen(tab: BrowserTab, width: Int, height: Int) {
  for box in tab.bounding_boxes(css("button, select, .slant, .swatch, .notice, .report p")) {
    expect 0.0 <= box.x and box.x + box.width <= F64(width) and box.y + box.height <= F64(height)
  }

  expect not tab.overflows_horizontally(css("button"))
}

// Besides that, each is clear of the canvas and of the others, and no words are cut off.
fn expect_laid_out(tab: BrowserTab, width: Int, height: Int) {
  expect_on_screen(tab, width, height)
  boxes = tab.bounding_boxes(css("button, select, .notice, .report p"))
  expect boxes.size == tab.count(css("button, select, .notice, .report p"))
  for k, box in boxes {
    expect not box.overlaps(tab.bounding_box(picture))
    expect not boxes[..k].any(other => other.overlaps(box))
  }

  expect not tab.overflows_horizontally(css(".notice, .report p"))
}

test "every control fits, nothing lies on the cloth, and it stays put as the tool or the hint changes" {
  set_time_limit(480s)
  (width, height, has_touch_screen) =
    each((390, 780, true), (390, 780, false), (1100, 700, false), (780, 390, true))
  tab = open_page(width, height, has_touch_screen)
  canvas = tab.bounding_box(picture)
  expect tab.is_visible("Zoom in") and tab.count(css(".notice")) == 1
  for key in ["t", "c", "r", "u", "up", "space"] {
    tab.press_in(picture, key)
    wait(100ms)
    expect tab.bounding_box(picture) == canvas
    expect_laid_out(tab, width, height)
  }

  expect tab.count(css(".notice")) == 0 and tab.is_disabled("Take out")

  tab.click("Chalk")
  choose(tab, "falling 74°", "tangerine", "raspberry")
  expect tab.bounding_box(picture) == canvas
  expect_laid_out(tab, width, height)
}

test "a mouse, a finger and the ring each make a mark, which is darned, and then leaving asks" {
  set_time_limit(480s)
  tab = open_with_chalk()
  for k, way in Way.all {
    match way {
      :mouse => stroke_cells(tab, square_cells)
      :finger => stroke_cells(tab, square_cells, :finger)
      :keys => {
        ring_round(tab)
        tab.key_up("space")
      }
    }

    expect becomes_true(1s, () => activity_of(tab).contains("across your mark"))
    expect becomes_true(5s, () => is_idle(tab))
    expect tally_of(tab).starts_with("{3 + k} darns")
  }

  expect asks_to_reload(tab)
}

test "a line that's cut short by a pinch, a call, the focus or the GPU makes no mark" {
  set_time_limit(480s)
  tab = open_with_chalk()
  choose(tab, "upright", "poppy", "primrose")
  wait(past_stray)
  hold_cells(tab, square_cells, :finger)
  wait(500ms)
  tab.finger_down(picture, 100.0, 100.0, finger: 2)
  tab.finger_up()
  tab.finger_up(finger: 2)
  expect_no_mark(tab)

  hold_cells(tab, square_cells, :finger)
  tab.cancel_touch()
  expect_no_mark(tab)

  ring_round(tab)
  tab.press("tab")
  tab.key_up("space")
  expect_no_mark(tab)

  hold_cells(tab, square_cells)
  wait(200ms)
  tab.lose_gpu(1s)
  wait(3s)
  point_at_share(tab, vec2(0.2, 0.1))
  tab.pointer_up()
  expect_no_mark(tab)
  expect not tab.is_visible(gpu_notice) and not asks_to_reload(tab)
}

test "the page says why a loop was dropped, and a new cloth has no marks" {
  set_time_limit(480s)
  tab = open_with_chalk()
  tab.click("1×")
  stroke_cells(tab, loop_round(45, 5, 3, 5))
  wait(3s)
  expect tab.texts(css(".notice")) == ["Too small to darn"]
  wait(2s)
  expect_no_mark(tab)

  for k in 0..6 {
    expect tab.count(css(".refusal")) == 0
    stroke_cells(tab, loop_round(5 + 15 * k, 5, 10, 10))
    wait(100ms)
  }

  expect tab.texts(css(".notice")) == ["Five marks are waiting"]
  stroke_cells(tab, [vec2(70, 10)])
  stroke_cells(tab, square_cells)
  wait(100ms)
  expect tab.count(css(".refusal")) == 0

  start_again(tab)
  tab.click("10×")
  expect becomes_true(5s, () => is_idle(tab))
  expect tally_of(tab).starts_with("2 darns") and not asks_to_reload(tab)
}

test "chalk shows as it's drawn, while its mark waits and while it's in hand, and then is gone" {
  set_time_limit(480s)
  tab = open_page()
  (left, right, inside) = (vec2(44.5, 10), vec2(56.5, 10), vec2(50, 10))
  tab.click("Chalk")
  hold_cells(tab, square_cells)
  look(tab)
  expect shows_chalk(tab, right) and not shows_chalk(tab, left)

  tab.pointer_up()
  look(tab)
  expect activity_of(tab).contains("Weaving")
  expect shows_chalk(tab, right) and shows_chalk(tab, left) and not shows_chalk(tab, inside)

  expect becomes_true(20s, () => activity_of(tab).contains("Chalking round your mark"))
  look(tab)
  expect shows_chalk(tab, right) and shows_chalk(tab, left)

  stroke_cells(tab, [inside])
  look(tab)
  expect not shows_chalk(tab, right) and not shows_chalk(tab, left)
}

test "a mark's chalk goes round the hole that its darn has grown over" {
  set_time_limit(480s)
  tab = open_with_chalk()
  tab.click("1×")
  hole = old_hole * stage_of(tab).size()
  middle = stage.spot_at(hole)
  beyond = List.filled_by(20, k => hole + vec2(F32(-3 - k % 4), F32(k / 4 - 2)))
  stroke_cells(tab, loop_round(middle.x, middle.y - 9, 20, 18))
  look(tab)
  expect not beyond.any(place => shows_chalk(tab, place))
  expect becomes_true(2s, () => activity_of(tab).contains("across your mark"))
  look(tab)
  expect beyond.any(place => shows_chalk(tab, place))
}

test "Chalk offers ten directions and fifteen colors, each of which starts at any" {
  tab = open_tab("/")
  buttons = css(".choices > button")
  expect tab.is_disabled("Warp wool")
  tab.press("c")
  expect tab.texts(buttons) == ["any direction", "Warp any", "Weft any"]

  tab.click("Warp direction")
  expect tab.texts(css("[role=option]")).join(", ")
    == "any direction, across, falling 16°, falling 37°, falling 53°, falling 74°, upright, "
      + "rising 74°, rising 53°, rising 37°, rising 16°"
  tab.press("escape")

  // Typing in a list finds a color, and isn't taken for Rub.
  tab.click("Weft wool")
  expect tab.count(css("[role=option] .swatch")) == 15
  for key in ["r", "o", "enter"] { tab.press(key) }
  expect tab.attribute("Chalk", "aria-pressed") == "true"
  expect tab.texts(buttons) == ["any direction", "Warp any", "Weft rose"]
  expect tab.attribute(css(".wool .swatch"), "style") == "background-color: rgb(255, 155, 176);"

  choose(tab, "across", "mint", "any")
  expect tab.texts(buttons) == ["across", "Warp mint", "Weft any"]
}

test "a mark is darned as the bar stood when it was closed, though that's changed at once" {
  set_time_limit(480s)
  tab = open_with_chalk()
  tab.type("Weave", "twill")
  choose(tab, "upright", "poppy", "primrose")
  wait(past_stray)
  stroke_cells(tab, square_cells)
  tab.type("Weave", "basket weave")
  choose(tab, "across", "cobalt", "mint")
  for words in ["Laying poppy across your mark", "Weaving primrose in twill"] {
    expect becomes_true(2s, () => activity_of(tab) == words)
  }

  expect becomes_true(2s, () => is_idle(tab))
  look(tab)
  for line in 45..57 {
    warp = Pass { role: :warp, line, from: 4, to: 17 }
    for step in 5..17 {
      seen = color_of(tab, stitches.place_along(:upright, warp, F32(step)))
      is_poppy = difference(seen, Dye.poppy.color) < difference(seen, Dye.primrose.color)
      expect is_wool(seen) and is_poppy == (Weave.twill.top(warp.crossing(step)) == :warp)
    }
  }

  expect not shows_chalk(tab, vec2(44.5, 10))
}

fn darn_square(tab: BrowserTab) {
  stroke_cells(tab, square_cells)
  expect becomes_true(1s, () => not is_idle(tab))
  expect becomes_true(5s, () => is_idle(tab))
}

test "Take out brings back the old cloth or an earlier darn, pixel for pixel, and the tally too" {
  set_time_limit(480s)
  tab = open_with_chalk()
  across = List.filled_by(40, k => vec2(42 + F32(k) * 0.45, 2 + F32(k) * 0.45))
  for _ in 0..each(0, 2) { darn_square(tab) }
  wait(3s)  // The needle has to be put down.
  look(tab)
  (seen, before) = (across.map(place => color_of(tab, place)), tally_of(tab))
  darn_square(tab)
  tab.click("1×")
  look(tab)
  expect tally_of(tab) != before and across.map(place => color_of(tab, place)) != seen

  // A click runs a frame too, and that's the one in which the darn goes.
  tab.set_gpu_drawing(true)
  tab.click("Take out")
  draw_frame(tab)
  expect tally_of(tab) == before and tab.is_disabled("Take out")
  expect shows(tab, vec2(50, 10) / stage_of(tab).size(), is_wool)
  wait(800ms)
  expect activity_of(tab) == "Taking out the last darn"
  wait(400ms)
  expect is_idle(tab)
  wait(3s)
  draw_frame(tab)
  expect across.map(place => color_of(tab, place)) == seen
}

test "U takes out one darn with any tool, and a press that's too soon isn't kept for the next" {
  set_time_limit(480s)
  tab = open_page()
  tab.click("Moths")
  tab.click("10×")
  for tool in ["r", "t", "c"] {
    expect tally_of(tab).starts_with("1 darn") and tab.is_enabled("Take out")
    tab.press(tool)
    for _ in 0..2 {
      tab.press("u")
      wait(100ms)
      expect tally_of(tab).starts_with("0 darns · 0.0 m") and tab.is_disabled("Take out")
    }

    if tool == "c" { stroke_cells(tab, square_cells) }
    expect becomes_true(5s, () => tab.is_enabled("Take out"))
    wait(100ms)
  }
}

test "while the GPU is away U does nothing, then or later, and once it's back U makes leaving ask" {
  set_time_limit(480s)
  tab = open_page(1100, 700)
  wait(200ms)
  tab.lose_gpu(1s)
  for _ in 0..3 {
    tab.press("u")
    wait(500ms)
    expect tab.is_visible(gpu_notice) and tab.is_disabled("Take out")
  }

  expect becomes_true(3s, () => not tab.is_visible(gpu_notice))
  wait(300ms)
  expect tally_of(tab).starts_with("1 darn ·") and tab.is_enabled("Take out")
  tab.press("u")
  wait(100ms)
  expect tally_of(tab).starts_with("0 darns · 0.0 m of wool") and asks_to_reload(tab)
}

test "a U that's typed in a list takes nothing out, and a new cloth has a darn to take again" {
  set_time_limit(480s)
  tab = open_page()
  tab.press("c")
  tab.click("Warp direction")
  for key in ["u", "enter"] { tab.press(key) }
  wait(100ms)
  expect tab.texts(css(".direction")) == ["upright"] and tally_of(tab).starts_with("1 darn ·")

  wait(past_stray)
  tab.click("Take out")
  start_again(tab)
  expect tally_of(tab).starts_with("1 darn ·") and tab.is_enabled("Take out")
  expect not asks_to_reload(tab)
}

// A test's mouse can't lose its release, but an event that's fired has no button held.
fn hover_unreleased(tab: BrowserTab) { tab.fire_event(picture, "pointermove") }

test "a mouse whose release was lost tears no further, and its next drag tears as usual" {
  set_time_limit(480s)
  tab = open_darned("Tear")
  hold_pixels(tab, [(100, 60), (130, 60)])
  wait(200ms)
  torn = tally_of(tab)
  hover_unreleased(tab)
  move_through_pixels(tab, [(400, 60), (400, 500), (100, 500), (100, 60)])
  wait(200ms)
  expect tally_of(tab) == torn and torn.ends_with("86% old cloth")
  tab.press_in("10×", "enter")
  expect becomes_true(3s, () => tally_of(tab).starts_with("5 darns"))

  tab.pointer_up()
  hold_pixels(tab, square_pixels)
  wait(200ms)
  expect tally_of(tab).ends_with("65% old cloth")
}

test "a line of chalk whose release was lost is dropped, and makes no mark" {
  set_time_limit(480s)
  tab = open_darned("Chalk")
  hold_pixels(tab, square_pixels[..4])
  hover_unreleased(tab)
  move_through_pixels(tab, [(400, 60), (400, 690)])
  tab.fire_event(picture, "pointerleave")
  expect_no_mark(tab)
}

// What the page may hear in place of a release: the mouse hovers or leaves, the window loses the
// focus, or the browser opens its menu or asks about leaving.
const signs_of_release = ["pointermove", "pointerleave", "blur", "contextmenu", "beforeunload"]

test "a stroke ends at the first sign that its release may be lost, with any tool" {
  set_time_limit(480s)
  tool = each("Rub", "Tear", "Chalk")
  tab = open_darned(tool)
  for k, sign in signs_of_release {
    x = 150.0 + 150.0 * F64(k)
    hold_pixels(tab, [(x, 60), (x + 60.0, 60), (x + 60.0, 120)])
    wait(200ms)
    before = tally_of(tab)
    if sign == "blur" {
      // That event doesn't bubble, so the window has to lose the focus itself.
      tab.hide()
      tab.show()
    } else {
      tab.fire_event(picture, sign)
    }

    wait(1s)
    expect not activity_of(tab).contains("your hand")
    move_through_pixels(tab, [(x + 60.0, 500), (50, 500), (x, 60)])
    tab.pointer_up()
    wait(200ms)
    expect tally_of(tab) == before
    if tool == "Chalk" { expect_no_mark(tab) }
  }
}

test "the ring's stroke ends when the browser opens its menu or asks about leaving" {
  set_time_limit(480s)
  tab = open_with_chalk()
  for sign in ["contextmenu", "beforeunload"] {
    ring_round(tab)
    tab.fire_event(picture, sign)
    tab.key_up("space")
    expect_no_mark(tab)
  }
}

test "after a weave is chosen, C gives the chalk, and the mark is darned in that weave" {
  set_time_limit(480s)
  tab = open_darned("Tear")
  tab.type("Weave", "twill")
  expect tab.is_focused("Weave")
  tab.press("c")
  expect tool_of(tab) == "Chalk" and tab.value("Weave") == "twill"
  wait(1s)
  stroke_pixels(tab, square_pixels)
  tab.click("10×")
  expect becomes_true(3s, () => activity_of(tab).contains("in twill"))
  expect tally_of(tab).ends_with("86% old cloth")
}

test "after a wool is chosen R gives Rub, but in the open list it finds raspberry" {
  set_time_limit(480s)
  tab = open_page(1100, 700)
  tab.click("Chalk")
  tab.click("Warp wool")
  tab.click(role(:option, "poppy"))
  tab.press("r")
  expect tool_of(tab) == "Rub" and tab.count(css("[role=listbox]")) == 0
  expect tab.texts(css(".wool"))[0] == "Warp poppy"

  tab.press("c")
  tab.click("Warp wool")
  for key in ["r", "enter"] { tab.press(key) }
  expect tool_of(tab) == "Chalk" and tab.texts(css(".wool"))[0] == "Warp raspberry"
}

const any_list = css("select, [role=combobox]")

test "each letter does its usual job in each closed list, and leaves the lists as they were" {
  set_time_limit(480s)
  list = each(lists)
  tab = open_page(1100, 700)
  expect tab.count(any_list) == lists.size
  before = lists_of(tab)
  for letter in ["r", "t", "c", "u", "m", "n"] {
    // Three of the lists can have the focus only with Chalk.
    tab.click(if list == "Weave" and letter == "c" { "Rub" } else { "Chalk" })
    tab.focus(list)
    tab.key_down(letter)
    if letter == "m" { tab.key_repeat(letter) }
    tab.key_up(letter)
    wait(100ms)
    expect lists_of(tab) == before
    expect match letter {
      "r" => tool_of(tab) == "Rub"
      "t" => tool_of(tab) == "Tear"
      "c" => tool_of(tab) == "Chalk"
      "u" => tally_of(tab).starts_with("0 darns")
      "m" => tab.attribute("Moths", "aria-pressed") == "false"
      else => tab.is_visible("Start again")
    }
  }
}

test "no letter does its usual job in an open list" {
  set_time_limit(480s)
  tab = open_page(1100, 700)
  tab.click("Chalk")
  for list in lists[1..] {
    tab.click(list)
    for letter in ["r", "t", "u", "m", "n"] { tab.press(letter) }
    wait(100ms)
    expect lists_of(tab).1 == 1 and not tab.is_visible("Start again")
    tab.press("escape")
    expect tool_of(tab) == "Chalk" and tally_of(tab).starts_with("1 darn ·")
    expect tab.attribute("Moths", "aria-pressed") == "true"
  }
}

test "the keyboard alone makes every choice in every list" {
  set_time_limit(480s)
  tab = open_tab("/")
  tab.press("c")
  tab.focus("Weave")
  for weave in Weave.all {
    tab.press("down")
    expect tab.value("Weave") == weave.name
  }

  for (list, count) in [("Warp direction", 10), ("Warp wool", 15), ("Weft wool", 15)] {
    var seen = Set.of(tab.texts(list))
    tab.press("tab")
    for _ in 0..count {
      for key in ["enter", "down", "enter"] { tab.press(key) }
      expect seen.add(tab.texts(list)[0])
    }
  }
}

fn middle_of(tab: BrowserTab, target: Str) -> Pixel {
  box = tab.bounding_box(target)
  (box.x + box.width / 2.0, box.y + box.height / 2.0)
}

test "a double click on a wool leaves the mark under it, and a tap a second later rubs it out" {
  set_time_limit(480s)
  tab = open_darned("Chalk")
  stroke_pixels(tab, square_pixels)
  expect becomes_true(3s, () => activity_of(tab).contains("across your mark"))
  tab.click("Warp wool")
  poppy = middle_of(tab, role(:option, "poppy"))
  tab.click(role(:option, "poppy"))
  wait(100ms)
  stroke_pixels(tab, [poppy])
  wait(900ms)
  expect tab.texts(css(".wool"))[0] == "Warp poppy"
  expect activity_of(tab).contains("across your mark")

  stroke_pixels(tab, [poppy])
  wait(200ms)
  expect activity_of(tab) == "Unpicking a spoiled darn"
  expect becomes_true(2s, () => is_idle(tab))
}

// Chooses a list's second option. Three of the lists work only with Chalk.
fn choose_from(tab: BrowserTab, list: Str) {
  tab.press("c")
  if list == "Weave" { return tab.type(list, "plain weave") }
  tab.click(list)
  tab.click(role(:option, if list == "Warp direction" { "across" } else { "poppy" }))
}

// A stroke that waits a second after its press, by when the half second is over.
fn stroke_pixels_slowly(tab: BrowserTab, pixels: [Pixel], pointer: Pointer) {
  hold_pixels(tab, pixels[..1], pointer)
  wait(1s)
  move_through_pixels(tab, pixels[1..], pointer)
  let_go(tab, pointer)
}

test "no press within half a second of a choice touches the cloth or a ball, and a later one does" {
  set_time_limit(480s)
  pointer = each(Pointer.all)
  tab = open_page(1100, 700)
  ball = pixel_of_share(tab, share_of_ball(tab, 3))
  presses: [(Str, List<Pixel>)] = [
    ("t", square_pixels),
    ("r", square_pixels),
    ("c", square_pixels),
    ("r", [ball]),
  ]
  for k, (tool, pixels) in presses {
    choose_from(tab, lists[(k + Int(pointer)) % lists.size])
    tab.press(tool)
    wait(450ms)
    stroke_pixels_slowly(tab, pixels, pointer)
  }

  // This is all that Chromium tells of a weave that's picked again.
  tab.fire_event("Weave", "click")
  stroke_pixels_slowly(tab, square_pixels, pointer)
  expect lists_of(tab).0 == ["plain", "across", "Warp poppy", "Weft poppy"]
  expect not asks_to_reload(tab)

  choose_from(tab, "Weft wool")
  wait(past_stray)
  stroke_pixels_slowly(tab, square_pixels, pointer)
  expect asks_to_reload(tab)
}

test "a press on Take out just after a choice does nothing however long it's held, but keys work" {
  set_time_limit(480s)
  tab = open_darned("Chalk")
  choose_from(tab, "Weave")
  tab.hover("Take out")
  tab.pointer_down()
  wait(1s)
  tab.pointer_up()
  wait(100ms)
  expect tally_of(tab).starts_with("4 darns")

  choose_from(tab, "Weft wool")
  tab.press("t")
  ring_round(tab)
  wait(100ms)
  expect activity_of(tab) == "Waiting for your hand"
  tab.press_in("Take out", "enter")
  wait(100ms)
  expect tally_of(tab).starts_with("3 darns")
}

test "a pinch just after a choice still zooms" {
  set_time_limit(480s)
  tab = open_page()
  choose_from(tab, "Weave")
  tab.finger_down(picture, 300.0, 100.0)
  tab.finger_down(picture, 340.0, 100.0, finger: 2)
  tab.finger_move(picture, 600.0, 100.0, finger: 2)
  expect not tab.is_disabled("Zoom out")
}

test "on a narrow phone every control is on the screen, with the slant and both colors" {
  set_time_limit(480s)
  (width, height, tall) = each((375, 667, 425.0), (360, 740, 498.0), (320, 568, 222.0))
  tab = open_page(width, height, true)
  tab.click("Chalk")
  choose(tab, "falling 37°", "poppy", "rose")
  expect_on_screen(tab, width, height)
  expect tab.bounding_boxes(css(".slant, .swatch")).count(box => box.width > 12.0) == 3
  expect tab.bounding_box(picture).height >= tall
}

// How tall the bar may be at a width, in a window that's 700 tall.
table tallest_bar(width: Int, has_touch_screen: Bool) -> F64 {
  ..=340 | true  => 346.0
  ..=348 | true  => 294.0
  _      | true  => 242.0
  _      | false => 206.0
}

test "at each width from 320 up, each control and what it shows is on the screen" {
  set_time_limit(480s)
  has_touch_screen = each(true, false)
  tab = open_page(320, 700, has_touch_screen)
  tab.click("Chalk")
  phones = List.filled_by(17, k => 320 + 7 * k)
  for is_chosen in [false, true] {
    if is_chosen { choose(tab, "falling 74°", "tangerine", "raspberry") }
    for width in phones + [500, 577, 640, 705, 900, 1057, 1185] {
      tab.resize(width, 700)
      expect_on_screen(tab, width, 700)
      if phones.has(width) {
        expect tab.bounding_box(css(".toolbar")).height <= tallest_bar(width, has_touch_screen)
      }
    }
  }
}
