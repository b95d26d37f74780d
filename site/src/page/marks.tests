// Chalking a mark, and how it's shown and darned.
import shading { vec2 }
import test_tabs { becomes_true, css, wait }
import ../helpers { loop_round }
import ../rules/basket { Dye }
import ../rules/grain { Pass }
import ../rules/weave { Weave }
import ../scene/stitches
import ../stage
import ../viewer {
  Way, activity_of, asks_to_reload, choose, color_of, difference, expect_no_mark, gpu_notice,
  hold_cells, is_idle, is_wool, look, next_activity, old_hole, open_darned, open_page,
  open_with_chalk, past_stray, picture, point_at_share, ring_round, shows_chalk, square_cells,
  square_pixels, stage_of, start_again, stroke_cells, stroke_pixels, tally_of,
}

with test_tabs

test "README.md's first darn goes as it says" {
  set_time_limit(480s)
  tab = open_page(1100, 700)
  tab.click("Chalk")
  expect becomes_true(30s, () => activity_of(tab) == "Waiting for your chalk")
  before = tally_of(tab)
  tab.type("Weave", "twill")
  choose(tab, "any direction", "poppy", "rose")
  wait(past_stray)
  stroke_cells(tab, loop_round(45, 5, 20, 20))
  expect becomes_true(3s, () => activity_of(tab) == "Laying poppy across your mark")
  expect next_activity(tab) == "Weaving rose in twill"
  expect next_activity(tab) == "Waiting for your chalk" and tally_of(tab) != before
  tab.click("Take out")
  wait(100ms)
  expect tally_of(tab) == before
}

test "a mouse, a finger and the ring each make a mark, which is darned, and then leaving asks" {
  set_time_limit(480s)
  tab = open_with_chalk()
  for k, way in Way.all {
    match way {
      :mouse => stroke_cells(tab, square_cells)
      :finger => stroke_cells(tab, square_cells, :finger)
      :keys => {
        ring_round(tab)
        tab.key_up("space")
      }
    }

    expect becomes_true(1s, () => activity_of(tab).contains("across your mark"))
    expect becomes_true(5s, () => is_idle(tab))
    expect tally_of(tab).starts_with("{3 + k} darns")
  }

  expect asks_to_reload(tab)
}

test "a line that's cut short by a pinch, a call, the focus or the GPU makes no mark" {
  set_time_limit(480s)
  tab = open_with_chalk()
  choose(tab, "upright", "poppy", "primrose")
  wait(past_stray)
  hold_cells(tab, square_cells, :finger)
  wait(500ms)
  tab.finger_down(picture, 100.0, 100.0, finger: 2)
  tab.finger_up()
  tab.finger_up(finger: 2)
  expect_no_mark(tab)

  hold_cells(tab, square_cells, :finger)
  tab.cancel_touch()
  expect_no_mark(tab)

  ring_round(tab)
  tab.press("tab")
  tab.key_up("space")
  expect_no_mark(tab)

  hold_cells(tab, square_cells)
  wait(200ms)
  tab.lose_gpu(1s)
  wait(3s)
  point_at_share(tab, vec2(0.2, 0.1))
  tab.pointer_up()
  expect_no_mark(tab)
  expect not tab.is_visible(gpu_notice) and not asks_to_reload(tab)
}

test "the page says why a loop was dropped, and a new cloth has no marks" {
  set_time_limit(480s)
  tab = open_with_chalk()
  tab.click("1×")
  stroke_cells(tab, loop_round(45, 5, 3, 5))
  wait(3s)
  expect tab.texts(css(".notice")) == ["Too small to darn"]
  wait(2s)
  expect_no_mark(tab)

  for k in 0..6 {
    expect tab.count(css(".refusal")) == 0
    stroke_cells(tab, loop_round(5 + 15 * k, 5, 10, 10))
    wait(100ms)
  }

  expect tab.texts(css(".notice")) == ["Five marks are waiting"]
  stroke_cells(tab, [vec2(70, 10)])
  stroke_cells(tab, square_cells)
  wait(100ms)
  expect tab.count(css(".refusal")) == 0

  start_again(tab)
  tab.click("10×")
  expect becomes_true(5s, () => is_idle(tab))
  expect tally_of(tab).starts_with("2 darns") and not asks_to_reload(tab)
}

test "chalk shows as it's drawn, while its mark waits and while it's in hand, and then is gone" {
  set_time_limit(480s)
  tab = open_page()
  (left, right, inside) = (vec2(44.5, 10), vec2(56.5, 10), vec2(50, 10))
  tab.click("Chalk")
  hold_cells(tab, square_cells)
  look(tab)
  expect shows_chalk(tab, right) and not shows_chalk(tab, left)

  tab.pointer_up()
  look(tab)
  expect activity_of(tab).contains("Weaving")
  expect shows_chalk(tab, right) and shows_chalk(tab, left) and not shows_chalk(tab, inside)

  expect becomes_true(20s, () => activity_of(tab).contains("Chalking round your mark"))
  look(tab)
  expect shows_chalk(tab, right) and shows_chalk(tab, left)

  stroke_cells(tab, [inside])
  look(tab)
  expect not shows_chalk(tab, right) and not shows_chalk(tab, left)
}

test "a mark's chalk goes round the hole that its darn has grown over" {
  set_time_limit(480s)
  tab = open_with_chalk()
  tab.click("1×")
  hole = old_hole * stage_of(tab).size()
  middle = stage.spot_at(hole)
  beyond = List.filled_by(20, k => hole + vec2(F32(-3 - k % 4), F32(k / 4 - 2)))
  stroke_cells(tab, loop_round(middle.x, middle.y - 9, 20, 18))
  look(tab)
  expect not beyond.any(place => shows_chalk(tab, place))
  expect becomes_true(2s, () => activity_of(tab).contains("across your mark"))
  look(tab)
  expect beyond.any(place => shows_chalk(tab, place))
}

test "a mark is darned as the bar stood when it was closed, though that's changed at once" {
  set_time_limit(480s)
  tab = open_with_chalk()
  tab.type("Weave", "twill")
  choose(tab, "upright", "poppy", "primrose")
  wait(past_stray)
  stroke_cells(tab, square_cells)
  tab.type("Weave", "basket weave")
  choose(tab, "across", "cobalt", "mint")
  for words in ["Laying poppy across your mark", "Weaving primrose in twill"] {
    expect becomes_true(2s, () => activity_of(tab) == words)
  }

  expect becomes_true(2s, () => is_idle(tab))
  look(tab)
  for line in 45..57 {
    warp = Pass { role: :warp, line, from: 4, to: 17 }
    for step in 5..17 {
      seen = color_of(tab, stitches.place_along(:upright, warp, F32(step)))
      is_poppy = difference(seen, Dye.poppy.color) < difference(seen, Dye.primrose.color)
      expect is_wool(seen) and is_poppy == (Weave.twill.top(warp.crossing(step)) == :warp)
    }
  }

  expect not shows_chalk(tab, vec2(44.5, 10))
}

test "a mark whose darn is torn is unpicked, looked at and chalked round again" {
  set_time_limit(480s)
  tab = open_darned("Chalk")
  stroke_pixels(tab, square_pixels)
  wait(4s)
  tab.click("Tear")
  stroke_pixels(tab, [(400, 60), (700, 360)])
  stroke_pixels(tab, [(700, 60), (400, 360)])
  wait(100ms)
  expect activity_of(tab) == "Unpicking a spoiled darn"
  expect next_activity(tab) == "Looking at your mark"
  expect next_activity(tab) == "Chalking round your mark"
}
