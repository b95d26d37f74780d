// Starting on a new cloth.
import shading { vec2 }
import test_tabs { BrowserTab, TestColor, becomes_true, wait }
import ../rules/basket
import ../stage { Stage }
import ../viewer {
  activity_of, choose, color_of, is_idle, is_wood, lists_of, look, next_activity, open_darned,
  open_page, past_stray, plain_linen, shows, square_cells, stage_of, start_again, stroke_cells,
  stroke_pixels, tally_of, tool_of,
}

with test_tabs

test "a new cloth is of another fabric" {
  set_time_limit(480s)
  tab = open_page()
  tab.click("New cloth")
  tab.click("Start again")
  look(tab)
  expect shows(tab, plain_linen, color => color.b > color.g > color.r)
}

test "a new cloth is darned in the weave that's been chosen" {
  set_time_limit(480s)
  tab = open_page()
  tab.type("Weave", "goose eye")
  start_again(tab)
  expect activity_of(tab).ends_with("in goose eye")
}

test "a new cloth keeps all that was chosen in the bar" {
  set_time_limit(480s)
  tab = open_darned("Chalk")
  tab.type("Weave", "twill")
  choose(tab, "falling 37°", "poppy", "rose")
  tab.click("3×")
  start_again(tab)
  expect tally_of(tab).starts_with("1 darn ·") and tool_of(tab) == "Chalk"
  expect lists_of(tab).0 == ["twill", "falling 37°", "Warp poppy", "Weft rose"]
  expect tab.attribute("3×", "aria-pressed") == "true"
  expect tab.attribute("Moths", "aria-pressed") == "false"

  expect becomes_true(10s, () => is_idle(tab))
  wait(past_stray)
  stroke_cells(tab, square_cells)
  expect becomes_true(3s, () => activity_of(tab) == "Laying poppy across your mark")
  expect next_activity(tab) == "Weaving rose in twill"
}

test "marks are still darned when New cloth is called off" {
  set_time_limit(480s)
  tab = open_darned("Chalk")
  for x in [400.0, 600.0] {
    stroke_pixels(tab, [(x, 60), (x + 100.0, 60), (x + 100.0, 160), (x, 160), (x, 60)])
  }

  tab.click("New cloth")
  tab.click("Cancel")
  tab.click("10×")
  wait(200ms)
  expect becomes_true(10s, () => is_idle(tab))
  expect tally_of(tab).starts_with("6 darns")
}

// Each corner of the cloth is in the picture with the table beyond it, and so is each ball.
fn expect_in_view(tab: BrowserTab, cut: Stage) {
  for corner in [vec2(0, 0), vec2(1, 0), vec2(0, 1), vec2(1, 1)] {
    (at, outward) = (corner * (cut.size() - 1), corner * 2 - 1)
    expect not is_wood(color_of(tab, at - outward * 1.5, cut))
    expect is_wood(color_of(tab, at + outward * 3, cut))
  }

  for slot in 0..basket.slot_count {
    expect [-1, 0, 1].any(by => not is_wood(color_of(tab, cut.home_of(slot) + F32(by), cut)))
  }
}

// The colors along part of the top hem, which no darn covers.
fn colors_of_hem(tab: BrowserTab) -> List<TestColor> {
  List.filled_by(90, k => color_of(tab, vec2(5 + F32(k) / 3, 1)))
}

fn is_indigo(hem: [TestColor]) -> Bool { hem.all(seen => seen.b > seen.r) }

// It has green checks.
fn is_gingham(hem: [TestColor]) -> Bool { hem.any(seen => seen.g - 5 > seen.r > seen.b + 10) }

// It has pink pinstripes.
fn is_tea_towel(hem: [TestColor]) -> Bool { hem.any(seen => seen.r > seen.g + 40) }

test "a cloth keeps its shape in a new window, and new ones suit it and go round five fabrics" {
  set_time_limit(480s)
  tab = open_darned("Rub")
  (wide, before) = (stage_of(tab), tally_of(tab))
  tab.resize(390, 780)
  look(tab)
  expect_in_view(tab, wide)
  expect wide.home_of(0).x > wide.size().x > wide.size().y and tally_of(tab) == before

  tall = stage_of(tab)
  expect tall.home_of(0).y > tall.size().y > tall.size().x
  for number in 1..=5 {
    start_again(tab)
    look(tab)
    hem = colors_of_hem(tab)
    if number == 1 { expect_in_view(tab, tall) }
    expect is_indigo(hem) == (number == 1)
    expect is_gingham(hem) == (number == 2)
    expect is_tea_towel(hem) == (number == 5)
  }
}
