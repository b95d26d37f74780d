// Working on the cloth with the keyboard's ring.
import shading { Vec2, vec2 }
import test_tabs { css, wait }
import ../rules/basket
import ../viewer {
  expect_no_mark, open_page, open_with_chalk, picture, point_at_steps, press_arrows, ring_round,
  share_of_ball, steps_to, tally_of,
}

with test_tabs

test "the arrows and Space tear the cloth" {
  set_time_limit(480s)
  tab = open_page()
  before = tally_of(tab)
  tab.press("t")
  tab.press("tab")
  tab.key_down("space")
  for _ in 0..20 { tab.press("right") }
  tab.key_up("space")
  wait(200ms)
  expect tally_of(tab) != before
}

test "the keys do what a mouse does, with each ball and each tool" {
  set_time_limit(480s)
  (mouse, keys) = (open_page(), open_page())
  var strokes = List<(Text, Vec2, Vec2)>(), last = (0, 0)
  for slot in 0..basket.slot_count {
    home = share_of_ball(mouse, slot)
    strokes.push(("r", home, home))
  }

  strokes.push(("t", vec2(0.9, 0.88), vec2(0.7, 0.88)))
  (left, right) = (vec2(0.4, 0.88), vec2(0.55, 0.88))
  for _ in 0..2 { strokes += [("r", right, left), ("r", left, right)] }
  for (tool, start, end) in strokes {
    (from, to) = (steps_to(mouse, start), steps_to(mouse, end))
    mouse.press(tool)
    point_at_steps(mouse, from)
    mouse.pointer_down()
    for k in 1..=(to.0 - from.0).abs() {
      point_at_steps(mouse, (if to.0 < from.0 { from.0 - k } else { from.0 + k }, to.1))
    }

    mouse.pointer_up()

    keys.press_in(picture, tool)
    press_arrows(keys, replace(edit last, to), from)
    keys.key_down("space")
    press_arrows(keys, from, to)
    keys.key_up("space")

    wait(600ms)
    expect keys.texts(css(".report p")) == mouse.texts(css(".report p"))
  }
}

test "the ring shows where Space will press, and lets go when the focus leaves" {
  set_time_limit(480s)
  tab = open_page()
  before = tally_of(tab)
  tab.press("tab")
  expect tab.has_text(css(".notice"), "The arrows move the ring")
  press_arrows(tab, (0, 0), (5, -15))
  (drawn, canvas) = (tab.bounding_box(css(".ring")), tab.bounding_box(picture))
  expect (drawn.x + drawn.width / 2.0 - 0.6 * canvas.width).abs() < 1.0
  expect (drawn.y + drawn.height / 2.0 - 0.2 * canvas.height).abs() < 1.0

  tab.key_down("space")
  tab.press("tab")
  tab.key_up("space")
  wait(3s)
  expect tab.count(css(".ring")) == 0 and tally_of(tab) == before
}

test "the ring's stroke ends when the browser opens its menu or asks about leaving" {
  set_time_limit(480s)
  tab = open_with_chalk()
  for sign in ["contextmenu", "beforeunload"] {
    ring_round(tab)
    tab.fire_event(picture, sign)
    tab.key_up("space")
    expect_no_mark(tab)
  }
}
