// When the browser asks before the viewer leaves.
import shading { vec2 }
import test_tabs { open_blank_tab, wait }
import ../viewer {
  Way, asks_to_reload, old_hole, open_page, picture, pixel_of_share, plain_linen, point_at_share,
  press_arrows, rub, share_of_ball, start_again, steps_to, stroke_pixels,
}

with test_tabs

type Target = cloth | ball | table

test "leaving asks only once this cloth has been worked on" {
  set_time_limit(480s)
  tab = open_page()
  tab.click("Zoom in")
  tab.click("3×")
  wait(3s)
  expect not asks_to_reload(tab)

  rub(tab, plain_linen, 1)
  expect asks_to_reload(tab)

  tab.press("tab")
  press_arrows(tab, (0, 0), steps_to(tab, share_of_ball(tab, 3)))
  tab.press("space")
  expect asks_to_reload(tab)

  rub(tab, plain_linen, 1)
  start_again(tab)
  expect not asks_to_reload(tab)

  start_again(tab)
  rub(tab, plain_linen, 1)
  expect asks_to_reload(tab)
}

test "a press on the cloth or a ball makes leaving ask, by any means and with either tool" {
  set_time_limit(480s)
  way = each(Way.all)
  tab = open_page()
  for target in Target.all {
    share = match target {
      :cloth => plain_linen
      :ball => share_of_ball(tab, 3)
      :table => vec2(-0.04, 0.5)
    }

    for tool in ["Rub", "Tear"] {
      tab.click(tool)
      match way {
        :mouse => stroke_pixels(tab, [pixel_of_share(tab, share)])
        :finger => stroke_pixels(tab, [pixel_of_share(tab, share)], :finger)
        :keys => {
          tab.focus(picture)
          press_arrows(tab, (0, 0), steps_to(tab, share))
          tab.press("space")
        }
      }

      expect asks_to_reload(tab) == (target != :table)
    }
  }
}

test "hovering, zooming, the bar and the moths don't make leaving ask" {
  set_time_limit(480s)
  tab = open_page()
  point_at_share(tab, plain_linen)
  point_at_share(tab, old_hole)
  tab.scroll_by(picture, 0.0, -200.0)
  tab.finger_down(picture, 300.0, 100.0)
  tab.finger_down(picture, 340.0, 100.0, finger: 2)
  tab.finger_move(picture, 400.0, 100.0, finger: 2)
  tab.finger_up()
  tab.finger_up(finger: 2)
  for key in ["+", "shift+left", "left", "t"] { tab.press_in(picture, key) }
  tab.type("Weave", "twill")
  tab.click("10×")
  wait(3s)
  tab.click("Moths")
  expect not asks_to_reload(tab)
}

test "closing a worked cloth asks, even after New cloth is called off and the GPU is lost" {
  set_time_limit(480s)
  tab = open_page()
  rub(tab, plain_linen, 1)
  tab.click("New cloth")
  tab.press("escape")
  wait(200ms)
  tab.lose_gpu(10s)
  wait(3s)
  tab.close()
  expect open_blank_tab().browser_messages() == ["Leave site?"]
}
