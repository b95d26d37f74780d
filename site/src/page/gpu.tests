// A browser that has no GPU, or takes it away for a while.
import test_tabs { becomes_true, css, open_tab, wait }
import ../viewer {
  activity_of, asks_to_reload, gpu_notice, is_wood, look, open_page, picture, plain_linen,
  press_arrows, rub, shows, tally_of,
}

with test_tabs

test "a browser without WebGPU is told so" {
  tab = open_tab("/")
  expect tab.is_visible("This page needs WebGPU.")
}

test "a tear goes through in one stroke, and outlasts the loss of the GPU" {
  set_time_limit(480s)
  tab = open_page()
  expect tab.has_text(css(".notice"), "Rub the cloth")
  tab.press("t")
  expect tab.attribute("Tear", "aria-pressed") == "true"
  rub(tab, plain_linen, 1)
  expect tab.count(css(".notice")) == 0
  wait(100ms)
  tab.lose_gpu(1s)
  wait(3s)
  look(tab)
  expect shows(tab, plain_linen, is_wood)
}

test "while the GPU is away the page says that the cloth is safe, and the same darn then goes on" {
  set_time_limit(480s)
  tab = open_page()
  tab.click("Moths")
  wait(200ms)
  before = tab.texts(css(".report p"))
  expect before[0].starts_with("Weaving")
  tab.lose_gpu(10s)
  wait(5s)
  expect tab.is_visible(gpu_notice) and not tab.is_visible("This page needs WebGPU.")
  expect becomes_true(8s, () => not tab.is_visible(gpu_notice))
  expect tab.texts(css(".report p")) == before
  expect becomes_true(10s, () => tally_of(tab).starts_with("2 darns"))
}

test "all through each loss of the GPU the page is waiting, and strokes made blind do nothing" {
  set_time_limit(480s)
  tab = open_page()
  tab.click("Moths")
  tab.click("Tear")
  wait(200ms)
  for away in [1s, 7s, 3s] {
    before = tally_of(tab)
    tab.lose_gpu(away)
    for _ in 0..away.ms() / 500 {
      wait(500ms)
      expect tab.texts(css(".notice")) == [gpu_notice]
    }

    tab.press_in(picture, "up")
    tab.key_down("space")
    press_arrows(tab, (0, 0), (10, 0))
    tab.key_up("space")
    expect tab.texts(css(".notice")) == [gpu_notice]
    expect becomes_true(3s, () => not tab.is_visible(gpu_notice))
    wait(200ms)
    expect tally_of(tab) == before and activity_of(tab).contains("Weaving")
  }
}

test "while the GPU is away U does nothing, then or later, and once it's back U makes leaving ask" {
  set_time_limit(480s)
  tab = open_page(1100, 700)
  wait(200ms)
  tab.lose_gpu(1s)
  for _ in 0..3 {
    tab.press("u")
    wait(500ms)
    expect tab.is_visible(gpu_notice) and tab.is_disabled("Take out")
  }

  expect becomes_true(3s, () => not tab.is_visible(gpu_notice))
  wait(300ms)
  expect tally_of(tab).starts_with("1 darn ·") and tab.is_enabled("Take out")
  tab.press("u")
  wait(100ms)
  expect tally_of(tab).starts_with("0 darns · 0.0 m of wool") and asks_to_reload(tab)
}
