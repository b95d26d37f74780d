// Starting on a new cloth.
import test_tabs
import ../viewer { activity_of, look, open_page, plain_linen, shows, start_again }

with test_tabs

test "a new cloth is of another fabric" {
  set_time_limit(480s)
  tab = open_page()
  tab.click("New cloth")
  tab.click("Start again")
  look(tab)
  expect shows(tab, plain_linen, color => color.b > color.g > color.r)
}

test "a new cloth is darned in the weave that's been chosen" {
  set_time_limit(480s)
  tab = open_page()
  tab.type("Weave", "goose eye")
  start_again(tab)
  expect activity_of(tab).ends_with("in goose eye")
}
