// The shortcuts' letters, and which of them go to a list.
import test_tabs { becomes_true, css, open_tab, role, wait }
import ../viewer {
  activity_of, asks_to_reload, lists, lists_of, open_darned, open_page, past_stray, square_pixels,
  start_again, stroke_pixels, tally_of, tool_of,
}

with test_tabs

const any_list = css("select, [role=combobox]")

test "each button's tip gives its shortcut" {
  tab = open_tab("/")
  buttons = ["Rub", "Tear", "Chalk", "Moths", "Take out", "New cloth"]
  letters = buttons.filter_map(button => tab.attribute(button, "data-tip-keys"))
  expect letters == ["R", "T", "C", "M", "U", "N"]
}

test "holding M down sends the moths away, and doesn't call them back" {
  tab = open_tab("/")
  tab.key_down("m")
  for _ in 0..3 {
    tab.key_repeat("m")
    expect tab.attribute("Moths", "aria-pressed") == "false"
  }
}

test "after a weave is chosen, C gives the chalk, and the mark is darned in that weave" {
  set_time_limit(480s)
  tab = open_darned("Tear")
  tab.type("Weave", "twill")
  expect tab.is_focused("Weave")
  tab.press("c")
  expect tool_of(tab) == "Chalk" and tab.value("Weave") == "twill"
  wait(1s)
  stroke_pixels(tab, square_pixels)
  tab.click("10×")
  expect becomes_true(3s, () => activity_of(tab).contains("in twill"))
  expect tally_of(tab).ends_with("86% old cloth")
}

test "after a wool is chosen R gives Rub, but in the open list it finds raspberry" {
  set_time_limit(480s)
  tab = open_page(1100, 700)
  tab.click("Chalk")
  tab.click("Warp wool")
  tab.click(role(:option, "poppy"))
  tab.press("r")
  expect tool_of(tab) == "Rub" and tab.count(css("[role=listbox]")) == 0
  expect tab.texts(css(".wool"))[0] == "Warp poppy"

  tab.press("c")
  tab.click("Warp wool")
  for key in ["r", "enter"] { tab.press(key) }
  expect tool_of(tab) == "Chalk" and tab.texts(css(".wool"))[0] == "Warp raspberry"
}

test "each letter does its usual job in each closed list, and leaves the lists as they were" {
  set_time_limit(480s)
  list = each(lists)
  tab = open_page(1100, 700)
  expect tab.count(any_list) == lists.size
  before = lists_of(tab)
  for letter in ["r", "t", "c", "u", "m", "n"] {
    // Three of the lists can have the focus only with Chalk.
    tab.click(if list == "Weave" and letter == "c" { "Rub" } else { "Chalk" })
    tab.focus(list)
    tab.key_down(letter)
    if letter == "m" { tab.key_repeat(letter) }
    tab.key_up(letter)
    wait(100ms)
    expect lists_of(tab) == before
    expect match letter {
      "r" => tool_of(tab) == "Rub"
      "t" => tool_of(tab) == "Tear"
      "c" => tool_of(tab) == "Chalk"
      "u" => tally_of(tab).starts_with("0 darns")
      "m" => tab.attribute("Moths", "aria-pressed") == "false"
      else => tab.is_visible("Start again")
    }
  }
}

test "no letter does its usual job in an open list" {
  set_time_limit(480s)
  tab = open_page(1100, 700)
  tab.click("Chalk")
  for list in lists[1..] {
    tab.click(list)
    for letter in ["r", "t", "u", "m", "n"] { tab.press(letter) }
    wait(100ms)
    expect lists_of(tab).1 == 1 and not tab.is_visible("Start again")
    tab.press("escape")
    expect tool_of(tab) == "Chalk" and tally_of(tab).starts_with("1 darn ·")
    expect tab.attribute("Moths", "aria-pressed") == "true"
  }
}

test "a U that's typed in a list takes nothing out, and a new cloth has a darn to take again" {
  set_time_limit(480s)
  tab = open_page()
  tab.press("c")
  tab.click("Warp direction")
  for key in ["u", "enter"] { tab.press(key) }
  wait(100ms)
  expect tab.texts(css(".direction")) == ["upright"] and tally_of(tab).starts_with("1 darn ·")

  wait(past_stray)
  tab.click("Take out")
  start_again(tab)
  expect tally_of(tab).starts_with("1 darn ·") and tab.is_enabled("Take out")
  expect not asks_to_reload(tab)
}
