import test_tabs { css, open_tab }
import ./player { described, hold, mark, open_game, press_all, selected, wait_for_board }

with test_tabs

test "the board opens with its counts and its signs" {
  tab = open_game()
  expect described(tab, "Birch Boulevard from the west") == "count 1, open"
  expect described(tab, "Birch Boulevard from the east") == "count 3, open"
  expect described(tab, "3rd Avenue from the north") == "count 3, open"
  expect described(tab, "1st Avenue from the south") == "count 2, open"
  expect described(tab, "Dogwood & 1st") == "sign 3"
  expect described(tab, "Alder & 4th") == "unmarked"
  expect described(tab, "Fog on Birch") == "unmarked"
}

test "README.md's first deduction plays as it's shown" {
  tab = open_tab("/?puzzle=haze-1")
  tab.set_frame_rate(5)
  wait_for_board(tab)
  expect selected(tab) == "Birch & 1st"
  press_all(tab, "4 right right 3 right 1 right 0")
  expect described(tab, "Birch Boulevard from the west") == "count 1, met"
  expect described(tab, "Birch Boulevard from the east") == "count 3, met"
  expect tab.is_visible("11 heights and 3 fog depths to find")
}

test "a count takes the selection on to its street" {
  tab = open_game()
  tab.click("Birch & 4th")
  tab.click("Cedar Boulevard from the west")
  expect selected(tab) == "Cedar & 4th"
  tab.click("2nd Avenue from the south")
  expect selected(tab) == "Cedar & 2nd"
}

test "the keypad offers heights for a building, and depths for the fog" {
  tab = open_game()
  expect tab.texts(css(".numbers button")) == ["1", "2", "3", "4"]
  tab.click("4")
  expect described(tab, "Alder & 1st") == "height 4"
  tab.click("Fog on Cedar")
  expect tab.is_visible("Depth of the fog on Cedar Boulevard")
  expect tab.texts(css(".numbers button")) == ["0", "1", "2", "3"]
  tab.click("0")
  expect described(tab, "Fog on Cedar") == "depth 0"
  tab.click("Erase")
  expect described(tab, "Fog on Cedar") == "unmarked"
}

test "the keys move and mark, but leave signs alone, and ignore what's out of range" {
  tab = open_game()
  for key in ["0", "5", "ctrl+1", "down", "right", "4", "backspace"] { tab.press(key) }
  expect tab.is_focused("Birch & 2nd") and described(tab, "Birch & 2nd") == "sign 2"
  expect tab.is_disabled("4") and tab.is_disabled("Undo")
  for key in ["right", "right", "right", "3", "4"] { tab.press(key) }
  expect described(tab, "Fog on Birch") == "depth 3"
}

test "pencil marks come and go, and a firm mark replaces them" {
  tab = open_game()
  tab.click("Pencil")
  for key in ["3", "1", "2", "2"] { tab.press(key) }
  expect described(tab, "Alder & 1st") == "maybe 1 or 3"
  expect tab.texts(css(".numbers [aria-pressed=true]")) == ["1", "3"]
  for key in ["p", "2"] { tab.press(key) }
  expect described(tab, "Alder & 1st") == "height 2"
}

test "a number that's held a little too long still pencils its mark" {
  tab = open_game()
  tab.press("p")
  hold(tab, "2")
  expect described(tab, "Alder & 1st") == "maybe 2"
}

test "a key that's held acts once, unless it moves or goes through the history" {
  set_time_limit(120s)
  (held, pressed) = (open_game(), open_game(browser: "other"))
  for (keys, presses) in [("p 1 3 t o h 4 backspace o", 1), ("ctrl+z ctrl+y right down", 2)] {
    for key in keys.split(' ') {
      hold(held, key)
      for _ in 0..presses { pressed.press(key) }
      expect held.screen() == pressed.screen()
    }
  }
}

test "a mark that's made twice is one step, and a restart can be undone" {
  tab = open_game()
  for key in ["1", "2", "2", "ctrl+z"] { tab.press(key) }
  expect described(tab, "Alder & 1st") == "height 1"
  tab.click("Redo")
  tab.click("Restart")
  expect described(tab, "Alder & 1st") == "unmarked" and tab.is_disabled("Restart")
  tab.press("ctrl+z")
  expect described(tab, "Alder & 1st") == "height 2"
}

test "Delete erases, Ctrl+Shift+Z redoes, and a number with Alt marks nothing" {
  tab = open_game()
  for (key, words) in [
    ("4", "height 4"),
    ("delete", "unmarked"),
    ("ctrl+z", "height 4"),
    ("ctrl+shift+z", "unmarked"),
    ("ctrl+z", "height 4"),
    ("alt+2", "height 4"),
  ] {
    tab.press(key)
    expect described(tab, "Alder & 1st") == words
  }
}

test "a repeat is pointed out at once, and a count is judged once its fog is marked too" {
  tab = open_game()
  mark(tab, "Birch & 1st", 3)
  expect described(tab, "Birch & 1st") == "height 3, repeated"
  expect described(tab, "Dogwood & 1st") == "sign 3, repeated"
  mark(tab, "Birch & 1st", 4)
  mark(tab, "Birch & 3rd", 3)
  mark(tab, "Birch & 4th", 1)
  expect described(tab, "Birch Boulevard from the east") == "count 3, open"
  mark(tab, "Fog on Birch", 1)
  expect described(tab, "Birch Boulevard from the east") == "count 3, missed"
  expect described(tab, "Birch Boulevard from the west") == "count 1, met"
}

test "random use never breaks the page" {
  set_time_limit(240s)
  open_game().run_random_steps(40)
}
