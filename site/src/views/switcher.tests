import test_tabs { BrowserTab, css, wait }
import ../in_sight { expect_in_sight }
import ../player {
  described, narrow_window, open_game, open_solved_but, phone, turn_to, wait_for_board,
}

with test_tabs

test "on a phone, the board stays in sight through a trial, Mark these and a hint" {
  set_time_limit(120s)
  tab = open_game(address: "/?puzzle=soup-3", device: narrow_window)
  turn_to(tab, "Fir")
  tab.tap("Orders")
  expect tab.count(css(".orders li")) == 12
  expect_in_sight(tab, narrow_window, "Worksheet")
  tab.tap("Try 4 6 3 2 1 5")
  expect_in_sight(tab, narrow_window, "Street view")
  expect tab.is_visible("A trial of 4 6 3 2 1 5, at depth 0.")
    and tab.is_focused("Back to the list")
  tab.tap("Back to the list")
  expect_in_sight(tab, narrow_window, "Worksheet")
  expect tab.is_focused("Try 4 6 3 2 1 5")

  // Mark these is where that button was, so a tap at once would be ignored as a double one.
  wait(1s)
  tab.tap("Mark these")
  expect described(tab, "Fir & 1st") == "maybe 2 or 4"
  for button in ["Hints", "Hint"] {
    tab.tap(button)
    expect_in_sight(tab, narrow_window, "Advice")
  }

  expect tab.is_visible(css(".hint"))
}

test "each panel has its button, and Orders closes the worksheet only when it's in sight" {
  set_time_limit(120s)
  tab = open_game(device: narrow_window)
  expect_in_sight(tab, narrow_window, "Marks")
  for (button, panel) in [
    ("Orders", "Worksheet"),
    ("Street", "Street view"),
    ("Keypad", "Marks"),
    ("Orders", "Worksheet"),
    ("Orders", "Marks"),
  ] {
    tab.tap(button)
    expect_in_sight(tab, narrow_window, panel)
  }
}

test "Escape goes back from a trial to its order, and H brings the hint into sight" {
  tab = open_game(device: narrow_window)
  for key in ["down", "o", "tab", "enter", "escape"] { tab.press(key) }
  expect tab.is_focused("Try 4 2 3 1") and tab.attribute("Try 4 2 3 1", "aria-pressed") == "false"
  tab.press("h")
  expect_in_sight(tab, narrow_window, "Advice")
}

test "a win comes into sight, and the next puzzle starts at the keypad" {
  set_time_limit(120s)
  tab = open_solved_but([:fog(3)])
  tab.resize(narrow_window.width, narrow_window.height)
  tab.tap("2")
  expect_in_sight(tab, narrow_window, "Advice")
  tab.tap("Play Haze No. 2")
  wait_for_board(tab)
  expect_in_sight(tab, narrow_window, "Marks")
}

test "on a phone, the board stays in sight as a sign comes down and goes back" {
  set_time_limit(120s)
  tab = open_game(address: "/?puzzle=mist-13", device: narrow_window)
  tab.tap("Alder & 2nd")
  expect_in_sight(tab, narrow_window, "Marks")
  always(() => tab.is_visible(css(".board")), () => tab.tap("Take it down"))
  expect tab.address() == "/?puzzle=mist-13-a2"
  for (button, panel) in [("Orders", "Worksheet"), ("Hints", "Advice"), ("Keypad", "Marks")] {
    tab.tap(button)
    expect_in_sight(tab, narrow_window, panel)
    expect tab.is_visible("Sign down at Alder & 2nd")
  }

  always(() => tab.is_visible(css(".board")), () => tab.tap("Put the sign back"))
  expect tab.address() == "/?puzzle=mist-13" and described(tab, "Alder & 2nd") == "sign 1"
  expect_in_sight(tab, narrow_window, "Marks")
}

fn is_keypad_beside_board(tab: BrowserTab) -> Bool {
  (board, keypad) = (tab.bounding_box(css(".board")), tab.bounding_box(css(".keypad")))
  is_beside = board.x + board.width <= keypad.x
  expect is_beside != (board.y + board.height <= keypad.y)
  is_beside
}

test "a window is a phone's up to 760 wide or 500 high, and a wide one is sideways below 576" {
  tab = open_game()
  for (width, height, is_phone, is_beside) in [
    (760, 900, true, false),
    (1280, 500, true, true),
    (761, 900, false, true),
    (1280, 501, false, true),
    (700, 575, true, true),
    (700, 576, true, false),
  ] {
    tab.resize(width, height)
    expect tab.texts(css(".switcher button")).join(" ")
      == if is_phone { "Keypad Street Orders Hints" } else { "" }
    expect tab.is_visible(css(".street")) == not is_phone
    expect is_keypad_beside_board(tab) == is_beside
  }
}

test "the next puzzle keeps the street view in front and Pencil on, but not the hints" {
  set_time_limit(120s)
  tab = open_game(device: phone)
  tab.tap("Pencil")
  for (button, in_front, panel) in [
    ("Street", "Street", ".street"), ("Hints", "Keypad", ".keypad"),
  ] {
    tab.tap(button)
    tab.tap("Next puzzle")
    wait_for_board(tab)
    expect tab.texts(css(".switcher [aria-pressed=true]")) == [in_front]
    expect tab.is_visible(css(panel))
  }

  expect tab.address() == "/?puzzle=haze-3" and tab.attribute("Pencil", "aria-pressed") == "true"
}
