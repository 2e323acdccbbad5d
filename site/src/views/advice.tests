import test_tabs { css }
import ../player { described, mark, open_game, press_all, selected, wait_for_board }

with test_tabs

test "a hint shows its street and its reasons, and is taken as one step" {
  tab = open_game()
  expect tab.is_visible("14 heights and 4 fog depths to find")
  tab.click("Hint")
  expect tab.texts(css(".street h2")) == ["Birch Boulevard"]
  expect tab.is_visible(
    "With your marks, the counts on Birch Boulevard need a fog depth of 0. They leave one order, from the west:"
  )
  expect tab.texts(css(".advice li")) == ["4 2 3 1"]
  expect described(tab, "Birch & 1st") == "unmarked"
  tab.click("Mark it")
  expect described(tab, "Birch & 1st") == "height 4" and described(tab, "Fog on Birch") == "depth 0"
  expect tab.is_visible("11 heights and 3 fog depths to find")
  tab.click("Undo")
  expect tab.is_visible("14 heights and 4 fog depths to find")
}

// Only the 4 is seen from the north, so Alder's building is hidden. Dogwood's 3 has to be seen.
test "a hint about an avenue names the boulevard of each depth, and lists each order" {
  tab = open_game()
  for label in ["Hint", "Mark it", "Hint"] { tab.click(label) }
  expect tab.texts(css(".street h2")) == ["1st Avenue"]
  expect tab.texts(css(".hint")) == [
    "With your marks, the counts on 1st Avenue need a fog depth of 1, 2 or 3 on Alder; 0, 1 or 2 on Dogwood. They leave 2 orders, from the north:",
  ]
  expect tab.texts(css(".advice li")) == ["1 4 2 3", "2 4 1 3"]
  tab.click("Mark it")
  expect described(tab, "Fog on Alder") == "maybe 1, 2 or 3"
  expect described(tab, "Fog on Dogwood") == "maybe 0, 1 or 2"
}

test "a hint goes when the marks or the puzzle change" {
  tab = open_game()
  tab.press("h")
  expect tab.is_visible("Mark it")
  tab.click(each("1", "Next puzzle"))
  wait_for_board(tab)
  expect tab.is_visible("Hint") and not tab.is_visible("Mark it")
}

test "a hint points to a mistake" {
  tab = open_game()
  mark(tab, "Cedar & 3rd", 4)
  press_all(tab, "up h")
  expect tab.is_visible("Look again: Cedar & 3rd isn't 4.") and selected(tab) == "Cedar & 3rd"
  tab.click("Erase it")
  expect described(tab, "Cedar & 3rd") == "unmarked"
}

test "a puzzle is solved when the last depth is right, and counts once" {
  tab = open_game()
  press_all(tab, "1 right 4 right 2 right 3 right 1 down 0 left 1 left 3 left left 4")
  press_all(tab, "down 2 right 3 right 1 right 4 right 3 down 1 left 2 left 4 left 1")
  expect tab.is_visible("Everything is marked, but what's in red breaks a rule.")
  mark(tab, "Fog on Dogwood", 2)
  expect tab.is_visible("Good morning!")
  press_all(tab, "3 backspace h")
  expect described(tab, "Fog on Dogwood") == "depth 2"
  tab.click("Undo")
  expect not tab.is_visible("Good morning!")
  tab.click("Redo")
  expect tab.has_text(css(".advice"), "That makes 1 city solved.")
  tab.click("Play Haze No. 2")
  expect tab.address() == "/?puzzle=haze-2"
}

test "the last puzzle has no next one to play, and its fog has no grips while it's solved" {
  set_time_limit(120s)
  tab = open_game(address: "/?puzzle=haze-9999")
  expect tab.is_disabled("Next puzzle")
  while not tab.is_visible("Good morning!") {
    tab.press("h")
    tab.click("Mark it")
  }

  expect tab.count(css(".advice button")) == 0 and tab.count(css(".grip")) == 0
  tab.click("Undo")
  expect tab.count(css(".advice button")) == 1 and tab.count(css(".grip")) > 0
}
