import test_tabs { BrowserTab, css, wait }
import ../player {
  described, mark, open_orders, open_solved_but, press_all, turn_to, wait_for_board,
}

with test_tabs

fn struck(tab: BrowserTab) -> List<Text> { tab.texts(css(".orders s")) }

test "a crossing is struck in a second tab and after a reload, and either tab can restore it" {
  set_time_limit(120s)
  (first, second) = (open_orders("Dogwood"), open_orders("Dogwood"))
  first.tap("Cross out 3 1 2 4")
  second.press_in("Cross out 3 4 2 1", "enter")
  wait(200ms)
  expect struck(first) == ["3 1 2 4", "3 4 2 1"] and struck(second) == struck(first)
  expect first.is_disabled("Undo") and second.is_focused("Restore 3 4 2 1")
  first.reload()
  wait_for_board(first)
  press_all(first, "down down o")
  expect struck(first) == ["3 1 2 4", "3 4 2 1"] and first.is_visible("4 orders fit Dogwood")
  second.click("Restore 3 1 2 4")
  wait(200ms)
  expect struck(first) == ["3 4 2 1"]
}

test "a crossing is for one street, and outlasts its order's leaving the list" {
  tab = open_orders("3rd")
  tab.click("Cross out 1 3 2 4")
  tab.press("2")
  expect struck(tab).is_empty()
  tab.press("1")
  expect struck(tab) == ["1 3 2 4"]
  press_all(tab, "backspace right")
  expect tab.is_visible("Try 1 3 2 4") and struck(tab).is_empty()
}

test "a crossing ends a trial, and a crossed order can still be tried" {
  tab = open_orders("Dogwood")
  tab.click("Try 3 1 4 2")
  tab.click("Cross out 3 1 2 4")
  expect tab.texts(css(".street p")).is_empty()
  tab.click("Try 3 1 2 4, crossed out")
  expect tab.texts(css(".street p")) == ["A trial of 3 1 2 4, at depth 0."]
}

const dogwoods_orders: List<Text> = ["3 1 2 4", "3 1 4 2", "3 4 1 2", "3 4 2 1"]

test "each crossing is a step, and Restart clears them all" {
  tab = open_orders("Dogwood")
  for order in dogwoods_orders { tab.click("Cross out {order}") }
  tab.click("Restart")
  expect struck(tab).is_empty() and tab.is_disabled("Restart")
  for (button, count) in [("Undo", 4), ("Undo", 3), ("Redo", 4)] {
    tab.click(button)
    expect struck(tab) == dogwoods_orders[..count]
  }
}

test "a hint shows the street whose right order is crossed out, and restores only that" {
  tab = open_orders("Dogwood")
  for order in dogwoods_orders { tab.click("Cross out {order}") }
  turn_to(tab, "2nd")
  tab.click("Hint")
  expect tab.is_visible("Look again: Dogwood Boulevard's right order is crossed out.")
  tab.click("Restore it")
  expect struck(tab) == ["3 1 2 4", "3 4 1 2", "3 4 2 1"]
  tab.click("Undo")
  expect struck(tab) == dogwoods_orders
}

test "a crossing doesn't stop a win, and a solved puzzle takes none" {
  set_time_limit(120s)
  tab = open_solved_but([:fog(3)])
  tab.press("o")
  tab.click("Cross out 3 1 4 2")
  mark(tab, "Fog on Dogwood", 2)
  for button in ["Restart", "Undo"] { tab.click(button) }
  expect tab.is_visible("Good morning!") and tab.is_disabled("Restore 3 1 4 2")
  turn_to(tab, "Birch")
  expect tab.is_disabled("Cross out 4 2 3 1")
}

// This also pins the form in which crossings are saved.
test "a tab that missed another's crossing doesn't erase it" {
  set_time_limit(120s)
  tab = open_orders("Dogwood")
  crossing = `{"street":{"boulevard":3},"order":[3,1,2,4]}`
  tab.store(:local, "progress", `{"crossings":{"haze-1":[` + crossing + `]}}`, is_heard: false)
  is_crossing = each(true, false)
  if is_crossing { tab.click("Cross out 3 1 4 2") } else { mark(tab, "Fog on Dogwood", 2) }
  expect struck(tab) == dogwoods_orders[..if is_crossing { 2 } else { 1 }]
  tab.click("Undo")
  expect struck(tab) == ["3 1 2 4"] and described(tab, "Fog on Dogwood") == "unmarked"
  expect tab.is_disabled("Undo")
}
