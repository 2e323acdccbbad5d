import test_tabs
import ./player { described, open_game, selected }

with test_tabs

test "the board opens with its counts and its signs" {
  tab = open_game()
  expect described(tab, "Birch Boulevard from the west") == "count 1, open"
  expect described(tab, "Birch Boulevard from the east") == "count 3, open"
  expect described(tab, "3rd Avenue from the north") == "count 3, open"
  expect described(tab, "1st Avenue from the south") == "count 2, open"
  expect described(tab, "Dogwood & 1st") == "sign 3"
  expect described(tab, "Alder & 4th") == "unmarked"
  expect described(tab, "Fog on Birch") == "unmarked"
}

test "a count takes the selection on to its street" {
  tab = open_game()
  tab.click("Birch & 4th")
  tab.click("Cedar Boulevard from the west")
  expect selected(tab) == "Cedar & 4th"
  tab.click("2nd Avenue from the south")
  expect selected(tab) == "Cedar & 2nd"
}
