import test_tabs { BrowserTab, css }
import ../player { how_many, mark, open_game, open_orders, turn_to, wait_for_board }

with test_tabs

fn listed(tab: BrowserTab) -> List<Text> { tab.texts(css(".orders li")) }

test "the worksheet starts closed, and its button or its key opens and closes it" {
  tab = open_game()
  is_by_key = each(false, true)
  expect not tab.is_visible(css(".orders"))
  for is_open in [true, false] {
    if is_by_key { tab.press("o") } else { tab.click("Orders") }
    expect tab.is_visible(css(".orders")) == is_open
    expect tab.attribute("Orders", "aria-expanded") == "{is_open}"
    expect tab.is_focused(if is_open { css(".orders") } else { "Alder & 1st" })
  }
}

test "it follows the selected street, and gives depths only on a boulevard" {
  tab = open_orders("Dogwood")
  expect how_many(tab) == "4 orders fit Dogwood" and tab.has_text(css(".orders"), "from the west")
  expect listed(tab)
    == ["3 1 2 4 depth 0, 1 or 2", "3 1 4 2 depth 2", "3 4 1 2 depth 2", "3 4 2 1 depth 2"]
  tab.press("up")
  expect how_many(tab) == "14 orders fit Cedar" and listed(tab).is_empty()
  turn_to(tab, "3rd")
  expect listed(tab) == ["1 3 2 4", "1 3 4 2", "2 1 3 4", "2 3 1 4", "2 3 4 1"]
  expect tab.has_text(css(".orders"), "from the north")
}

test "it follows the marks, and takes wrong ones at their word" {
  tab = open_orders("Birch")
  mark(tab, "Fog on Birch", 1)
  expect how_many(tab) == "No order fits Birch" and listed(tab).is_empty()
  mark(tab, "Fog on Alder", 0)
  expect how_many(tab) == "1 order fits Alder" and listed(tab) == ["4 1 2 3 depth 0"]
}

test "it stays open from one puzzle to another, of any size" {
  set_time_limit(120s)
  tab = open_orders("Dogwood", address: "/?puzzle=soup-2")
  expect how_many(tab) == "224 orders fit Dogwood"
  turn_to(tab, "Fir")
  tab.click("Haze 4×4")
  wait_for_board(tab)
  expect listed(tab) == ["4 2 3 1 depth 0"]
}

test "on a laptop, 12 orders and a trial leave Mark these and Hint in the window" {
  set_time_limit(120s)
  tab = open_orders("Fir", address: "/?puzzle=soup-3")
  tab.click("Try 2 3 4 6 1 5")
  for (width, height) in [(1024, 768), (1280, 800), (1366, 650), (1920, 950)] {
    tab.resize(width, height)
    for button in ["Mark these", "Hint"].map(label => tab.bounding_box(label)) {
      expect button.y + button.height <= F64(height)
    }
  }
}

test "random use never breaks the worksheet, on a laptop or a phone" {
  set_time_limit(240s)
  tab = open_orders("4th")
  tab.resize(each(1280, 390), 700)
  tab.click("Try 1 3 2 4")
  tab.run_random_steps(40)
}
