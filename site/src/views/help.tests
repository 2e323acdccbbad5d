import test_tabs { css, wait }
import ../player { described, open_game, open_orders }
import ../reader { Picture }

with test_tabs

test "the example counts its roofs at each depth, and only one depth fits" {
  tab = open_game()
  tab.click("How to play")
  said = ["0", "1", "2", "3", "4"].flat_map(depth => {
    tab.type("Depth of the fog", depth)
    tab.texts(css(".practice p"))
  })

  expect said == [
    "At depth 0, it's 4 from the west and 2 from the east.",
    "At depth 1, it's 3 from the west and 2 from the east.",
    "At depth 2, it's 2 from the west and 2 from the east. That's it!",
    "At depth 3, it's 1 from the west and 2 from the east.",
    "At depth 4, it's 1 from the west and 1 from the east.",
  ]
  wait(1s)
  expect Picture(tab, ".practice canvas", 520.0).color(120.0, 105.0) == "fog"
}

test "keys don't reach the board while the help is open" {
  tab = open_game()
  tab.click("How to play")
  tab.press("1")
  tab.press("escape")
  expect described(tab, "Alder & 1st") == "unmarked"
  tab.press("1")
  expect described(tab, "Alder & 1st") == "height 1"
}

test "the help explains the worksheet, and the Escape that closes it leaves a trial alone" {
  tab = open_orders("Birch")
  tab.click("Try 4 2 3 1")
  tab.click("How to play")
  expect tab.has_text(css(".help"), "With 12 or fewer, it lists them.")
  tab.press("escape")
  expect not tab.is_visible(css(".help")) and tab.is_visible("A trial of 4 2 3 1, at depth 0.")
}

test "the help mentions both of a sign's buttons" {
  tab = open_game()
  tab.click("How to play")
  for label in ["Take it down", "Put the sign back"] { expect tab.has_text(css(".help"), label) }

  // The help still fits a laptop's window, down to the button that closes it.
  tab.resize(1280, 800)
  (help, close) = (tab.bounding_box(css(".help")), tab.bounding_box("Into the fog"))
  expect close.y + close.height <= help.y + help.height
}
