import test_tabs { BrowserTab, css, wait }
import ../player {
  described, open_game, open_marked, open_orders, open_solved_but, press_all, turn_to,
  wait_for_board,
}
import ../reader { Line, Picture }
import ../rules/levels { PuzzleId }

with test_tabs

fn is_trying(tab: BrowserTab) -> Bool { tab.is_visible(css(".trial-label")) }

// The heights that are written under a street of four, and how deep its fog is drawn at each.
fn drawn_street(tab: BrowserTab) -> (Text, List<Int>) {
  wait(400ms)
  picture = Picture.of_street(tab)
  lots = [128.0, 216.0, 304.0, 392.0]
  heights = lots.flat_map(x => picture.digits(Line { x, y: 270.0, size: 19.0, width: 18.0 }))
  depths = lots.map(x => [210.0, 161.0, 112.0].count(y => picture.color(x + 40.0, y) != "night"))
  (heights.join(" "), depths)
}

test "a trial is shown in the street view's picture and words, and nowhere else" {
  set_time_limit(240s)
  (tab, _) = open_marked(PuzzleId { level: :haze, number: 1 }, _ => :blank)
  tab.click("Orders")
  turn_to(tab, "4th")
  expect tab.is_visible("11 orders fit 4th") and tab.count(css(".grip")) == 4
  saved = tab.stored(:local, "progress")
  tab.click("Try 1 3 2 4")
  expect is_trying(tab) and tab.count(css(".grip")) == 0
  expect tab.texts(css(".street p, .street li")) == [
    "A trial of 1 3 2 4, at depths 0, 3, 0 and 0.",
    "From the north, this trial shows the 1 and 4.",
    "From the south, this trial shows the 4.",
  ]
  expect drawn_street(tab) == ("1 3 2 4", [0, 3, 0, 0])

  expect Picture.of_board(tab).color(515.5, 560.0) == "night"
  expect described(tab, "Dogwood & 4th") == "unmarked"
    and described(tab, "Fog on Birch") == "unmarked"
  expect tab.is_disabled("Undo") and tab.stored(:local, "progress") == saved

  turn_to(tab, "Alder")
  expect not is_trying(tab) and tab.is_visible("From the west, your marks show no roofs.")
  expect drawn_street(tab).0 == "? ? ? ?"
}

test "the keyboard tries one order after another, each at its least depth" {
  tab = open_game()
  press_all(tab, "down down down o tab enter")
  expect tab.texts(css(".street p")) == ["A trial of 3 1 2 4, at depth 0."]
  expect described(tab, "Try 3 1 2 4") == "depth 0, 1 or 2"
  tab.press_in("Try 3 4 1 2", "space")
  expect tab.texts(css(".street p")) == ["A trial of 3 4 1 2, at depth 2."]
  expect tab.name_of(css(".orders [aria-pressed=true]")) == "Try 3 4 1 2"
}

test "a trial ends on Escape, a second choice, closing, or a change of selection or marks" {
  set_time_limit(120s)
  tab = open_orders("Birch")
  for keys in ["escape", "enter", "o o", "t t", "4", "ctrl+z", "right"] {
    tab.click("Try 4 2 3 1")

    // None of these changes the selection or the marks.
    press_all(tab, "p p left 9")
    expect is_trying(tab)
    tab.focus("Try 4 2 3 1")
    press_all(tab, keys)
    expect not is_trying(tab) and tab.is_visible(css(".orders"))
  }
}

test "a trial ends when another tab marks the puzzle, or another puzzle opens" {
  set_time_limit(120s)
  tab = open_orders("Birch")
  tab.click("Try 4 2 3 1")
  expect is_trying(tab)
  if each(true, false) { open_game().press("1") } else { tab.click("Next puzzle") }
  wait(200ms)
  wait_for_board(tab)
  expect not is_trying(tab)
}

test "a trial drops fog that's being dragged" {
  tab = open_orders("Birch")
  tab.finger_down(css(".grip"), 8.0, 8.0)
  tab.finger_move(css(".picture"), 90.0, 10.0)
  expect described(tab, "Fog on Birch") == "depth 3"
  tab.press_in("Try 4 2 3 1", "enter")
  tab.finger_up()
  expect is_trying(tab) and described(tab, "Fog on Birch") == "unmarked"
}

test "a trial that would finish the city brings neither a win nor the sun" {
  set_time_limit(240s)
  tab = open_solved_but([:roof(1, 0), :roof(1, 2), :roof(1, 3), :fog(1)])
  tab.press("o")
  tab.click("Try 4 2 3 1")
  expect drawn_street(tab) == ("4 2 3 1", [0, 0, 0, 0])
  expect Picture.of_street(tab).color(388.0, 28.0) != "sun"
  expect tab.is_visible("3 heights and 1 fog depth to find")
}
