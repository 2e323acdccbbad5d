import test_tabs { BrowserTab, css, wait }
import ../player {
  described, how_many, mark, open_game, open_orders, press_all, selected, solve_second, turn_to,
  visit, wait_for_board,
}
import ../rules/grid
import ../rules/outlook { End }

with test_tabs

fn notice(tab: BrowserTab) -> Text { tab.texts(css(".sign-notice")).join("") }

fn take_down(tab: BrowserTab, lot: Str) {
  if selected(tab) != lot { tab.click(lot) }
  tab.click("Take it down")
}

fn counts(tab: BrowserTab) -> List<Text> {
  grid.streets(4).flat_map(street => {
    End.all.map(end => described(tab, "{street.title()} from the {outlook.side_name(street, end)}"))
  })
}

test "Take it down opens the same city without that sign, and its lot is marked like any other" {
  set_time_limit(120s)
  tab = open_game()
  before = counts(tab)
  expect not tab.is_visible("Take it down") and not tab.is_visible("Put the sign back")
  take_down(tab, "Dogwood & 1st")
  expect tab.address() == "/?puzzle=haze-1-d1" and notice(tab) == "Sign down at Dogwood & 1st"
  expect tab.is_visible("15 heights and 4 fog depths to find") and counts(tab) == before
  expect described(tab, "Dogwood & 1st") == "unmarked"
  press_all(tab, "p 1")
  expect described(tab, "Dogwood & 1st") == "maybe 1"
  press_all(tab, "p 2")
  expect described(tab, "Dogwood & 1st") == "height 2"
  tab.click("Restart")
  expect described(tab, "Dogwood & 1st") == "unmarked"
  tab.click("Undo")
  expect described(tab, "Dogwood & 1st") == "height 2"
  tab.click("Birch & 2nd")
  expect described(tab, "Birch & 2nd") == "sign 2" and not tab.is_visible("Take it down")
}

test "a sign that the puzzle needs can't be taken down, and the keypad says why" {
  tab = open_game()
  tab.click("Birch & 2nd")
  expect tab.is_disabled("Take it down")
  expect tab.is_visible("The puzzle needs the sign at Birch & 2nd")
}

test "Murk and Pea soup have no such button" {
  set_time_limit(120s)
  (code, lot) = each(("murk-1", "Cedar & 1st"), ("soup-3", "Fir & 5th"))
  tab = open_game(address: "/?puzzle={code}")
  tab.click(lot)
  expect tab.is_visible("{lot} has a rooftop sign") and not tab.is_visible("Take it down")
}

test "each of the two puzzles keeps its own marks and crossings" {
  set_time_limit(120s)
  tab = open_orders("Dogwood")
  mark(tab, "Alder & 1st", 1)
  turn_to(tab, "Dogwood")
  tab.click("Cross out 3 1 2 4")
  take_down(tab, "Dogwood & 1st")
  expect described(tab, "Alder & 1st") == "unmarked" and tab.is_disabled("Undo")
  expect tab.is_visible("Cross out 3 1 2 4") and tab.count(css(".orders s")) == 0
  mark(tab, "Fog on Birch", 0)
  tab.click("Put the sign back")
  expect tab.address() == "/?puzzle=haze-1" and notice(tab) == "" and tab.is_disabled("Undo")
  expect described(tab, "Alder & 1st") == "height 1" and tab.texts(css(".orders s")) == ["3 1 2 4"]
  expect described(tab, "Fog on Birch") == "unmarked"
  tab.back()
  expect tab.address() == "/?puzzle=haze-1-d1" and described(tab, "Fog on Birch") == "depth 0"
}

test "both buttons work by keyboard, and leave the focus on the lot" {
  tab = open_game()
  press_all(tab, "down down down tab tab tab")
  expect tab.is_focused("Take it down")
  tab.press("enter")
  expect tab.is_focused("Dogwood & 1st")
  expect tab.is_visible(css("[role=status]", text: "Sign down at Dogwood & 1st"))
  tab.press("up")
  for _ in 0..8 { tab.press("tab") }
  expect tab.is_focused("Put the sign back")
  tab.press("space")
  expect tab.is_focused("Dogwood & 1st") and described(tab, "Dogwood & 1st") == "sign 3"
  tab.back()
  expect tab.address() == "/?puzzle=haze-1-d1"
}

test "a solved puzzle's sign comes down too, and the win is still there when it goes back" {
  set_time_limit(120s)
  tab = open_game(address: "/?puzzle=haze-2")
  solve_second(tab)
  take_down(tab, "Cedar & 4th")
  expect tab.is_visible("15 heights and 4 fog depths to find")
  press_all(tab, "2")
  tab.click("Restart")
  tab.click("Put the sign back")
  expect tab.has_text(css(".advice"), "That makes 1 city solved.")
}

test "neither button makes a laptop's panels any taller" {
  set_time_limit(240s)
  (width, height) = each((1024, 768), (1280, 800), (1366, 650))
  tab = open_game(address: "/?puzzle=mist-13")
  tab.resize(width, height)
  before = tab.bounding_box("Hint")
  tab.click("Dogwood & 2nd")
  expect tab.bounding_box("Hint") == before
  tab.click("Take it down")
  expect tab.bounding_box("Hint") == before
}

test "random use never breaks a puzzle with a sign down" {
  set_time_limit(240s)
  tab = open_game(address: "/?puzzle=haze-2")
  tab.click("Take it down")
  tab.run_random_steps(40)
}

test "the worksheet has the orders that the sign ruled out" {
  tab = open_orders("Dogwood", address: "/?puzzle=haze-1-d1")
  expect notice(tab) == "Sign down at Dogwood & 1st" and how_many(tab) == "9 orders fit Dogwood"
  expect tab.count(css(".orders li")) == 9
    and tab.texts(css(".orders li"))[0] == "1 3 2 4 depth 1 or 2"
  turn_to(tab, "1st")
  expect how_many(tab) == "14 orders fit 1st" and tab.count(css(".orders li")) == 0
}

test "a win with a sign down is one more, and leaves the city's other puzzles blank" {
  set_time_limit(240s)
  tab = open_game(address: "/?puzzle=haze-2-a1")
  solve_second(tab)
  expect tab.has_text(css(".advice"), "That makes 1 city solved.")
  tab.click("Play Haze No. 3")
  expect tab.address() == "/?puzzle=haze-3"
  for (code, heights) in [("haze-2-c4", 15), ("haze-2", 14)] {
    visit(tab, code)
    expect tab.is_visible("{heights} heights and 4 fog depths to find")
      and tab.is_disabled("Restart")
  }

  solve_second(tab)
  expect tab.has_text(css(".advice"), "That makes 2 cities solved.")
}

test "hints alone finish a puzzle with a sign down, and none lists more than 12 orders" {
  set_time_limit(240s)
  tab = open_orders("Birch", address: "/?puzzle=mist-12")
  expect how_many(tab) == "4 orders fit Birch"
  visit(tab, "mist-12-b1")
  tab.press("o")
  turn_to(tab, "Birch")
  expect how_many(tab) == "13 orders fit Birch"
  tab.press("o")
  while not tab.is_visible("Good morning!") {
    tab.press("h")
    expect tab.count(css(".advice li")) <= 12
    tab.click("Mark it")
  }

  expect described(tab, "Birch & 1st") == "height 3"
  expect ["Alder", "Birch", "Cedar", "Dogwood", "Elm"].map(it => described(tab, "Fog on {it}"))
    == ["depth 1", "depth 0", "depth 4", "depth 2", "depth 1"]
}

test "its level and a later visit reopen it, and Previous leads to an ordinary puzzle" {
  set_time_limit(120s)
  tab = open_game(address: "/?puzzle=mist-13-d2")
  tab.click("Haze 4×4")
  wait_for_board(tab)
  expect tab.address() == "/?puzzle=haze-1" and notice(tab) == ""
  tab.click("Mist 5×5")
  wait_for_board(tab)
  expect tab.address() == "/?puzzle=mist-13-d2"
  tab.visit("/")
  wait_for_board(tab)
  expect tab.address() == "/?puzzle=mist-13-d2" and notice(tab) == "Sign down at Dogwood & 2nd"
  tab.click("Previous puzzle")
  expect tab.address() == "/?puzzle=mist-12"
}

test "its own level's button does nothing, and the selection lasts until the city changes" {
  set_time_limit(120s)
  tab = open_game(address: "/?puzzle=haze-1")
  take_down(tab, "Dogwood & 1st")
  mark(tab, "Cedar & 3rd", 1)
  tab.click("Haze 4×4")
  expect tab.address() == "/?puzzle=haze-1-d1" and selected(tab) == "Cedar & 3rd"
  expect tab.is_enabled("Undo")
  tab.back()
  expect tab.address() == "/?puzzle=haze-1" and selected(tab) == "Cedar & 3rd"
  expect described(tab, "Cedar & 3rd") == "unmarked"
  tab.click("Next puzzle")
  wait_for_board(tab)
  expect tab.address() == "/?puzzle=haze-2" and selected(tab) == "Alder & 2nd"
}

test "an address with no sign to spare opens the ordinary puzzle, and Back passes over it" {
  set_time_limit(120s)
  (code, ending, heights) = each(
    ("haze-1", "a1", 14),  // It has no sign.
    ("haze-1", "e5", 14),  // It's outside the city.
    ("haze-1", "b2", 14),  // Deduction needs its sign.
    ("murk-1", "c1", 23),
    ("soup-3", "f5", 30),
  )
  tab = open_game(address: "/?puzzle=haze-2")
  visit(tab, "{code}-{ending}")
  expect tab.address() == "/?puzzle={code}" and notice(tab) == ""
  expect tab.has_text(css(".remaining"), "{heights} heights")
  expect (tab.stored(:local, "progress") else "").contains("\"recent\":[\"{code}\"")
  tab.back()
  expect tab.address() == "/?puzzle=haze-2"
}

test "tabs share the marks on a puzzle with a sign down, and not with the ordinary one" {
  set_time_limit(120s)
  (first, second) =
    (open_game(address: "/?puzzle=haze-1-d1"), open_game(address: "/?puzzle=haze-1-d1"))
  ordinary = open_game(address: "/?puzzle=haze-1")
  mark(first, "Dogwood & 1st", 2)
  mark(ordinary, "Alder & 1st", 1)
  mark(second, "Fog on Cedar", 3)
  wait(200ms)
  spots = ["Dogwood & 1st", "Alder & 1st", "Fog on Cedar"]
  for tab in [first, second] {
    expect spots.map(it => described(tab, it)) == ["height 2", "unmarked", "depth 3"]
  }

  expect spots.map(it => described(ordinary, it)) == ["sign 3", "height 1", "unmarked"]
  expect ordinary.is_enabled("Undo")
}
