// Loading and saving, which span the files in session/.
import json
import test_tabs { BrowserTab, css, open_blank_tab, wait }
import ./player { described, mark, open_game, press_all, selected, visit, wait_for_board }
import ./rules/grid { Spot }
import ./rules/levels { PuzzleId }
import ./rules/progress { Progress }
import ./rules/samples { first_game }

with test_tabs

test "marks outlast a reload" {
  tab = open_game()
  press_all(tab, "4 right p 1 3")
  tab.reload()
  wait_for_board(tab)
  expect described(tab, "Alder & 1st") == "height 4"
  expect described(tab, "Alder & 2nd") == "maybe 1 or 3"
}

// This is what's in people's browsers now. A mark's place in the list is all that gives its spot.
test "progress that an earlier version saved comes back on the same spots" {
  rows = [
    `{"firm":4},{"pencil":[1,3]},"blank","blank",{"firm":2}`,
    `"blank",{"firm":2},"blank",{"firm":1},"blank"`,
    `{"firm":2},"blank","blank","blank","blank"`,
    `{"firm":3},"blank","blank","blank",{"pencil":[0,2]}`,
  ]
  marks = `"marks":{"haze-1":[` + rows.join(",") + `]}`
  tab = open_blank_tab()
  tab.store(:local, "progress", `{` + marks + `,"solved":[],"recent":["haze-1","mist-7"]}`)
  tab.visit("/")
  wait_for_board(tab)
  expect ["Alder & 1st", "Alder & 2nd", "Birch & 4th", "Cedar & 1st"].map(it => described(tab, it))
    == ["height 4", "maybe 1 or 3", "height 1", "height 2"]
  expect ["Alder", "Birch", "Cedar", "Dogwood"].map(it => described(tab, "Fog on {it}"))
    == ["depth 2", "unmarked", "unmarked", "maybe 0 or 2"]
  tab.click("Mist 5×5")
  expect tab.address() == "/?puzzle=mist-7"
}

test "each puzzle has its own address, marks and history" {
  tab = open_game()
  expect tab.address() == "/?puzzle=haze-1" and tab.is_disabled("Previous puzzle")
  mark(tab, "Fog on Alder", 2)
  tab.click("Next puzzle")
  wait_for_board(tab)
  expect tab.address() == "/?puzzle=haze-2" and tab.is_visible("No. 2")
  expect described(tab, "Fog on Alder") == "unmarked" and tab.is_disabled("Undo")
  tab.back()
  wait_for_board(tab)
  expect described(tab, "Fog on Alder") == "depth 2"
}

test "a level opens where it was left, with the selection inside its city" {
  tab = open_game(address: "/?puzzle=mist-7")
  tab.click("Elm & 5th")
  tab.click("Haze 4×4")
  wait_for_board(tab)
  expect selected(tab) == "Birch & 1st"
  tab.click("Murk 5×5")
  tab.click("Mist 5×5")
  expect tab.is_visible("No. 7")
  tab.visit(each("/", "/?puzzle=smog-3"))
  wait_for_board(tab)
  expect tab.address() == "/?puzzle=mist-7"
}

test "two tabs on one puzzle share their marks, and neither undoes the other's" {
  set_time_limit(120s)
  (first, second, elsewhere) = (open_game(), open_game(), open_game(address: "/?puzzle=haze-2"))
  mark(first, "Alder & 1st", 1)
  mark(second, "Fog on Cedar", 3)
  mark(elsewhere, "Fog on Cedar", 0)
  wait(200ms)
  for tab in [first, second] {
    expect described(tab, "Alder & 1st") == "height 1"
    expect described(tab, "Fog on Cedar") == "depth 3"
  }

  expect first.is_disabled("Undo") and second.is_enabled("Undo")
}

// Saves a mark on the first puzzle, as another tab would while this one is frozen.
fn mark_unheard(tab: BrowserTab, spot: Spot, value: Int) {
  id = PuzzleId { level: :haze, number: 1 }
  var progress = json.decode<Progress>(tab.stored(:local, "progress") else "")
  var game = progress.game_for(id, first_game().puzzle)
  game.mark(spot, :firm(value))
  progress.marks[id.code()] = game.saved_marks()
  tab.store(:local, "progress", json.encode(progress), is_heard: false)
}

test "a tab that missed another's mark doesn't erase it by making its own" {
  tab = open_game()
  mark_unheard(tab, :fog(2), 3)
  tab.press("1")
  tab.reload()
  wait_for_board(tab)
  expect described(tab, "Alder & 1st") == "height 1"
  expect described(tab, "Fog on Cedar") == "depth 3"
}

test "whatever such a tab does next, it takes up that mark, and Undo goes back no further" {
  set_time_limit(120s)
  tab = open_game()
  press_all(tab, "2 1 3 ctrl+z")
  mark_unheard(tab, :fog(1), 3)
  tab.press("h")
  tab.click(each("4", "Mark it", "Undo", "Redo", "Restart"))
  expect described(tab, "Fog on Birch") == "depth 3"
  tab.click("Undo")
  expect described(tab, "Alder & 1st") == "height 1" and described(tab, "Birch & 1st") == "unmarked"
  expect described(tab, "Fog on Birch") == "depth 3" and tab.is_disabled("Undo")
}

test "a missed save that left this puzzle alone leaves its history too" {
  tab = open_game()
  tab.press("2")
  elsewhere = (tab.stored(:local, "progress") else "").replace(`"solved":[]`, `"solved":["mist-1"]`)
  tab.store(:local, "progress", elsewhere, is_heard: false)
  press_all(tab, "1 ctrl+z ctrl+z")
  expect described(tab, "Alder & 1st") == "unmarked"
  expect (tab.stored(:local, "progress") else "").contains("mist-1")
}

test "a hint goes when another tab changes the marks" {
  set_time_limit(120s)
  (first, second) = (open_game(), open_game())
  first.click("Hint")
  expect first.is_visible("Mark it")
  mark(second, "Birch & 1st", 4)
  wait(200ms)
  expect first.is_visible("Hint") and not first.is_visible("Mark it")
}

test "the game can be played though its storage is damaged or full" {
  tab = open_blank_tab()
  tab.store(:local, "progress", each("?", `{"marks":{"haze-1":["blank"]},"recent":["x"]}`))
  tab.set_storage_full(true)
  tab.visit("/")
  wait_for_board(tab)
  press_all(tab, "up 1 right 4")
  expect described(tab, "Alder & 1st") == "height 1" and described(tab, "Alder & 2nd") == "height 4"
}

test "damaged storage is set aside, and new marks are saved in its place" {
  tab = open_blank_tab()
  tab.store(:local, "progress", `{"marks":`)
  visit(tab, "haze-1")
  mark(tab, "Alder & 1st", 1)
  tab.reload()
  wait_for_board(tab)
  expect described(tab, "Alder & 1st") == "height 1"
  expect tab.stored(:local, "progress.unread") == `{"marks":`
}

// Each step is taken in the saved game, so that has to go on working when nothing reaches storage.
test "marks and their history last for the visit, though nothing can ever be saved" {
  tab = open_blank_tab()
  tab.set_storage_full(true)
  tab.visit("/")
  wait_for_board(tab)
  press_all(tab, "up 1 2 3 ctrl+z ctrl+z")
  expect tab.is_visible("Your changes couldn't be saved on this device.")
  tab.click("Next puzzle")
  tab.back()
  wait_for_board(tab)
  expect described(tab, "Alder & 1st") == "height 1"
}
