// What the page's tests do again and again. The first puzzle is drawn out in rules/samples.tests.
import json
import test_tabs { BrowserTab, becomes_true, css, open_blank_tab, wait }
import ./rules/game { Game, Mark }
import ./rules/grid { Spot }
import ./rules/levels { PuzzleId }
import ./rules/progress { Progress, Step }
import ./rules/samples { first_answer }

// Buttons are larger for a finger than they are for a mouse.
pub type Hand = mouse | finger
pub data Device { width: Int, height: Int, hand: Hand }

pub const laptop = Device { width: 1280, height: 800, hand: :mouse }
pub const phone = Device { width: 390, height: 700, hand: :finger }
pub const narrow_window = Device { ..phone, hand: :mouse }

// Opens a puzzle, and selects its north-west corner, facing along Alder Boulevard.
pub fn open_game(address: Str = "/", browser: Str = "tab", device: Device = laptop) -> BrowserTab {
  tab = open_blank_tab(browser: browser)
  if device.hand == :finger { tab.add_touch_screen() }
  tab.resize(device.width, device.height)
  tab.visit(address)
  tab.set_frame_rate(5)
  wait_for_board(tab)
  if selected(tab) != "Alder & 1st" { tab.click("Alder & 1st") }
  tab
}

// Opens a puzzle with a mark on each spot that has no sign. The pictures are still, and sharp.
pub fn open_marked(id: PuzzleId, mark_at: fn(Spot) -> Mark) -> (BrowserTab, Game) {
  var game = Game(id.puzzle()), progress = Progress {}
  for spot in grid.spots(game.size()) { game.mark(spot, mark_at(spot)) }
  _ = progress.note_step(id, Step { before: Game(game.puzzle), after: game })
  tab = open_blank_tab()
  tab.store(:local, "progress", json.encode(progress))
  tab.resize(1280, 800, pixel_ratio: 3.0)
  tab.set_reduced_motion(true)
  tab.visit("/?puzzle={id.code()}")
  tab.set_frame_rate(5)
  wait_for_board(tab)
  wait(400ms)
  (tab, game)
}

// Opens haze-1 with the right mark on every spot but these.
pub fn open_solved_but(blanks: [Spot]) -> BrowserTab {
  answer = first_answer()
  (tab, _) = open_marked(PuzzleId { level: :haze, number: 1 }, spot => {
    if blanks.has(spot) { :blank } else { :firm(answer.at(spot)) }
  })

  tab
}

// Opens a puzzle's worksheet on a street, such as "Dogwood" or "3rd".
pub fn open_orders(street: Str, address: Str = "/") -> BrowserTab {
  tab = open_game(address: address)
  tab.press("o")
  turn_to(tab, street)
  tab
}

// Loads a puzzle afresh, by a code such as "haze-1".
pub fn visit(tab: BrowserTab, code: Str) {
  tab.visit("/?puzzle={code}")
  wait_for_board(tab)
}

pub fn turn_to(tab: BrowserTab, street: Str) {
  tab.click(
    street
      + if street[0].is_digit() { " Avenue from the north" } else { " Boulevard from the west" }
  )
}

pub fn wait_for_board(tab: BrowserTab) {
  expect becomes_true(10s, () => tab.is_visible(css(".board")))
}

// What a screen reader is told of a spot or a count.
pub fn described(tab: BrowserTab, target: Str) -> Text {
  tab.attribute(target, "aria-description") else ""
}

pub fn selected(tab: BrowserTab) -> Text { tab.name_of(css(".board [aria-current=true]")) }

// The worksheet's headline, such as "4 orders fit Dogwood".
pub fn how_many(tab: BrowserTab) -> Text { tab.texts(css(".orders h2")).join("") }

pub fn mark(tab: BrowserTab, spot: Str, value: Int) {
  if selected(tab) != spot { tab.click(spot) }
  tab.press("{value}")
}

// Presses the keys that are named, one after another.
pub fn press_all(tab: BrowserTab, keys: Str) {
  for key in keys.split(' ') { tab.press(key) }
}

// Fills in haze-2, where a key does nothing on a sign.
pub fn solve_second(tab: BrowserTab) {
  tab.click("Alder & 1st")
  press_all(tab, "2 right 1 right 4 right 3 right 3 down 1 left 2 left 3 left 4 left 1")
  press_all(tab, "down 4 right 3 right 2 right 1 right 2 down 0 left 4 left 1 left 2 left 3")
}

// Holds a key, such as "2" or "ctrl+z", until it has repeated once.
pub fn hold(tab: BrowserTab, chord: Str) {
  keys = chord.split('+').list()
  for key in keys { tab.key_down(key) }
  tab.key_repeat(keys[keys.size - 1])
  for key in keys.reversed() { tab.key_up(key) }
}
