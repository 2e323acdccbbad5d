// A number marks the selected spot, so that has to be the one which has the focus.
import random
import test_tabs { BrowserTab, css }
import ../player { described, mark, open_game, press_all, selected }
import ../rules/grid

with test_tabs

// Presses the mouse on a spot, and lets it go just over its west edge.
fn slip_off(tab: BrowserTab, spot: Str) {
  tab.point_at(spot, 4.0, 40.0)
  tab.pointer_down()
  tab.point_at(spot, -4.0, 40.0)
  tab.pointer_up()
}

fn street(tab: BrowserTab) -> Text { tab.texts(css(".street h2")).join("") }

test "a number marks the spot that got the focus by a press that slipped, or with no press" {
  tab = open_game()
  mark(tab, "Alder & 1st", 1)
  slip_off(tab, "Cedar & 3rd")
  tab.press("4")
  expect ["Cedar & 3rd", "Alder & 1st", "Cedar & 2nd"].map(it => described(tab, it))
    == ["height 4", "height 1", "unmarked"]
  expect selected(tab) == "Cedar & 3rd"
  tab.focus("Fog on Cedar")
  tab.press("2")
  expect described(tab, "Fog on Cedar") == "depth 2" and described(tab, "Cedar & 3rd") == "height 4"
}

test "a first click or tap doesn't turn the street view, and a second does" {
  is_tap = each(false, true)
  tab = open_game()
  expect street(tab) == "Alder Boulevard"
  for shown in ["Cedar Boulevard", "3rd Avenue", "Cedar Boulevard"] {
    if is_tap { tab.tap("Cedar & 3rd") } else { tab.click("Cedar & 3rd") }
    expect street(tab) == shown
  }
}

fn marks(tab: BrowserTab, spots: [Text]) -> List<Text> {
  spots.map(spot => described(tab, spot).replace(", repeated", ""))
}

type Move = click | tap | slip | right_click | focus | count | key

test "however a spot gets the focus, it's the selected one, and a number marks no other" {
  set_time_limit(240s)
  keys = "up down left right t h enter space tab shift+tab ctrl+z".split(' ').list()
  spots = grid.spots(4).map(spot => spot.title())
  var rng = random.new(each(1, 2))
  tab = open_game()
  for _ in 0..40 {
    spot = spots[rng.below(spots.size)]
    match Move.all[rng.below(Move.all.size)] {
      :click => tab.click(spot)
      :tap => tab.tap(spot)
      :slip => slip_off(tab, spot)
      :right_click => tab.right_click(spot)
      :focus => tab.focus(spot)
      :count => tab.click("2nd Avenue from the north")
      :key => tab.press(keys[rng.below(keys.size)])
    }

    if tab.count(css(".board [aria-current]:focus")) == 0 { continue }
    focused = tab.name_of(css(":focus"))
    expect selected(tab) == focused
    others = spots.filter(it => it != focused)
    before = marks(tab, others)
    tab.press("{1 + rng.below(3)}")
    expect marks(tab, others) == before
  }
}

test "a lot that has had only the focus still takes two clicks to turn" {
  tab = open_game()
  if each(false, true) { slip_off(tab, "Cedar & 3rd") } else { tab.focus("Cedar & 3rd") }
  for shown in ["Cedar Boulevard", "3rd Avenue"] {
    tab.click("Cedar & 3rd")
    expect street(tab) == shown
  }
}

test "after a turn from a fog gauge, a number marks the lot that has the focus" {
  tab = open_game()
  press_all(tab, "right right right right t 2")
  expect described(tab, css(".board :focus")) == "height 2"
}

test "whatever keys are pressed on the board, the focus is on the selected spot" {
  set_time_limit(120s)
  keys = "up down left right right t h enter p 1 3 backspace ctrl+z ctrl+y".split(' ').list()
  var rng = random.new(each(1, 2))
  tab = open_game()
  tab.click("Fog on Birch")
  for _ in 0..50 {
    tab.press(keys[rng.below(keys.size)])
    expect tab.is_focused(selected(tab))
  }
}

test "a hint leaves the focus alone if it isn't on the board" {
  tab = open_game()
  tab.press_in("Hint", each("h", "enter"))
  expect tab.is_focused("Mark it")
}
