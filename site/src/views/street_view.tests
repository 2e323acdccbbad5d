import test_tabs { BoundingBox, BrowserTab, css, wait }
import ../player { described, mark, open_game, press_all, turn_to }
import ../reader { Picture }

with test_tabs

// In a city of four, the lots' middles are at these points, and each storey is 49 high.
const lot_middles = [128.0, 216.0, 304.0, 392.0]

fn y_at(storeys_up: F64) -> F64 { 254.0 - 49.0 * storeys_up }

// Reads across the street, along the left edge of each building's wall.
fn colors_across(street: Picture, storeys_up: F64) -> List<Text> {
  lot_middles.map(x => street.color(x - 24.0, y_at(storeys_up)))
}

test "the view's words follow the marks, right or wrong" {
  tab = open_game()
  expect tab.texts(css(".street li"))
    == ["From the west, your marks show no roofs.", "From the east, your marks show no roofs."]
  press_all(tab, "1 right 2 right 4 right 3")
  expect tab.texts(css(".street li")) == [
    "From the west, your marks show the 1, 2 and 4.",
    "From the east, your marks show the 3 and 4.",
  ]
  mark(tab, "Fog on Alder", 2)
  expect tab.is_visible("From the west, your marks show the 4.")
}

test "a street is chosen by its count, by a second click, or by turning" {
  tab = open_game()
  tab.click("2nd Avenue from the south")
  expect tab.texts(css(".street h2")) == ["2nd Avenue"]
  expect tab.is_visible("From the north, your marks show the 2.")
  tab.click("Cedar & 4th")
  expect tab.texts(css(".street h2")) == ["4th Avenue"]
  tab.click("Cedar & 4th")
  expect tab.texts(css(".street h2")) == ["Cedar Boulevard"]
  tab.click("Turn to 4th")
  expect tab.texts(css(".street h2")) == ["4th Avenue"]
  tab.press("t")
  expect tab.texts(css(".street h2")) == ["Cedar Boulevard"]
}

test "a boulevard is drawn with its buildings, its fog, and a beam to each roof that counts" {
  tab = open_game()
  press_all(tab, "1 right 2 right 4 right 3 right 1")
  wait(1s)
  street = Picture.of_street(tab)
  expect colors_across(street, 3.4) == ["night", "night", "wall 4", "night"]
  expect colors_across(street, 2.4) == ["night", "night", "wall 4", "wall 3"]
  expect colors_across(street, 1.55) == ["night", "wall 2", "wall 4", "wall 3"]
  expect colors_across(street, 0.9) == ["fog", "fog", "fog", "fog"]
  beam_heights = [0.7, 1.7, 2.7, 3.7]
  expect beam_heights.map(up => street.color(90.0, y_at(up))) == ["fog", "lamp", "night", "lamp"]
  expect beam_heights.map(up => street.color(430.0, y_at(up))) == ["fog", "night", "lamp", "lamp"]

  // Head on, the third storey is the 4's from the west, and the 3's from the east.
  expect street.color(30.0, y_at(2.1)) == "wall 4" and street.color(472.0, y_at(2.1)) == "wall 3"
}

test "an avenue is drawn from north to south, with each boulevard's own fog" {
  tab = open_game()
  mark(tab, "Fog on Alder", 3)
  press_all(tab, "down 0 down 2 down 0")
  tab.click("1st Avenue from the north")
  wait(1s)
  street = Picture.of_street(tab)
  expect colors_across(street, 2.88) == ["fog", "night", "night", "wall 3"]
  expect colors_across(street, 1.88) == ["fog", "night", "fog", "wall 3"]
}

// Where a depth of fog is in the picture, in pixels from its top.
fn depth_y(tab: BrowserTab, depth: F64) -> F64 {
  y_at(depth) * tab.bounding_box(css(".picture")).height / 300.0
}

test "the view follows a drag of the fog, which is one step when it's let go" {
  tab = open_game()
  tab.click("Birch Boulevard from the west")
  tab.hover(css(".grip"))
  tab.pointer_down()
  tab.point_at(css(".picture"), 90.0, depth_y(tab, 1.0))
  expect tab.is_visible("From the west, your marks show the 2.")
  tab.point_at(css(".picture"), 90.0, depth_y(tab, 2.0))
  expect tab.is_visible("From the west, your marks show no roofs.")
  tab.point_at(css(".picture"), 90.0, -40.0)
  tab.pointer_up()
  expect described(tab, "Fog on Birch") == "depth 3"
  tab.click("Undo")
  expect described(tab, "Fog on Birch") == "unmarked" and tab.is_disabled("Undo")
}

test "in a city of six, fog can be dragged as high as each roof but the tallest" {
  set_time_limit(120s)
  tab = open_game(address: "/?puzzle=soup-1")
  tab.hover(css(".grip"))
  tab.pointer_down()
  for depth in reverse 0..=6 {
    tab.point_at(css(".picture"), 90.0, depth_y(tab, F64(depth) * 4.0 / 6.0))
    expect described(tab, "Fog on Alder") == "depth {min(depth, 5)}"
  }
}

test "a click on a grip that slips by a pixel leaves the fog's pencil marks" {
  tab = open_game()
  tab.click("Fog on Alder")
  press_all(tab, "p 1 3")
  tab.point_at(css(".grip"), 8.0, 8.0)
  tab.pointer_down()
  tab.point_at(css(".grip"), 9.0, 8.0)
  tab.pointer_up()
  expect described(tab, "Fog on Alder") == "maybe 1 or 3"
}

// A phone's storeys are the lowest, and a grip takes a finger some way past its edges.
test "wherever a grip is taken, the fog moves by as many storeys as the finger does" {
  set_time_limit(120s)
  (address, size) = each(("/?puzzle=haze-1", 4), ("/?puzzle=soup-1", 6))
  tab = open_game(address: address)
  tab.resize(360, 1200)
  tab.click("Street")
  tab.set_reduced_motion(true)
  for grabbed_at in [-7.0, 8.0, 23.0] {
    for (storeys, depth) in [(0.0, 2), (0.4, 2), (-0.4, 2), (0.6, 3), (-1.4, 1), (-1.6, 0)] {
      mark(tab, "Fog on Alder", 2)
      (picture, grip) = (tab.bounding_box(css(".picture")), tab.bounding_box(css(".grip")))
      rise = storeys * 196.0 / F64(size) * picture.height / 300.0
      tab.finger_down(css(".grip"), 8.0, grabbed_at)
      tab.finger_move(css(".picture"), 120.0, grip.y - picture.y + grabbed_at - rise)
      tab.finger_up()
      expect described(tab, "Fog on Alder") == "depth {depth}"
    }
  }
}

test "a grip can mark clear air, by a drag down or there and back" {
  tab = open_game()
  tab.hover(css(".grip"))
  tab.pointer_down()
  for depth in each([0.0, -0.6], [1.25, 0.25]) {
    tab.point_at(css(".picture"), 90.0, depth_y(tab, depth))
  }

  tab.pointer_up()
  expect described(tab, "Fog on Alder") == "depth 0"
}

test "a drag that's interrupted leaves no mark" {
  tab = open_game()
  mark(tab, "Fog on Cedar", 1)
  tab.press("t")
  expect tab.texts(css(".grip")) == ["?", "?", "1", "?"]
  tab.finger_down(css(".grip", text: "1"), 8.0, 8.0)
  tab.finger_move(css(".picture"), 230.0, depth_y(tab, 3.0))
  expect described(tab, "Fog on Cedar") == "depth 3"
  if each(true, false) {
    tab.cancel_touch()
  } else {
    tab.press("t")
    tab.finger_up()
  }

  expect described(tab, "Fog on Cedar") == "depth 1"
}

// Puts a finger on the grip of an avenue's bank, drags it up, and keeps holding it.
fn drag_up(tab: BrowserTab, row: Int, storeys: F64, finger: Int) {
  picture = tab.bounding_box(css(".picture"))
  grip = tab.bounding_boxes(css(".grip"))[row]
  (x, y) = (grip.x - picture.x + 8.0, grip.y - picture.y + 8.0)
  tab.finger_down(css(".picture"), x, y, finger: finger)
  tab.finger_move(css(".picture"), x, y - storeys * 49.0 * picture.height / 300.0, finger: finger)
}

// A page test can't drag with the right mouse button, so test/right_button.py does that.
test "a second finger takes the drag over, and the first one's bank stays unmarked" {
  tab = open_game()
  turn_to(tab, "1st")
  drag_up(tab, 0, 1.0, 1)
  expect described(tab, "Fog on Alder") == "depth 1"
  drag_up(tab, 2, 2.0, 2)
  for finger in each([1, 2], [2, 1]) { tab.finger_up(finger: finger) }
  expect described(tab, "Fog on Cedar") == "depth 2"
    and described(tab, "Fog on Alder") == "unmarked"
}

// Each building takes the middle three fifths of its lot, and is 62 wide when seen head on.
test "no grip is in front of a building, on a laptop or a phone" {
  set_time_limit(120s)
  (address, size) = each(("/?puzzle=haze-1", 4), ("/?puzzle=soup-1", 6))
  tab = open_game(address: address)
  lot = 352.0 / F64(size)
  walls = List.filled_by(size, at => (84.0 + (F64(at) + 0.2) * lot, 0.6 * lot))
    + [(8.0, 62.0), (450.0, 62.0)]
  for (width, height) in [(1280, 800), (390, 700)] {
    tab.resize(width, height)
    if width == 390 { tab.click("Street") }
    for (street, count) in [("Birch", 1), ("2nd", size)] {
      turn_to(tab, street)
      (picture, grips) = (tab.bounding_box(css(".street canvas")), tab.bounding_boxes(css(".grip")))
      expect grips.size == count
      scale = picture.width / 520.0
      for (x, across) in walls {
        building = BoundingBox { ..picture, x: picture.x + x * scale, width: across * scale }
        expect not grips.any(grip => grip.overlaps(building))
      }
    }
  }
}
