// Where things are on a touch screen.
import test_tabs { BoundingBox, BrowserTab, css, wait }
import ../player { described, open_on_phone, selected, turn_to }

with test_tabs

const upright = [(390, 700), (375, 667), (360, 640)]
const sideways = [(844, 390), (667, 375)]

fn holds(outer: BoundingBox, inner: BoundingBox) -> Bool {
  outer.x <= inner.x
    and inner.x + inner.width <= outer.x + outer.width
    and outer.y <= inner.y
    and inner.y + inner.height <= outer.y + outer.height
}

fn resize(tab: BrowserTab, width: Int, height: Int) -> BoundingBox {
  tab.resize(width, height)
  BoundingBox { x: 0.0, y: 0.0, width: F64(width), height: F64(height) }
}

// The header's buttons and any notice are whole, and none covers another.
fn expect_header_in(tab: BrowserTab, window: BoundingBox) {
  expect ["How to play", "Previous puzzle", "Next puzzle"].all(it => tab.is_visible(it))
  parts = tab.bounding_boxes(css(".page > header :is(hgroup, button, .stepper > span)"))
  for at, part in parts {
    expect holds(window, part) and not parts[0..at].any(it => it.overlaps(part))
  }

  if tab.has_text(css("hgroup"), "Sign down") {
    expect holds(tab.bounding_box(css("hgroup")), tab.bounding_box(css(".sign-notice")))
    expect not tab.overflows_horizontally(css(".sign-notice"))
  }
}

// The places of the board and the street view, in each of these windows.
fn pictures_in(tab: BrowserTab, windows: [(Int, Int)]) -> List<BoundingBox> {
  windows.flat_map(((width, height)) => {
    expect_header_in(tab, resize(tab, width, height))
    tab.bounding_boxes(css("canvas"))
  })
}

fn open_street(code: Str) -> BrowserTab {
  tab = open_on_phone("/?puzzle={code}", 390, 700)
  tab.tap("Street")
  tab
}

test "a longer number or a sign that's down moves neither the board nor the street view" {
  set_time_limit(240s)
  (first, others) =
    each(("mist-1", "mist-13 mist-13-d2 mist-102 mist-102-d2"), ("soup-1", "soup-9999"))
  places = pictures_in(open_street(first), upright)
  expect places.size == 6 and places.all(it => it.width > 239.0)
  for code in others.split(' ') { expect pictures_in(open_street(code), upright) == places }
}

test "a trial is as wide with a sign down, and the page says which sign it is" {
  set_time_limit(240s)
  [ordinary, harder] = ["mist-102", "mist-102-d2"].map(code => {
    tab = open_street(code)
    expect tab.is_visible("Sign down at Dogwood & 2nd") == (code == "mist-102-d2")
    turn_to(tab, "Birch")
    tab.tap("Orders")
    tab.tap("Try 1 4 2 3 5")
    pictures_in(tab, upright)
  }) else panic("two puzzles were opened")

  expect harder == ordinary
}

// Dogwood is the longest name, and 2nd the widest avenue.
test "at any width from 360, the fullest header leaves the pictures where the emptiest does" {
  set_time_limit(240s)
  windows = List.filled_by(21, at => (360 + 20 * at, 640 + 15 * at)) + sideways
  fullest = open_street("mist-9990-d2")
  expect fullest.is_visible("Sign down at Dogwood & 2nd")
  expect pictures_in(fullest, windows) == pictures_in(open_street("haze-1"), windows)
}

// The page can't be scrolled, and shows the whole board, the header, the switcher and this panel.
// Only a list of orders or the advice's words may run on, inside the panel.
fn expect_in_sight(tab: BrowserTab, window: BoundingBox, panel_name: Str) {
  expect holds(window, tab.bounding_box(css(".page")))
  tab.scroll_by(css(".board"), 300.0, 300.0)
  expect tab.bounding_box(css(".page")).y == 0.0 and not tab.overflows_horizontally(css("html"))
  panel = ".panel[aria-label='{panel_name}']"
  expect tab.is_visible(css(panel))
  parts = tab.bounding_boxes(css(".page > header, .board, .switcher, {panel}"))
  expect parts.size == 4
  for at, part in parts {
    expect holds(window, part) and not parts[0..at].any(it => it.overlaps(part))
  }

  if window.width > window.height { expect tab.bounding_box(css(".board")).width >= 280.0 }
  edge = tab.bounding_box(css(panel))
  inside =
    "{panel} :is(button, div, h2, p, ul):not(.picture, .orders ul *, .advice [role=status] *)"
  expect tab.bounding_boxes(css(inside)).filter(it => it.height > 0.0 and not holds(edge, it)) == []
  if panel_name == "Street view" {
    picture = tab.bounding_box(css(".picture"))
    sky = if window.width < window.height { 0.16 * picture.height } else { 0.0 }  // It's cropped.
    expect holds(edge, BoundingBox { ..picture, y: picture.y + sky, height: picture.height - sky })
  }
}

test "a sideways phone keeps the board in sight through a mark, a trial, a turn, a hint and a sign" {
  set_time_limit(240s)
  (width, height) = sideways[each(0..sideways.size)]
  tab = open_on_phone("/?puzzle=mist-13", width, height)
  window = resize(tab, width, height)
  expect_in_sight(tab, window, "Marks")
  tab.tap("Alder & 1st")
  turn_to(tab, "Alder")
  tab.tap("4")
  tab.tap("Orders")
  expect_in_sight(tab, window, "Worksheet")
  expect tab.texts(css(".orders .heights")) == ["4 1 3 5 2", "4 1 5 3 2"]
  tab.tap("Try 4 1 3 5 2")
  for (across, down) in [(width, height), (height, width), (width, height)] {
    expect_in_sight(tab, resize(tab, across, down), "Street view")
    expect tab.has_text(css(".street p"), "A trial of 4 1 3 5 2") and selected(tab) == "Alder & 1st"
  }

  for (button, panel) in [
    ("Hints", "Advice"),
    ("Hint", "Advice"),
    ("Dogwood & 2nd", "Advice"),
    ("Keypad", "Marks"),
    ("Take it down", "Marks"),
    ("Put the sign back", "Marks"),
  ] {
    wait(600ms)
    tab.tap(button)
    expect_in_sight(tab, window, panel)
  }

  expect tab.address() == "/?puzzle=mist-13" and described(tab, "Alder & 1st") == "height 4"
}

test "a sideways phone shows a city of six together with its six numbers" {
  set_time_limit(120s)
  tab = open_on_phone("/?puzzle=soup-1", 844, 390)
  expect tab.texts(css(".numbers button")) == ["1", "2", "3", "4", "5", "6"]
  for (width, height) in sideways { expect_in_sight(tab, resize(tab, width, height), "Marks") }
}

// These run from the smallest that README.md names to the largest, some less a browser's bars.
const phones = [
  (320, 548), (375, 553), (360, 640), (440, 956), (568, 320), (640, 330), (667, 375), (760, 360),
  (761, 360), (844, 390), (956, 440), (1096, 411),
]

test "on any phone, either way up, the board is in sight with each panel, and nothing is scrolled" {
  set_time_limit(240s)
  (code, street) = each(
    ("haze-1-d1", "Dogwood"),
    ("mist-9990-d2", "Dogwood"),
    ("murk-1", "Cedar"),
    ("soup-3", "Fir"),
  )
  tab = open_on_phone("/?puzzle={code}", 390, 700)
  turn_to(tab, street)
  for (buttons, panel) in [
    ("Keypad", "Marks"),
    ("Street", "Street view"),
    ("Hints Hint", "Advice"),
    ("Orders", "Worksheet"),
    ("trial", "Street view"),
  ] {
    tab.resize(390, 700)
    for button in buttons.split(' ') {
      tab.tap(if button == "trial" { css(".orders li:first-child .order") } else { button })
    }

    for (width, height) in phones {
      window = resize(tab, width, height)
      expect_in_sight(tab, window, panel)
      expect_header_in(tab, window)
    }
  }
}
