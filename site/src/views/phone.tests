// Where things are on a touch screen.
import test_tabs { BoundingBox, BrowserTab, css, wait }
import ../in_sight { expect_apart_in, expect_in_sight, holds }
import ../player { Device, described, open_game, phone, selected, turn_to }

with test_tabs

const upright = [(390, 700), (375, 667), (360, 640)]
const sideways = [(844, 390), (667, 375)]

fn resize(tab: BrowserTab, width: Int, height: Int) -> Device {
  tab.resize(width, height)
  Device { ..phone, width, height }
}

// The header's buttons and any notice are whole, and none covers another.
fn expect_header_in(tab: BrowserTab, device: Device) {
  expect ["How to play", "Previous puzzle", "Next puzzle"].all(it => tab.is_visible(it))
  parts = tab.bounding_boxes(css(".page > header :is(hgroup, button, .stepper > span)"))
  expect_apart_in(device, parts)
  if tab.has_text(css("hgroup"), "Sign down") {
    expect holds(tab.bounding_box(css("hgroup")), tab.bounding_box(css(".sign-notice")))
    expect not tab.overflows_horizontally(css(".sign-notice"))
  }
}

// The places of the board and the street view, in each of these windows.
fn pictures_in(tab: BrowserTab, windows: [(Int, Int)]) -> List<BoundingBox> {
  windows.flat_map(((width, height)) => {
    expect_header_in(tab, resize(tab, width, height))
    tab.bounding_boxes(css("canvas"))
  })
}

fn open_street(code: Str) -> BrowserTab {
  tab = open_game(address: "/?puzzle={code}", device: phone)
  tab.tap("Street")
  tab
}

test "a longer number or a sign that's down moves neither the board nor the street view" {
  set_time_limit(240s)
  (first, others) =
    each(("mist-1", "mist-13 mist-13-d2 mist-102 mist-102-d2"), ("soup-1", "soup-9999"))
  places = pictures_in(open_street(first), upright)
  expect places.size == 6 and places.all(it => it.width > 239.0)
  for code in others.split(' ') { expect pictures_in(open_street(code), upright) == places }
}

test "a trial is as wide with a sign down, and the page says which sign it is" {
  set_time_limit(240s)
  [ordinary, harder] = ["mist-102", "mist-102-d2"].map(code => {
    tab = open_street(code)
    expect tab.is_visible("Sign down at Dogwood & 2nd") == (code == "mist-102-d2")
    turn_to(tab, "Birch")
    tab.tap("Orders")
    tab.tap("Try 1 4 2 3 5")
    pictures_in(tab, upright)
  }) else panic("two puzzles were opened")

  expect harder == ordinary
}

// Dogwood is the longest name, and 2nd the widest avenue.
test "at any width from 360, the fullest header leaves the pictures where the emptiest does" {
  set_time_limit(240s)
  windows = List.filled_by(21, at => (360 + 20 * at, 640 + 15 * at)) + sideways
  fullest = open_street("mist-9990-d2")
  expect fullest.is_visible("Sign down at Dogwood & 2nd")
  expect pictures_in(fullest, windows) == pictures_in(open_street("haze-1"), windows)
}

test "a sideways phone keeps the board in sight through a mark, a trial, a turn, a hint and a sign" {
  set_time_limit(240s)
  (width, height) = sideways[each(0..sideways.size)]
  device = Device { ..phone, width, height }
  tab = open_game(address: "/?puzzle=mist-13", device: device)
  expect_in_sight(tab, device, "Marks")
  tab.tap("Alder & 1st")
  turn_to(tab, "Alder")
  tab.tap("4")
  tab.tap("Orders")
  expect_in_sight(tab, device, "Worksheet")
  expect tab.texts(css(".orders .heights")) == ["4 1 3 5 2", "4 1 5 3 2"]
  tab.tap("Try 4 1 3 5 2")
  for (across, down) in [(width, height), (height, width), (width, height)] {
    expect_in_sight(tab, resize(tab, across, down), "Street view")
    expect tab.has_text(css(".street p"), "A trial of 4 1 3 5 2") and selected(tab) == "Alder & 1st"
  }

  for (button, panel) in [
    ("Hints", "Advice"),
    ("Hint", "Advice"),
    ("Dogwood & 2nd", "Advice"),
    ("Keypad", "Marks"),
    ("Take it down", "Marks"),
    ("Put the sign back", "Marks"),
  ] {
    wait(600ms)
    tab.tap(button)
    expect_in_sight(tab, device, panel)
  }

  expect tab.address() == "/?puzzle=mist-13" and described(tab, "Alder & 1st") == "height 4"
}

test "a sideways phone shows a city of six together with its six numbers" {
  set_time_limit(120s)
  tab = open_game(address: "/?puzzle=soup-1", device: Device { ..phone, width: 844, height: 390 })
  expect tab.texts(css(".numbers button")) == ["1", "2", "3", "4", "5", "6"]
  for (width, height) in sideways { expect_in_sight(tab, resize(tab, width, height), "Marks") }
}

// These run from the smallest that README.md names to the largest, some less a browser's bars.
const phones = [
  (320, 548), (375, 553), (360, 640), (440, 956), (568, 320), (640, 330), (667, 375), (760, 360),
  (761, 360), (844, 390), (956, 440), (1096, 411),
]

test "on any phone, either way up, the board is in sight with each panel, and nothing is scrolled" {
  set_time_limit(240s)
  (code, street) = each(
    ("haze-1-d1", "Dogwood"),
    ("mist-9990-d2", "Dogwood"),
    ("murk-1", "Cedar"),
    ("soup-3", "Fir"),
  )
  tab = open_game(address: "/?puzzle={code}", device: phone)
  turn_to(tab, street)
  first_order = css(".orders li:first-child .order")
  steps: List<(List<Text>, Text)> = [
    (["Keypad"], "Marks"),
    (["Street"], "Street view"),
    (["Hints", "Hint"], "Advice"),
    (["Orders"], "Worksheet"),
    ([first_order], "Street view"),
  ]

  for (buttons, panel) in steps {
    tab.resize(phone.width, phone.height)
    for button in buttons { tab.tap(button) }
    for (width, height) in phones {
      device = resize(tab, width, height)
      expect_in_sight(tab, device, panel)
      expect_header_in(tab, device)
    }
  }
}
