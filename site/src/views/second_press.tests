// A sign's button goes once it's been pressed, so a second press lands on whatever is there next.
import test_tabs { BoundingBox, BrowserTab, css, wait }
import ../player { Hand, described, laptop, mark, open_game, phone, solve_second, turn_to, visit }

with test_tabs

// How far along the button it's pressed, and how long the second press comes after the first.
const ways = [(0.5, 700ms), (0.06, 150ms), (0.94, 150ms), (0.06, 3s), (0.94, 3s)]

// Presses whatever is at a point of the window.
fn press_at(tab: BrowserTab, hand: Hand, x: F64, y: F64) {
  page = tab.bounding_box(css("html"))
  if hand == :mouse {
    tab.point_at(css("html"), x - page.x, y - page.y)
    tab.pointer_down()
    tab.pointer_up()
  } else {
    tab.finger_down(css("html"), x - page.x, y - page.y)
    tab.finger_up()
  }
}

fn press_twice(tab: BrowserTab, hand: Hand, label: Str, along: F64, gap: Duration) {
  button = tab.bounding_box(label)
  for pause in [1s, gap] {
    wait(pause)
    press_at(tab, hand, button.x + along * button.width, button.y + button.height / 2.0)
  }
}

test "two presses on Put the sign back leave the ordinary puzzle's mark and crossing" {
  set_time_limit(240s)
  device = each(laptop, phone)
  tab = open_game(address: "/?puzzle=haze-1", device: device)
  mark(tab, "Alder & 1st", 1)
  turn_to(tab, "Dogwood")
  tab.press("o")
  tab.click("Cross out 3 1 2 4")
  tab.press("o")
  for (along, gap) in ways {
    tab.click("Dogwood & 1st")
    tab.click("Take it down")
    press_twice(tab, device.hand, "Put the sign back", along, gap)
    visit(tab, "haze-1")
    expect described(tab, "Alder & 1st") == "height 1"
    turn_to(tab, "Dogwood")
    tab.press("o")
    expect tab.texts(css(".orders s")) == ["3 1 2 4"]
    tab.press("o")
  }
}

test "two presses on Take it down leave the harder puzzle's mark, and Restart still doesn't ask" {
  set_time_limit(240s)
  device = each(laptop, phone)
  tab = open_game(address: "/?puzzle=haze-1-d1", device: device)
  mark(tab, "Dogwood & 1st", 3)
  for (along, gap) in ways {
    tab.click("Put the sign back")
    press_twice(tab, device.hand, "Take it down", along, gap)
    visit(tab, "haze-1-d1")
    expect described(tab, "Dogwood & 1st") == "height 3"
    expect tab.count(css(".board [aria-description=unmarked]")) == 18
  }

  tab.click("Restart")
  expect described(tab, "Dogwood & 1st") == "unmarked"
  tab.click("Undo")
  expect described(tab, "Dogwood & 1st") == "height 3"
}

test "a double click on either button changes no mark, and doesn't leave the focus on Restart" {
  tab = open_game()
  mark(tab, "Alder & 1st", 1)
  tab.click("Dogwood & 1st")
  if each(false, true) { tab.double_click("Take it down") } else { tab.click("Take it down") }
  expect described(tab, "Dogwood & 1st") == "unmarked"
  wait(1s)
  tab.double_click("Put the sign back")
  expect tab.address() == "/?puzzle=haze-1" and described(tab, "Alder & 1st") == "height 1"
  expect not tab.is_focused("Restart")
}

// Presses a sign's button, and finds no control in any part of its place but the one that undoes
// it.
fn expect_place_kept(tab: BrowserTab, hand: Hand, label: Str) {
  wait(1s)
  tab.hover(label)  // This scrolls to it, if it has to.
  (button, address) = (tab.bounding_box(label), tab.address())
  is_scrolled = tab.bounding_box(css("html")).y < 0.0
  tab.click(label)
  expect tab.address() != address

  // A page that gets shorter may lose its scroll bar, which a test's browser hasn't got. If it was
  // scrolled it also slips down, and "Orders" is just above.
  bar = if hand == :mouse { 17.0 } else { 0.0 }
  place = BoundingBox { ..button, x: button.x - bar, width: button.width + bar }
  allowed = if is_scrolled { ".sign-button, .orders-button" } else { ".sign-button" }
  others = tab.bounding_boxes(css("button:not({allowed}), .grip"))
  expect others.filter(it => it.overlaps(place)) == []
}

// What may have moved the keypad, or may move it when the other puzzle opens.
type Setting = plain | hint | trial | solved

test "in any window, no other control takes the place of a sign's button" {
  set_time_limit(240s)
  setting = each(Setting.plain, Setting.hint, Setting.trial, Setting.solved)
  device = each(laptop, phone)
  tab = open_game(address: "/?puzzle=haze-2", device: device)
  if setting == :solved { solve_second(tab) }

  windows = match device.hand {
    :mouse => [(1280, 800), (1600, 950), (1024, 520), (800, 600)]
    :finger => [(390, 700), (360, 640), (768, 1024), (844, 390)]
  }

  for (width, height) in windows {
    tab.resize(width, height)
    for label in ["Take it down", "Put the sign back"] {
      if setting == :hint { tab.press("h") }
      tab.click("Cedar & 4th")
      if setting == :trial {
        turn_to(tab, "Cedar")
        tab.press("o")
        if not tab.is_visible(css(".orders")) { tab.press("o") }
        tab.click(css(".orders li:first-child .order"))
      }

      if tab.is_visible("Keypad") { tab.click("Keypad") }
      expect_place_kept(tab, device.hand, label)
    }
  }
}
