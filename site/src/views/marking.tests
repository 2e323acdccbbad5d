import test_tabs { BrowserTab, css }
import ../player { described, mark, open_orders, turn_to }

with test_tabs

fn along(tab: BrowserTab, boulevard: Str) -> List<Text> {
  ["1st", "2nd", "3rd", "4th"].map(avenue => described(tab, "{boulevard} & {avenue}"))
    + [described(tab, "Fog on {boulevard}")]
}

test "Mark these pencils what's still open, as one step, and is then off" {
  tab = open_orders("Dogwood")
  tab.press_in("Mark these", "enter")
  expect along(tab, "Dogwood")
    == ["sign 3", "maybe 1 or 4", "maybe 1, 2 or 4", "maybe 1, 2 or 4", "maybe 0, 1 or 2"]
  expect tab.is_disabled("Mark these") and tab.is_focused(css(".orders"))
  tab.click("Undo")
  expect along(tab, "Dogwood") == ["sign 3", "unmarked", "unmarked", "unmarked", "unmarked"]
}

test "it makes a street's only order firm, with Pencil on or off, and right or wrong" {
  set_time_limit(120s)
  tab = open_orders("Alder")
  mark(tab, "Fog on Alder", 0)
  if each(false, true) { tab.click("Pencil") }
  tab.click("Mark these")
  expect along(tab, "Alder") == ["height 4", "height 1", "height 2", "height 3", "depth 0"]
  tab.click("Restart")
  turn_to(tab, "Birch")
  tab.click("Mark these")
  expect along(tab, "Birch") == ["height 4", "sign 2", "height 3", "height 1", "depth 0"]
}

test "it leaves a spot blank that would get every value" {
  tab = open_orders("3rd")
  tab.click("Mark these")
  boulevards = ["Alder", "Birch", "Cedar", "Dogwood"]
  expect boulevards.map(it => described(tab, "{it} & 3rd"))
    == ["maybe 1 or 2", "maybe 1 or 3", "unmarked", "maybe 1, 2 or 4"]
  expect boulevards.map(it => described(tab, "Fog on {it}"))
    == ["maybe 0 or 1", "unmarked", "unmarked", "unmarked"]
}

test "it leaves out an order that's crossed out, which stays so after Undo" {
  tab = open_orders("Dogwood")
  tab.click("Cross out 3 1 2 4")
  tab.click("Mark these")
  expect along(tab, "Dogwood")
    == ["sign 3", "maybe 1 or 4", "maybe 1, 2 or 4", "maybe 1 or 2", "depth 2"]
  expect tab.is_visible("3 orders fit Dogwood")
  tab.click("Undo")
  expect tab.is_visible("4 orders fit Dogwood") and tab.texts(css(".orders s")) == ["3 1 2 4"]
}

test "it's off when all are crossed out, too many fit, or none does" {
  tab = open_orders("Dogwood")
  for order in ["3 1 2 4", "3 1 4 2", "3 4 1 2", "3 4 2 1"] {
    expect tab.is_enabled("Mark these")
    tab.click("Cross out {order}")
  }

  expect tab.is_disabled("Mark these")
  turn_to(tab, "Cedar")
  expect tab.is_disabled("Mark these")
  mark(tab, "Fog on Birch", 1)
  expect tab.is_disabled("Mark these")
}
