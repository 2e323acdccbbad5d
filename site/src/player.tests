// What the page's tests do again and again. The first puzzle is drawn out in rules/samples.tests.
import test_tabs { BrowserTab, becomes_true, css, open_tab }

pub fn open_game(address: Str = "/") -> BrowserTab {
  tab = open_tab(address)
  tab.set_frame_rate(5)
  wait_for_board(tab)
  tab
}

pub fn wait_for_board(tab: BrowserTab) {
  expect becomes_true(10s, () => tab.is_visible(css(".board")))
}

// What a screen reader is told of a spot or a count.
pub fn described(tab: BrowserTab, target: Str) -> Text {
  tab.attribute(target, "aria-description") else ""
}

pub fn selected(tab: BrowserTab) -> Text { tab.name_of(css(".board [aria-current=true]")) }

pub fn mark(tab: BrowserTab, spot: Str, value: Int) {
  if selected(tab) != spot { tab.click(spot) }
  tab.press("{value}")
}
