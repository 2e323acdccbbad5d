// What has to be in sight in a window that's laid out as a phone's.
import test_tabs { BoundingBox, BrowserTab, css }
import ./player { Device, narrow_window }

pub fn holds(outer: BoundingBox, inner: BoundingBox) -> Bool {
  outer.x <= inner.x
    and inner.x + inner.width <= outer.x + outer.width
    and outer.y <= inner.y
    and inner.y + inner.height <= outer.y + outer.height
}

// Each of these is whole in the window, and none covers another.
pub fn expect_apart_in(device: Device, parts: [BoundingBox]) {
  window = BoundingBox { x: 0.0, y: 0.0, width: F64(device.width), height: F64(device.height) }
  for at, part in parts {
    expect holds(window, part) and not parts[0..at].any(it => it.overlaps(part))
  }
}

// The page can't be scrolled, and shows the whole board, the header, the switcher and this panel.
pub fn expect_in_sight(tab: BrowserTab, device: Device, panel_name: Str) {
  page = tab.bounding_box(css(".page"))
  expect_apart_in(device, [page])
  tab.scroll_by(css(".board"), 300.0, 300.0)
  expect tab.bounding_box(css(".page")) == page and page.y == 0.0
  expect not tab.overflows_horizontally(css("html"))

  panel = ".panel[aria-label='{panel_name}']"
  parts = [".page > header", ".board", panel, ".switcher"].map(it => tab.bounding_box(css(it)))
  expect_apart_in(device, parts)
  (board, edge) = (parts[1], parts[2])
  is_sideways = device.width > device.height
  expect if is_sideways { board.width >= 280.0 } else { parts == parts.sorted_by(it => it.y) }

  // A list of orders or the advice's words may run on, and scroll inside the panel.
  scrolling = ".orders ul *, .advice [role=status] *"
  expect_inside(tab, edge, "{panel} :is(button, div, h2, p, ul):not(.picture, {scrolling})")
  if panel_name == "Street view" {
    picture = tab.bounding_box(css(".picture"))
    sky = if is_sideways { 0.0 } else { 0.16 * picture.height }  // It's cropped.
    expect holds(edge, BoundingBox { ..picture, y: picture.y + sky, height: picture.height - sky })
  }

  // This window has room for a large board, and for all that's in a panel.
  if device == narrow_window {
    expect board.width > 360.0
    expect_inside(tab, edge, "{panel} :is(button, canvas, h2, li, p)")
  }
}

fn expect_inside(tab: BrowserTab, edge: BoundingBox, selector: Str) {
  expect tab.bounding_boxes(css(selector)).filter(it => it.height > 0.0 and not holds(edge, it))
    == []
}
