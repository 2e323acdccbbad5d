import test_tabs { BrowserTab, css, wait }
import ../player { color_name, open_game, open_solved_but, press_all, selected, turn_to }

with test_tabs

fn color(tab: BrowserTab, x: F64, y: F64) -> Text {
  color_name(tab, css(".board canvas"), 740.0, x, y)
}

// In a city of four, lots are 132 wide and 136.5 apart, and a storey is 22.4 high.
fn colors_across(tab: BrowserTab, row: Int, storeys_up: F64) -> List<Text> {
  y = 218.5 + 136.5 * F64(row) - 22.4 * storeys_up
  [119.5, 251.5, 383.5, 515.5].map(x => color(tab, x, y))
}

test "the board draws each mark, sign and verdict in its place" {
  set_time_limit(120s)
  tab = open_game()
  tab.set_reduced_motion(each(false, true))
  press_all(tab, "1 right 2 right 4 right 3 right 1 down 0 down 3")
  wait(1s)
  expect colors_across(tab, 0, 3.6) == ["night", "night", "wall 4", "night"]
  expect colors_across(tab, 0, 1.7) == ["night", "wall 2", "wall 4", "wall 3"]
  expect colors_across(tab, 0, 0.8) == ["fog", "fog", "fog", "fog"]
  expect colors_across(tab, 1, 0.8) == ["night", "wall 2", "night", "night"]
  expect colors_across(tab, 2, 2.8)[0] == "fog" and colors_across(tab, 2, 3.7)[0] == "night"

  // Birch & 2nd has a sign, which the player's 2 on Alder repeats. Their 3 repeats nothing.
  expect color(tab, 264.0, 291.0) == "lamp" and color(tab, 264.0, 154.0) == "wrong"
  expect color(tab, 528.0, 131.0) == "night"
  expect color(tab, 28.0, 162.0) == "wrong" and color(tab, 622.0, 162.0) == "right"
}

test "a click lands on what's drawn under it, even on a phone" {
  tab = open_game()
  tab.resize(390, 800)
  scale = tab.bounding_box(css(".board")).width / 740.0
  for (x, y, spot) in [(278.0, 291.0, "Birch & 2nd"), (698.0, 600.0, "Fog on Dogwood")] {
    tab.point_at(css(".board"), x * scale, y * scale)
    tab.pointer_down()
    tab.pointer_up()
    expect selected(tab) == spot
  }

  expect not tab.overflows_horizontally(css("html"))
}

test "a pencil mark is struck out for as long as its height is used" {
  tab = open_game()
  press_all(tab, "p 1 p right 1")
  wait(400ms)
  expect color(tab, 139.0, 159.2) == "wrong"
  tab.press("backspace")
  wait(400ms)
  expect color(tab, 139.0, 159.2) == "night"
}

// A few pixels of the digit that's drawn at a point, which tell it from other digits in any font.
fn digit_at(tab: BrowserTab, x: F64, y: F64) -> List<Int> {
  [-7.0, -3.0, 0.0, 3.0, 7.0].map(
    down => tab.color_at(css(".board canvas"), x + 3.5, y + down + 0.5).r
  )
}

test "the avenues' counts are drawn alike just where they're the same number" {
  tab = open_game()
  tab.resize(1280, 796)  // At this size, the board has one pixel for each unit of its layout.
  wait(400ms)
  drawn = [50.0, 667.0].flat_map(y => [146.0, 278.0, 410.0, 542.0].map(x => digit_at(tab, x, y)))
  counts = [1, 1, 3, 2, 2, 1, 1, 1]
  expect drawn.map(digit => drawn.find(digit)) == counts.map(count => counts.find(count))
}

test "on a solved board, the selected avenue is lit from end to end" {
  set_time_limit(120s)
  tab = open_solved_but([])
  scale = tab.bounding_box(css(".board")).width / 740.0
  [unlit, lit] = ["1st", "3rd"].map(avenue => {
    turn_to(tab, avenue)
    wait(400ms)

    // These are beside each of 3rd Avenue's counts, and in the sky of each of its lots.
    [50.0, 110.0, 246.0, 383.0, 520.0, 667.0].map(
      y => tab.color_at(css(".board canvas"), 356.0 * scale, y * scale)
    )
  }) else panic("two avenues were selected")

  for at, light in lit { expect light.b > unlit[at].b + 10 }
}
