import test_tabs { css, wait }
import ../player { open_game, open_solved_but, press_all, selected, turn_to }
import ../reader { Picture }

with test_tabs

// In a city of four, lots are 132 wide and 136.5 apart, and a storey is 22.4 high.
fn colors_across(board: Picture, row: Int, storeys_up: F64) -> List<Text> {
  y = 218.5 + 136.5 * F64(row) - 22.4 * storeys_up
  [119.5, 251.5, 383.5, 515.5].map(x => board.color(x, y))
}

test "the board draws each mark, sign and verdict in its place" {
  set_time_limit(120s)
  tab = open_game()
  tab.set_reduced_motion(each(false, true))
  press_all(tab, "1 right 2 right 4 right 3 right 1 down 0 down 3")
  wait(1s)
  board = Picture.of_board(tab)
  expect colors_across(board, 0, 3.6) == ["night", "night", "wall 4", "night"]
  expect colors_across(board, 0, 1.7) == ["night", "wall 2", "wall 4", "wall 3"]
  expect colors_across(board, 0, 0.8) == ["fog", "fog", "fog", "fog"]
  expect colors_across(board, 1, 0.8) == ["night", "wall 2", "night", "night"]
  expect colors_across(board, 2, 2.8)[0] == "fog" and colors_across(board, 2, 3.7)[0] == "night"

  // Birch & 2nd has a sign, which the player's 2 on Alder repeats. Their 3 repeats nothing.
  expect board.color(264.0, 291.0) == "lamp" and board.color(264.0, 154.0) == "wrong"
  expect board.color(528.0, 131.0) == "night"
  expect board.color(28.0, 162.0) == "wrong" and board.color(622.0, 162.0) == "right"
}

test "a click lands on what's drawn under it, even on a phone" {
  tab = open_game()
  tab.resize(390, 800)
  scale = tab.bounding_box(css(".board")).width / 740.0
  for (x, y, spot) in [(278.0, 291.0, "Birch & 2nd"), (698.0, 600.0, "Fog on Dogwood")] {
    tab.point_at(css(".board"), x * scale, y * scale)
    tab.pointer_down()
    tab.pointer_up()
    expect selected(tab) == spot
  }

  expect not tab.overflows_horizontally(css("html"))
}

test "a pencil mark is struck out for as long as its height is used" {
  tab = open_game()
  board = Picture.of_board(tab)
  press_all(tab, "p 1 p right 1")
  wait(400ms)
  expect board.color(139.0, 159.2) == "wrong"
  tab.press("backspace")
  wait(400ms)
  expect board.color(139.0, 159.2) == "night"
}

test "on a solved board, the selected avenue is lit from end to end" {
  set_time_limit(120s)
  tab = open_solved_but([])
  board = Picture.of_board(tab)
  [unlit, lit] = ["1st", "3rd"].map(avenue => {
    turn_to(tab, avenue)
    wait(400ms)

    // These are beside each of 3rd Avenue's counts, and in the sky of each of its lots.
    [50.0, 110.0, 246.0, 383.0, 520.0, 667.0].map(y => board.pixel(356.0, y))
  }) else panic("two avenues were selected")

  for at, light in lit { expect light.b > unlit[at].b + 10 }
}
