// The selected spot and street, and how the focus stays with them.
//
// A number marks the selected spot, so no other spot may have the focus. There are two halves to
// that: `note_focus` selects a spot that gets the focus, and `carry_focus` takes the focus along
// when the selection moves.
import browser
import ../rules/cursor { Cursor }
import ../rules/grid { Spot, Street }
import ./interruptions { interrupt }
import ./play

pub var cursor = Cursor {}
var awaits_first_click = false  // The selected spot has had only the focus so far.

tested claim if play.current is some(game) { @cursor.spot.is_in(game.size()) }

pub fn select(next: Cursor) {
  interrupt(if next == @cursor { :selected_again } else { :selection_changed })
  @cursor = next
  @awaits_first_click = false
}

pub fn turn_to(street: Street) { select(@cursor.turned_to(street)) }

// The arrow keys bring the focus to the board, from wherever it is.
pub fn move(down: i8, east: i8) {
  game = play.current else return
  select(@cursor.moved(down, east, game.size()))
  focus()
}

pub fn note_focus(spot: Spot) {
  if spot == @cursor.spot { return }
  select(@cursor.picked(spot))
  @awaits_first_click = true
}

// Picking the selected lot turns the corner. But a press gives the focus before it clicks, and the
// two together are only one pick.
pub fn note_click(spot: Spot) {
  is_picked = @awaits_first_click and spot == @cursor.spot
  select(if is_picked { @cursor } else { @cursor.picked(spot) })
}

// A focus that isn't on one of the board's spots stays where it is.
task carry_focus {
  restart on @cursor.spot

  if document.query_selector(".board [aria-current]:focus") is not none { focus() }
}

pub fn focus() { Window.focus(spot_id(@cursor.spot)) }

// The id of a spot's button on the board.
pub fn spot_id(spot: Spot) -> HtmlName {
  match spot {
    :roof(row, column) => "roof-{row}-{column}"
    :fog(row) => "fog-{row}"
  }
}
