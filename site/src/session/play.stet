// The game that's being played, the steps that change it, and their history.
import extra/undo
import ../rules/game { Crossing, Game, Mark }
import ../rules/grid { Spot }
import ../rules/marking { with_orders_marked }
import ../rules/progress { Step }
import ./interruptions { interrupt }
import ./loading
import ./panels
import ./saving
import ./selection

// This is none while the puzzle is being made.
pub var current: Game? = none
pub var is_pencil = false
var history = undo.History<Game>.new()

pub live can_undo = @history.can_undo()
pub live can_redo = @history.can_redo()

pub fn toggle_pencil() { @is_pencil = not @is_pencil }

pub fn enter(value: Int) {
  game = @current else return
  spot = selection.cursor.spot
  make_marks([
    (spot, if @is_pencil { game.marks.at(spot).with_pencil(value) } else { :firm(value) }),
  ])
}

pub fn erase() { make_marks([(selection.cursor.spot, :blank)]) }

// A solved puzzle takes no marks, so that a stray key can't spoil it.
pub fn make_marks(marks: [(Spot, Mark)]) {
  var game = copy @current else return
  if game.is_won() { return }
  for (spot, mark) in marks { game.mark(spot, mark) }
  save_undoable(game)
}

pub fn set_crossed(crossing: Crossing, is_crossed: Bool) {
  var game = copy @current else return
  game.set_crossed(crossing, is_crossed)
  save_undoable(game)
}

pub fn mark_orders() {
  save_undoable(with_orders_marked(@current else return, selection.cursor.street()))
}

pub fn start_over() {
  game = @current else return
  save_undoable(Game(game.puzzle))
}

// Saves the game as one step for Undo, unless nothing has changed.
fn save_undoable(next: Game) {
  game = @current else return
  if next == game { return }
  @history.record(game)
  save_and_show(next)
}

pub fn step_back() {
  var game = copy @current else return
  if @history.undo(edit game) { save_and_show(game) }
}

pub fn step_forward() {
  var game = copy @current else return
  if @history.redo(edit game) { save_and_show(game) }
}

fn save_and_show(game: Game) {
  step = Step { before: @current else return, after: game }
  taken = saving.save_step(loading.puzzle_id, step)

  // A tab that's frozen can miss another's marks. Undo may then go back only as far as those.
  if taken.before != step.before {
    @history.clear()
    if taken.after != taken.before { @history.record(taken.before) }
  }

  show_without_saving(taken.after)
}

// Takes up another tab's marks and crossings here. Undo would erase those, so its history goes.
pub fn adopt_saved_game() {
  game = @current else return
  theirs = saving.game_for(loading.puzzle_id, game.puzzle)
  if theirs == game { return }
  @history.clear()
  show_without_saving(theirs)
}

pub fn close() {
  @history.clear()
  show_without_saving(none)
}

pub fn show_without_saving(take game: Game?) {
  panels.follow_game(game)
  @current = game
  interrupt(:game_changed)
}
