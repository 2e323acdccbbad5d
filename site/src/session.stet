// The game that's being played, and everything that changes it.
import worker
import extra/undo
import ./rules/cursor { Cursor }
import ./rules/game { Game, Mark }
import ./rules/grid { Spot, Street }
import ./rules/levels { PuzzleId }

// This is none while the puzzle is being made.
pub var current: Game? = none
pub var selection = Cursor {}
pub var is_pencil = false
var history = undo.History<Game>.new()

pub live can_undo = @history.can_undo()
pub live can_redo = @history.can_redo()

task load_puzzle {
  id = PuzzleId { level: :haze, number: 1 }

  // If the worker can't be loaded, as when the connection has gone, the page does the work itself.
  puzzle = (await worker.run(() => id.puzzle())) else id.puzzle()
  @current = Game(puzzle)
}

pub fn pick(spot: Spot) { @selection = @selection.picked(spot) }

pub fn turn_to(street: Street) { @selection = @selection.turned_to(street) }

pub fn move_selection(down: i8, east: i8) {
  game = @current else return
  @selection = @selection.moved(down, east, game.size())
}

pub fn toggle_pencil() { @is_pencil = not @is_pencil }

pub fn enter(value: Int) {
  game = @current else return
  spot = @selection.spot
  make_marks([
    (spot, if @is_pencil { game.marks.at(spot).with_pencil(value) } else { :firm(value) }),
  ])
}

pub fn erase() { make_marks([(@selection.spot, :blank)]) }

// A solved puzzle takes no marks, so that a stray key can't spoil it.
fn make_marks(marks: [(Spot, Mark)]) {
  var game = copy @current else return
  if game.is_won() { return }
  for (spot, mark) in marks { game.mark(spot, mark) }
  take_step(game)
}

pub fn start_over() {
  game = @current else return
  take_step(Game(game.puzzle))
}

fn take_step(next: Game) {
  game = @current else return
  if next == game { return }
  @history.record(game)
  show(next)
}

pub fn step_back() {
  var game = copy @current else return
  if @history.undo(edit game) { show(game) }
}

pub fn step_forward() {
  var game = copy @current else return
  if @history.redo(edit game) { show(game) }
}

fn show(game: Game) { @current = game }
