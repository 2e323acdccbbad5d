// The game that's being played, and everything that changes it.
import router
import storage
import worker
import extra/undo
import ./rules/cursor { Cursor }
import ./rules/game { Crossing, Game, Mark }
import ./rules/grid { Spot }
import ./rules/levels { Level, PuzzleId }
import ./rules/marking { with_orders_marked }
import ./rules/progress { Progress, Step }
import ./rules/puzzle { Puzzle }
import ./session/interruptions { interrupt }
import ./session/panels
import ./session/selection

pub var puzzle_id = Progress {}.latest()

// The open city with all its signs. It's kept so that a sign comes down or goes back with no wait.
var ordinary: Puzzle? = none

// This is none while the puzzle is being made.
pub var current: Game? = none
pub var is_pencil = false
var history = undo.History<Game>.new()

pub live sign_down = if @current is none { none } else { @puzzle_id.sign_down }
pub live solved_count = @saved.value.solved.size
pub live can_undo = @history.can_undo()
pub live can_redo = @history.can_redo()

live saved = storage.slot("progress", Progress {}, on.outside_change: adopt_saved_marks())
live requested_id = PuzzleId.from_code(router.query("puzzle") else "")

// Marks are saved under the puzzle's name, so the game has just the signs that its name says.
tested claim if @current is some(game) {
  game.puzzle.clues.signs.size + (if @sign_down is none { 0 } else { 1 })
      == @puzzle_id.level.sign_count
    and if @sign_down is some(lot) { not game.has_sign(lot.spot()) }
}

// The address says which puzzle is open, so that Back works and any puzzle can be sent as a link.
task load_puzzle {
  restart on @requested_id

  id = @requested_id else return redirect(@saved.value.latest())
  if id.ordinary() != @puzzle_id.ordinary() { @ordinary = none }
  stays_in_city = @ordinary is not none and @current is not none
  @puzzle_id = id
  show(none)
  @history.clear()
  @saved.change(progress => progress.note_opened(id))

  with_signs = @ordinary else await make_puzzle(id.ordinary())
  @ordinary = with_signs
  puzzle = id.puzzle_from(with_signs) else return redirect(id.ordinary())
  game = @saved.value.game_for(id, puzzle)
  if not stays_in_city { selection.select(Cursor.starting(game)) }
  show(game)
}

// If the worker can't be loaded, as when the connection has gone, the page does the work itself.
fn make_puzzle(id: PuzzleId) -> Puzzle { (await worker.run(() => id.puzzle())) else id.puzzle() }

fn redirect(id: PuzzleId) { router.replace("?puzzle={id.code()}") }

// Takes up another tab's marks and crossings here. Undo would erase those, so its history goes.
fn adopt_saved_marks() {
  game = @current else return
  theirs = @saved.value.game_for(@puzzle_id, game.puzzle)
  if theirs == game { return }
  @history.clear()
  show(theirs)
}

pub fn open(id: PuzzleId) { router.push("?puzzle={id.code()}") }

pub fn open_level(level: Level) {
  if level != @puzzle_id.level { open(@saved.value.latest_at(level)) }
}

// The page isn't scrolled, which would bring another control under the pointer.
pub fn move_sign(id: PuzzleId) { router.step("?puzzle={id.code()}") }

pub fn put_sign_back() {
  lot = @sign_down else return
  selection.select(Cursor { ..selection.cursor, spot: lot.spot() })
  move_sign(@puzzle_id.ordinary())
}

pub fn toggle_pencil() { @is_pencil = not @is_pencil }

pub fn enter(value: Int) {
  game = @current else return
  spot = selection.cursor.spot
  make_marks([
    (spot, if @is_pencil { game.marks.at(spot).with_pencil(value) } else { :firm(value) }),
  ])
}

pub fn erase() { make_marks([(selection.cursor.spot, :blank)]) }

// A solved puzzle takes no marks, so that a stray key can't spoil it.
pub fn make_marks(marks: [(Spot, Mark)]) {
  var game = copy @current else return
  if game.is_won() { return }
  for (spot, mark) in marks { game.mark(spot, mark) }
  take_step(game)
}

pub fn set_crossed(crossing: Crossing, is_crossed: Bool) {
  var game = copy @current else return
  game.set_crossed(crossing, is_crossed)
  take_step(game)
}

pub fn mark_orders() {
  take_step(with_orders_marked(@current else return, selection.cursor.street()))
}

pub fn start_over() {
  game = @current else return
  take_step(Game(game.puzzle))
}

fn take_step(next: Game) {
  game = @current else return
  if next == game { return }
  @history.record(game)
  keep(next)
}

pub fn step_back() {
  var game = copy @current else return
  if @history.undo(edit game) { keep(game) }
}

pub fn step_forward() {
  var game = copy @current else return
  if @history.redo(edit game) { keep(game) }
}

fn keep(game: Game) {
  id = @puzzle_id
  step = Step { before: @current else return, after: game }
  taken = @saved.change(progress => progress.note_step(id, step))

  // A tab that's frozen can miss another's marks. Undo may then go back only as far as those.
  if taken.before != step.before {
    @history.clear()
    if taken.after != taken.before { @history.record(taken.before) }
  }

  show(taken.after)
}

fn show(take game: Game?) {
  panels.follow_game(game)
  @current = game
  interrupt(:game_changed)
}
