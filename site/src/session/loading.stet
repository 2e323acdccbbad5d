// Opens the puzzle that the address names.
import worker
import ../rules/cursor { Cursor }
import ../rules/levels { PuzzleId }
import ../rules/progress { Progress }
import ../rules/puzzle { Puzzle }
import ./address
import ./play
import ./saving
import ./selection

pub var puzzle_id = Progress {}.latest()
pub live sign_down = if play.current is none { none } else { @puzzle_id.sign_down }

// The last city that was made, with all its signs, so that a sign moves with no wait.
var last_made: (PuzzleId, Puzzle)? = none

// Marks are saved under the puzzle's name, so the game has just the signs that its name says.
tested claim if play.current is some(game) {
  game.puzzle.clues.signs.size + (if @sign_down is none { 0 } else { 1 })
      == @puzzle_id.level.sign_count
    and if @sign_down is some(lot) { not game.has_sign(lot.spot()) }
}

task load_puzzle {
  restart on address.requested

  id = address.requested else return address.redirect(saving.latest())
  keeps_selection = is_showing_city_of(id)
  @puzzle_id = id
  play.close()
  saving.save_opened(id)

  puzzle = (await make_puzzle(id)) else return address.redirect(id.ordinary())
  game = saving.game_for(id, puzzle)
  if not keeps_selection { selection.select(Cursor.starting(game)) }
  play.show_without_saving(game)
}

// It's the same city whichever of its signs is down.
fn is_showing_city_of(id: PuzzleId) -> Bool {
  play.current is not none and id.ordinary() == @puzzle_id.ordinary()
}

// Returns none if the id takes down a sign that can't come down.
fn make_puzzle(id: PuzzleId) -> Puzzle? {
  ordinary = await make_ordinary(id.ordinary())
  id.puzzle_from(ordinary)
}

// If the worker can't be loaded, as when the connection has gone, the page does the work itself.
fn make_ordinary(id: PuzzleId) -> Puzzle {
  if @last_made is some((made_id, made)) and made_id == id { return made }
  puzzle = (await worker.run(() => id.puzzle())) else id.puzzle()
  @last_made = (id, puzzle)
  puzzle
}
