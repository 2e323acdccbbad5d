// The game that's being played, and everything that changes it.
import worker
import ./rules/cursor { Cursor }
import ./rules/game { Game }
import ./rules/grid { Spot, Street }
import ./rules/levels { PuzzleId }

// This is none while the puzzle is being made.
pub var current: Game? = none
pub var selection = Cursor {}

task load_puzzle {
  id = PuzzleId { level: :haze, number: 1 }

  // If the worker can't be loaded, as when the connection has gone, the page does the work itself.
  puzzle = (await worker.run(() => id.puzzle())) else id.puzzle()
  @current = Game(puzzle)
}

pub fn pick(spot: Spot) { @selection = @selection.picked(spot) }

pub fn turn_to(street: Street) { @selection = @selection.turned_to(street) }
