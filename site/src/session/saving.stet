// The progress that the browser keeps, and that all of its tabs share.
import storage
import ../rules/game { Game }
import ../rules/levels { Level, PuzzleId }
import ../rules/progress { Progress, Step }
import ../rules/puzzle { Puzzle }
import ./play

live slot = storage.slot("progress", Progress {}, on.outside_change: play.adopt_saved_game())

pub live solved_count = @slot.value.solved.size

pub fn latest() -> PuzzleId { @slot.value.latest() }

pub fn latest_at(level: Level) -> PuzzleId { @slot.value.latest_at(level) }

pub fn game_for(id: PuzzleId, take puzzle: Puzzle) -> Game { @slot.value.game_for(id, puzzle) }

pub fn save_opened(id: PuzzleId) { @slot.change(progress => progress.note_opened(id)) }

// Returns the step as it was taken in the saved game, which another tab may have changed.
pub fn save_step(id: PuzzleId, step: Step) -> Step {
  @slot.change(progress => progress.note_step(id, step))
}
