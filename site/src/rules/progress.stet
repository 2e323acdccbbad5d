// What's kept between visits. Puzzles are named by their codes.
import json { Json }
import ./game { Game, Mark }
import ./levels { Level, PuzzleId }
import ./grid { Spot }

pub data Progress {
  marks: Map<Text, List<Mark>> = Map(),
  solved: List<Text> = [],
  recent: List<Text> = [],  // The last puzzle that was opened at each level, newest first.
}

pub Progress is Json

pub fn Progress.note_opened(edit self, id: PuzzleId) {
  claim identical(self, Progress { ..old self, recent: @recent })

  @recent.retain(code => PuzzleId.from_code(code)?.level != id.level)
  @recent.insert(0, id.code())
}

// A game as it was, and as a player has changed it.
pub data Step { before: Game, after: Game } where before.puzzle == after.puzzle

// Takes a player's step in the saved game, which another tab may have changed since they saw it.
// Returns the step as it was taken there.
pub fn Progress.note_step(edit self, id: PuzzleId, step: Step) -> Step {
  claim identical(result.before, Game.resume(step.before.puzzle, (old self).marks_for(id)))
  claim @marks_for(id) == result.after.saved_marks()

  // A mark that the player hadn't seen is never lost. Every other spot gets theirs.
  claim every spot: Spot {
    if spot.is_in(step.before.size()) {
      found = result.before.marks.at(spot)
      was_seen = found == step.before.marks.at(spot)
      result.after.marks.at(spot) == if was_seen { step.after.marks.at(spot) } else { found }
    }
  }

  // Playing one puzzle never loses the marks on another, or a win.
  claim every other: PuzzleId {
    if other != id { @marks_for(other) == (old self).marks_for(other) }
  }

  claim every code in old @solved { @solved.has(code) }

  before = Game.resume(step.before.puzzle, @marks_for(id))
  after = step.after
  @marks[id.code()] = after.saved_marks()
  if after.is_won() and not @solved.has(id.code()) { @solved.push(id.code()) }
  Step { before, after }
}

pub fn Progress.marks_for(self, id: PuzzleId) -> List<Mark> { @marks.get(id.code()) else [] }

pub fn Progress.latest(self) -> PuzzleId {
  @recent_ids().first() else PuzzleId { level: :haze, number: 1 }
}

pub fn Progress.latest_at(self, level: Level) -> PuzzleId {
  @recent_ids().first_where(id => id.level == level) else PuzzleId { level, number: 1 }
}

fn Progress.recent_ids(self) -> List<PuzzleId> {
  @recent.filter_map(code => PuzzleId.from_code(code))
}
