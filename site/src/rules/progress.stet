// What's kept between visits. Puzzles are named by their codes.
import json { Json }
import ./game { Crossing, Game, Mark }
import ./levels { Level, PuzzleId }
import ./grid { Spot }
import ./puzzle { Puzzle }

pub data Progress {
  marks: Map<Text, List<Mark>> = Map(),
  crossings: Map<Text, List<Crossing>> = Map(),
  solved: List<Text> = [],
  recent: List<Text> = [],  // The last puzzle that was opened at each level, newest first.
}

pub Progress is Json

pub fn Progress.note_opened(edit self, id: PuzzleId) {
  claim identical(self, Progress { ..old self, recent: @recent })

  @recent.retain(code => PuzzleId.from_code(code)?.level != id.level)
  @recent.insert(0, id.code())
}

// A game as it was, and as a player has changed it.
pub data Step { before: Game, after: Game } where before.puzzle == after.puzzle

// A mark that the player hadn't seen is never lost. Every other spot gets theirs.
spec fn Step.is_taken_at(self, spot: Spot, found: Game, left: Game) -> Bool {
  was_seen = found.marks.at(spot) == @before.marks.at(spot)
  left.marks.at(spot) == if was_seen { @after.marks.at(spot) } else { found.marks.at(spot) }
}

// The same goes for crossings, except that a puzzle which is solved, and stays so, takes none.
spec fn Step.is_taken_for(self, crossing: Crossing, found: Game, left: Game) -> Bool {
  was_seen = found.crossings.has(crossing) == @before.crossings.has(crossing)
  stays_won = found.is_won() and left.is_won()
  left.crossings.has(crossing)
    == if was_seen and not stays_won {
      @after.crossings.has(crossing)
    } else {
      found.crossings.has(crossing)
    }
}

fn Step.taken_in(self, found: Game) -> Game {
  proved require found.puzzle == @before.puzzle
  claim identical(result.puzzle, found.puzzle)
  claim every spot in grid.spots(found.size()) { @is_taken_at(spot, found, result) }
  claim every crossing: Crossing { @is_taken_for(crossing, found, result) }

  var game = copy found
  spots = grid.spots(found.size())
  for at, spot in spots {
    invariant identical(game.puzzle, found.puzzle)
    invariant every done in spots[..at] { @is_taken_at(done, found, game) }

    mark = found.marks.at(spot)
    game.mark(spot, if mark == @before.marks.at(spot) { @after.marks.at(spot) } else { mark })
  }

  if not (found.is_won() and game.is_won()) { game.cross_like(@before, @after) }
  game
}

// Takes a player's step in the saved game, which another tab may have changed since they saw it.
// Returns the step as it was taken there.
pub fn Progress.note_step(edit self, id: PuzzleId, step: Step) -> Step {
  claim identical(
    result.before,
    Game.resume(step.before.puzzle, (old self).marks_for(id), (old self).crossings_for(id)),
  )
  claim @marks_for(id) == result.after.saved_marks()
  claim every spot: Spot {
    if spot.is_in(step.before.size()) { step.is_taken_at(spot, result.before, result.after) }
  }

  claim @crossings_for(id) == result.after.saved_crossings()
  claim every crossing: Crossing { step.is_taken_for(crossing, result.before, result.after) }

  // Playing one puzzle never loses the marks or crossings on another, or a win.
  claim every other: PuzzleId {
    if other != id {
      @marks_for(other) == (old self).marks_for(other)
        and @crossings_for(other) == (old self).crossings_for(other)
    }
  }

  claim every code in old @solved { @solved.has(code) }

  // Nor does it win another, such as the same city with or without a sign.
  claim every other: PuzzleId {
    if other != id { @solved.has(other.code()) == (old @solved).has(other.code()) }
  }

  // A puzzle counts as solved just when it's been won, and only once.
  spec was_solved = (old @solved).has(id.code())
  claim @solved.has(id.code()) == (was_solved or result.after.is_won())
  claim @solved.size
    == (old @solved).size + (if result.after.is_won() and not was_solved { 1 } else { 0 })

  before = @game_for(id, step.before.puzzle)
  after = step.taken_in(before)
  @marks[id.code()] = after.saved_marks()
  @crossings[id.code()] = after.saved_crossings()
  if after.is_won() and not @solved.has(id.code()) { @solved.push(id.code()) }
  Step { before, after }
}

fn Progress.marks_for(self, id: PuzzleId) -> List<Mark> { @marks.get(id.code()) else [] }

fn Progress.crossings_for(self, id: PuzzleId) -> List<Crossing> {
  @crossings.get(id.code()) else []
}

pub fn Progress.game_for(self, id: PuzzleId, take puzzle: Puzzle) -> Game {
  Game.resume(puzzle, @marks_for(id), @crossings_for(id))
}

pub fn Progress.latest(self) -> PuzzleId {
  @recent_ids().first() else PuzzleId { level: :haze, number: 1 }
}

pub fn Progress.latest_at(self, level: Level) -> PuzzleId {
  @recent_ids().first_where(id => id.level == level) else PuzzleId { level, number: 1 }
}

fn Progress.recent_ids(self) -> List<PuzzleId> {
  @recent.filter_map(code => PuzzleId.from_code(code))
}
