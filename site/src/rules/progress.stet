// What's kept between visits. Puzzles are named by their codes.
import json { Json }
import ./game { Game, Mark }
import ./levels { Level, PuzzleId }

pub data Progress {
  marks: Map<Text, List<Mark>> = Map(),
  solved: List<Text> = [],
  recent: List<Text> = [],  // The last puzzle that was opened at each level, newest first.
}

pub Progress is Json

pub fn Progress.note_opened(edit self, id: PuzzleId) {
  claim identical(self, Progress { ..old self, recent: @recent })

  @recent.retain(code => PuzzleId.from_code(code)?.level != id.level)
  @recent.insert(0, id.code())
}

pub fn Progress.note_game(edit self, id: PuzzleId, game: Game) {
  claim @marks_for(id) == game.saved_marks()

  // Playing one puzzle never loses the marks on another, or a win.
  claim every other: PuzzleId {
    if other != id { @marks_for(other) == (old self).marks_for(other) }
  }

  claim every code in old @solved { @solved.has(code) }

  @marks[id.code()] = game.saved_marks()
  if game.is_won() and not @solved.has(id.code()) { @solved.push(id.code()) }
}

pub fn Progress.marks_for(self, id: PuzzleId) -> List<Mark> { @marks.get(id.code()) else [] }

pub fn Progress.latest(self) -> PuzzleId {
  @recent_ids().first() else PuzzleId { level: :haze, number: 1 }
}

pub fn Progress.latest_at(self, level: Level) -> PuzzleId {
  @recent_ids().first_where(id => id.level == level) else PuzzleId { level, number: 1 }
}

fn Progress.recent_ids(self) -> List<PuzzleId> {
  @recent.filter_map(code => PuzzleId.from_code(code))
}
