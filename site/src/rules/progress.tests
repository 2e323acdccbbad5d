import ./samples { first_answer, first_game }

test "the page, and each level, opens on the puzzle that was opened last" (opened: List<PuzzleId>) {
  var progress = Progress {}
  for id in opened { progress.note_opened(id) }
  expect progress.latest() == (opened.last() else PuzzleId { level: :haze, number: 1 })
  expect progress.recent.size <= Level.all.size
  for level in Level.all {
    expect progress.latest_at(level)
      == (opened.last_where(id => id.level == level) else PuzzleId { level, number: 1 })
  }
}

test "a tab that missed the win can't cross out an order on the solved puzzle" {
  (id, blank) = (PuzzleId { level: :haze, number: 1 }, first_game())
  var won = copy blank, crossed = copy blank, progress = Progress {}
  for spot in grid.spots(4) { won.mark(spot, :firm(first_answer().at(spot))) }
  crossed.set_crossed(Crossing { street: :boulevard(3), order: [3, 1, 4, 2] }, true)
  _ = progress.note_step(id, Step { before: blank, after: won })
  expect progress.note_step(id, Step { before: blank, after: crossed }).after == won
}
