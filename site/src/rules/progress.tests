test "the page, and each level, opens on the puzzle that was opened last" (opened: List<PuzzleId>) {
  var progress = Progress {}
  for id in opened { progress.note_opened(id) }
  expect progress.latest() == (opened.last() else PuzzleId { level: :haze, number: 1 })
  expect progress.recent.size <= Level.all.size
  for level in Level.all {
    expect progress.latest_at(level).number
      == (opened.last_where(id => id.level == level)?.number else 1)
  }
}
