import ./samples { first_game }

test "the view follows the marks, and not the answer" {
  var game = first_game()
  for column, height in [2, 1, 3, 4] { game.mark(:roof(0, column), :firm(height)) }
  expect look(game, :boulevard(0), :start) == Outlook { seen: [0, 2, 3], wanted: 1, verdict: :open }

  game.mark(:fog(0), :firm(2))
  expect look(game, :boulevard(0), :finish) == Outlook { seen: [3], wanted: 2, verdict: :missed }

  expect look(game, :boulevard(0), :start).verdict == :missed
  game.mark(:fog(0), :firm(3))
  expect look(game, :boulevard(0), :start).verdict == :met
}

test "an avenue's count is open until every bank of fog is marked" {
  var game = first_game()
  for row, height in [2, 3, 1, 4] { game.mark(:roof(row, 2), :firm(height)) }
  for row, depth in [2, 0, 0] { game.mark(:fog(row), :firm(depth)) }
  expect look(game, :avenue(2), :start) is Outlook { seen: [1, 3], wanted: 3, verdict: :open, .. }
  game.mark(:fog(3), :firm(0))
  expect look(game, :avenue(2), :start).verdict == :missed
}

test "an empty lot isn't counted, and blocks nothing" {
  var game = first_game()
  game.mark(:roof(1, 0), :pencil([4]))
  expect look(game, :boulevard(1), each(End.start, End.finish)).seen == [1]
}
