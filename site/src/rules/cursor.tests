test "picking a building again turns the corner, and picking another keeps the direction" {
  once = Cursor {}.picked(:roof(2, 1))
  expect once.street() == :boulevard(2)
  twice = once.picked(:roof(2, 1))
  expect twice.street() == :avenue(1)
  expect twice.picked(:roof(0, 3)).street() == :avenue(3)
  expect twice.picked(:fog(3)).street() == :boulevard(3)
}

test "the cursor reaches the fog gauges, and stops at the edges" {
  expect Cursor {}.moved(-1, -1, 4) == Cursor {}
  expect Cursor { spot: :roof(1, 3) }.moved(0, 1, 4).spot == :fog(1)
  expect Cursor { spot: :fog(3) }.moved(1, 1, 4).spot == :fog(3)
  expect Cursor { spot: :fog(3) }.moved(0, -1, 4).spot == :roof(3, 3)
}
