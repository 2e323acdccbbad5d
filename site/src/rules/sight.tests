test "in clear air, a roof counts when it tops all nearer roofs" {
  expect sights([2, 1, 4, 3], [0, 0, 0, 0]) == [:seen, :blocked, :seen, :blocked]
  expect count_seen([1, 2, 3, 4], [0, 0, 0, 0]) == 4
}

test "fog hides a roof that's level with it" {
  expect sights([1, 2, 3, 4], [2, 2, 2, 2]) == [:fogged, :fogged, :seen, :seen]
}

test "a building that's hidden in fog still blocks a lower one in clear air" {
  expect sights([3, 2, 4, 1], [3, 0, 0, 0]) == [:fogged, :blocked, :seen, :blocked]
}

test "a deep bank of fog doesn't hide a roof that stands beyond it" {
  expect sights([1, 2], [3, 0]) == [:fogged, :seen]
}

test "a tie doesn't count, and nor does an empty street" {
  expect count_seen([2, 2], [0, 0]) == 1
  expect count_seen([], []) == 0
}

test "the count is the number of roofs that are seen" (lots: List<(u8, u8)>) {
  heights = lots.map(lot => Int(lot.0 % 7))
  fogs = lots.map(lot => Int(lot.1 % 6))
  expect count_seen(heights, fogs) == sights(heights, fogs).count(sight => sight == :seen)
}
