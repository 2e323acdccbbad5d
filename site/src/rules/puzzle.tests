import ./rules { Counts, clues_for, every_sign }
import ./samples { city_of }

test "deduction finds the heights and the fog from the counts alone" {
  city = city_of([[1, 2, 3], [3, 1, 2], [2, 3, 1]], [0, 2, 0])
  expect Puzzle.by_deduction(clues_for(city, []), 6)?.answer == city
}

test "a puzzle isn't offered if a depth of fog is open, though every height is given" {
  // On Birch, the 1 is blocked from all four sides, so nothing tells a depth of 0 from 1.
  city = city_of([[1, 2, 3], [3, 1, 2], [2, 3, 1]], [0, 1, 0])
  clues = clues_for(city, every_sign(city))
  expect solver.deduce(clues, 6).at(:fog(1)) == [0, 1]
  expect Puzzle.by_deduction(clues, 6) is none
}

test "a puzzle isn't offered if the heights are open, though the fog is fixed" {
  city = city_of([[1, 2], [2, 1]], [1, 1])
  expect Puzzle.by_deduction(clues_for(city, []), 6) is none
  expect Puzzle.by_deduction(clues_for(city, every_sign(city)[..1]), 6)?.answer == city
}

test "clues that contradict each other make no puzzle" {
  var clues = clues_for(city_of([[1, 2], [2, 1]], [0, 0]), [])
  clues.avenues[0] = Counts { from_start: 1, from_end: 2 }
  expect Puzzle.by_deduction(clues, 6) is none
}

test "deduction passes over a street that has more orders than it has patience for" {
  city = city_of([[1, 2, 3], [3, 1, 2], [2, 3, 1]], [2, 2, 2])
  clues = clues_for(city, every_sign(city)[..1])
  expect solver.deduce(clues, 1).at(:roof(0, 1)) == [1, 2, 3]
  expect solver.deduce(clues, 2).at(:roof(0, 1)) == [2, 3]
}
