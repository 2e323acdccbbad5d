import ./plain
import ./samples { city_of }

test "a search of every city finds the answer, and no other" (number: Number) {
  puzzle = PuzzleId { level: :haze, number }.puzzle()
  found = plain.solutions(puzzle.clues).map(rows => {
    city_of(rows.map(row => row.map(lot => lot.0)), rows.map(row => row[0].1))
  })

  expect found == [puzzle.answer]
}

test "each level has its size and its signs, some fog, and true counts" {
  set_time_limit(120s)
  level = each(Level.haze, Level.mist, Level.murk, Level.soup)
  puzzle = PuzzleId { level, number: each(1, 2, last_number) }.puzzle()
  (city, size) = (puzzle.answer, level.size)
  expect puzzle.size() == size and puzzle.clues.signs.size == level.sign_count
  expect city.fogs_on(:avenue(0)).any(depth => depth > 0)
  for line in 0..size {
    row = List.filled_by(size, at => (city.at(:roof(line, at)), city.at(:fog(line))))
    column = List.filled_by(size, at => (city.at(:roof(at, line)), city.at(:fog(at))))
    expect plain.counts_of(row) == puzzle.clues.boulevards[line]
    expect plain.counts_of(column) == puzzle.clues.avenues[line]
  }
}

fn is_deduced_by_hand(id: PuzzleId, limit: Int) -> Bool {
  puzzle = id.puzzle()
  plain.deduce(puzzle.clues, limit).all((spot, values) => values == [puzzle.answer.at(spot)])
}

// The limits are written out as README.md gives them, so that a slip in the table is noticed.
test "a puzzle can be deduced without comparing more orders than its level allows" {
  set_time_limit(120s)
  (level, limit) = each((Level.haze, 3), (Level.mist, 4), (Level.murk, 12), (Level.soup, 12))
  for number in [1, 2, 3, 4, 5, 6, 7, last_number] {
    expect is_deduced_by_hand(PuzzleId { level, number }, limit)
  }
}

test "so can any puzzle in Haze" (number: Number) {
  expect is_deduced_by_hand(PuzzleId { level: :haze, number }, 3)
}

test "a puzzle's code reads back" (id: PuzzleId) { expect PuzzleId.from_code(id.code()) == id }

test "other codes name no puzzle" {
  expect PuzzleId.from_code(each("", "haze", "haze-0", "haze--1", "haze-10000", "smog-1")) is none
}
