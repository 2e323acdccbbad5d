import ./plain
import ./samples { city_of, puzzle_at }

test "a search of every city finds the answer, and no other" (number: Number) {
  puzzle = PuzzleId { level: :haze, number }.puzzle()
  found = plain.solutions(puzzle.clues).map(rows => {
    city_of(rows.map(row => row.map(lot => lot.0)), rows.map(row => row[0].1))
  })

  expect found == [puzzle.answer]
}

test "each level has its size and its signs, some fog, and true counts" {
  set_time_limit(120s)
  level = each(Level.haze, Level.mist, Level.murk, Level.soup)
  puzzle = PuzzleId { level, number: each(1, 2, last_number) }.puzzle()
  (city, size) = (puzzle.answer, level.size)
  expect puzzle.size() == size and puzzle.clues.signs.size == level.sign_count
  expect city.fogs_on(:avenue(0)).any(depth => depth > 0)
  for line in 0..size {
    row = List.filled_by(size, at => (city.at(:roof(line, at)), city.at(:fog(line))))
    column = List.filled_by(size, at => (city.at(:roof(at, line)), city.at(:fog(at))))
    expect plain.counts_of(row) == puzzle.clues.boulevards[line]
    expect plain.counts_of(column) == puzzle.clues.avenues[line]
  }
}

fn is_deduced_by_hand(id: PuzzleId, limit: Int) -> Bool {
  puzzle = id.puzzle()
  plain.deduce(puzzle.clues, limit).all((spot, values) => values == [puzzle.answer.at(spot)])
}

// The limits are written out as README.md gives them, so that a slip in the table is noticed.
test "a puzzle can be deduced without comparing more orders than its level allows" {
  set_time_limit(120s)
  (level, limit) = each((Level.haze, 3), (Level.mist, 4), (Level.murk, 12), (Level.soup, 12))
  for number in [1, 2, 3, 4, 5, 6, 7, last_number] {
    expect is_deduced_by_hand(PuzzleId { level, number }, limit)
  }
}

test "so can any puzzle in Haze" (number: Number) {
  expect is_deduced_by_hand(PuzzleId { level: :haze, number }, 3)
}

test "a puzzle's code reads back" (id: PuzzleId) { expect PuzzleId.from_code(id.code()) == id }

test "other codes name no puzzle" {
  expect PuzzleId.from_code(each("", "haze", "haze-0", "haze--1", "haze-10000", "smog-1")) is none
}

test "a code names its lot by the boulevard's initial and the avenue's number" {
  (ending, title) = each(("a1", "Alder & 1st"), ("d2", "Dogwood & 2nd"), ("f6", "Fir & 6th"))
  id = PuzzleId.from_code("mist-12-{ending}") else panic("that names a lot")
  expect id.ordinary().code() == "mist-12" and id.sign_down?.spot().title() == title
}

test "any other ending names no puzzle" {
  ending = each("", "d", "1d", "D1", "g1", "a0", "a7", "d01", "d1-b2", "é")
  expect PuzzleId.from_code("haze-1-{ending}") is none
}

test "the puzzles on either side of one with a sign down are ordinary" {
  id = PuzzleId { level: :mist, number: 13, sign_down: Lot { row: 3, column: 1 } }
  expect id.offset(-1)?.code() == "mist-12" and id.offset(1)?.code() == "mist-14"
}

// Takes down the sign at each lot in turn, and returns the puzzles that are offered.
fn expect_only_spare_signs_down(id: PuzzleId) -> List<Puzzle> {
  ordinary = id.puzzle()
  grid.spots(ordinary.size()).filter_map(spot => {
    harder = id.with_sign_down(spot)?.puzzle_from(ordinary)
    var clues = copy ordinary.clues
    clues.signs.retain(sign => spot != :roof(sign.row, sign.column))
    is_spare = clues != ordinary.clues and plain.deduce(clues, 12).all((_, left) => left.size == 1)
    expect (harder is not none) == is_spare
    expect harder is none or (harder?.clues == clues and harder?.answer == ordinary.answer)
    harder
  })
}

test "a sign comes down just when 12 orders still do, and leaves one answer" (number: Number) {
  set_time_limit(120s)
  for harder in expect_only_spare_signs_down(PuzzleId { level: :haze, number }) {
    expect plain.solutions(harder.clues).size == 1
  }
}

// Without Birch & 1st's sign, No. 12 needs just 12 orders, and No. 95 needs 13.
test "so does a sign in Mist" {
  set_time_limit(120s)
  _ = expect_only_spare_signs_down(PuzzleId { level: :mist, number: each(12, 13, 95, last_number) })
}

test "a sign stays up if the city would have another answer without it" {
  var clues = PuzzleId { level: :haze, number: 1 }.puzzle().clues
  clues.signs.retain(sign => sign.spot() != :roof(1, 1))
  expect plain.solutions(clues).size > 1 and puzzle_at("haze-1-b2") is none
}

test "no sign comes down in Murk or Pea soup, and no second one anywhere" {
  id = PuzzleId.from_code(each("murk-1", "soup-3", "haze-2-a1")) else panic("that's a puzzle")
  expect grid.spots(id.level.size).all(spot => id.with_sign_down(spot) is none)
}
