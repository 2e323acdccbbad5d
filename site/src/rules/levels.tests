import ./rules { Clues, Counts }
import ./samples { city_of }

// What follows is a slow, plain search, which shares no code with the rules or the solver.
fn plain_count(lots: [(Int, Int)]) -> Int {
  var count = 0
  for at, (height, fog) in lots {
    if height > fog and lots[..at].all(nearer => height > nearer.0) { count += 1 }
  }

  count
}

fn plain_counts(lots: [(Int, Int)]) -> Counts {
  Counts { from_start: plain_count(lots), from_end: plain_count(lots.reversed()) }
}

// Every way to fill one boulevard of four, as a height and a depth for each building.
fn plain_boulevards(counts: Counts) -> List<List<(Int, Int)>> {
  var found = List<List<(Int, Int)>>()
  for code in 0..1024 {
    heights = List.filled_by(4, at => code / 4.pow(at) % 4 + 1)
    lots = heights.map(height => (height, code / 256))
    if heights.sorted() == [1, 2, 3, 4] and plain_counts(lots) == counts { found.push(lots) }
  }

  found
}

fn plain_solutions(clues: Clues) -> List<List<List<(Int, Int)>>> {
  var cities: List<List<List<(Int, Int)>>> = [[]]
  for counts in clues.boulevards {
    rows = plain_boulevards(counts)
    cities = cities.flat_map(city => rows.map(row => city + [row]))
  }

  for column, counts in clues.avenues {
    cities.retain(city => {
      lots = city.map(row => row[column])
      lots.map(lot => lot.0).sorted() == [1, 2, 3, 4] and plain_counts(lots) == counts
    })
  }

  cities.filter(city => clues.signs.all(sign => city[sign.row][sign.column].0 == sign.height))
}

test "a search of every city finds the answer, and no other" (number: Number) {
  puzzle = PuzzleId { level: :haze, number }.puzzle()
  found = plain_solutions(puzzle.clues).map(rows => {
    city_of(rows.map(row => row.map(lot => lot.0)), rows.map(row => row[0].1))
  })

  expect found == [puzzle.answer]
}

test "each level has its size and its signs, some fog, and true counts" {
  set_time_limit(120s)
  level = each(Level.haze, Level.mist, Level.murk, Level.soup)
  puzzle = PuzzleId { level, number: each(1, 2, last_number) }.puzzle()
  (city, size) = (puzzle.answer, level.size)
  expect puzzle.size() == size and puzzle.clues.signs.size == level.sign_count
  expect city.fogs_on(:avenue(0)).any(depth => depth > 0)
  for line in 0..size {
    row = List.filled_by(size, at => (city.at(:roof(line, at)), city.at(:fog(line))))
    column = List.filled_by(size, at => (city.at(:roof(at, line)), city.at(:fog(at))))
    expect plain_counts(row) == puzzle.clues.boulevards[line]
    expect plain_counts(column) == puzzle.clues.avenues[line]
  }
}

test "a puzzle's code reads back" (id: PuzzleId) { expect PuzzleId.from_code(id.code()) == id }

test "other codes name no puzzle" {
  expect PuzzleId.from_code(each("", "haze", "haze-0", "haze--1", "haze-10000", "smog-1")) is none
}
