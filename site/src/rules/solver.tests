import ./levels { Level, Number, PuzzleId }
import ./plain

// With less patience or fewer signs than a puzzle needs, both have to stop at the same place.
fn expect_plain_deductions(id: PuzzleId, patience: Int, sign_count: Size) {
  var clues = id.puzzle().clues
  clues.signs.truncate(sign_count)
  known = deduce(clues, patience)
  for spot, values in plain.deduce(clues, patience) { expect known.at(spot) == values }
}

test "the solver gets just as far as plain deduction" (number: Number, patience: u8, signs: u8) {
  expect_plain_deductions(PuzzleId { level: :haze, number }, patience % 8, signs % 3)
}

test "it does in the larger cities too" {
  set_time_limit(120s)
  level = each(Level.mist, Level.murk, Level.soup)
  (less_patience, fewer_signs) = each((1, 0), (0, 1))
  id = PuzzleId { level, number: 1 }
  expect_plain_deductions(id, level.patience - less_patience, level.sign_count - fewer_signs)
}
