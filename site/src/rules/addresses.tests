// Links and saved marks name a puzzle by its address alone. If a test here fails, people's links
// have new puzzles, and their marks are on the wrong ones. So mend the code, and not what's pinned.
import crc
import ./levels { PuzzleId }

fn diagram_at(code: Str) -> Text {
  puzzle = (PuzzleId.from_code(code) else panic("{code} names no puzzle")).puzzle()
  (clues, answer) = (puzzle.clues, puzzle.answer)
  var lines: List<Text> = ["    " + clues.avenues.map(counts => "{counts.from_start}").join("  ")]
  for row, counts in clues.boulevards {
    lots = List.filled_by(clues.size, column => match clues.sign_at(:roof(row, column)) {
      some(height) => "[{height}]"
      none => " {answer.at(:roof(row, column))} "
    })

    lines.push(
      "{counts.from_start} |{lots.join("")}| {counts.from_end}  fog {answer.at(:fog(row))}"
    )
  }

  lines.push("    " + clues.avenues.map(counts => "{counts.from_end}").join("  "))
  lines.join("\n")
}

test "each level's first address keeps its counts, its signs and its answer" {
  expect diagram_at("haze-1") == """
        1  1  3  2
    1 | 1  4  2  3 | 2  fog 1
    1 | 4 [2] 3  1 | 3  fog 0
    1 | 2  3  1  4 | 1  fog 3
    2 |[3] 1  4  2 | 1  fog 2
        2  1  1  1
    """
  expect diagram_at("mist-1") == """
        2  1  2  2  2
    1 | 2  5  1  3  4 | 2  fog 2
    2 | 4 [3] 2  5  1 | 1  fog 1
    1 | 5  1  4 [2] 3 | 1  fog 4
    4 | 1  2  3 [4] 5 | 1  fog 1
    3 | 3  4 [5] 1  2 | 1  fog 2
        2  2  1  2  1
    """
  expect diagram_at("murk-1") == """
        1  2  2  2  2
    1 | 5  2  1  3  4 | 2  fog 1
    1 | 2  5  4  1  3 | 3  fog 2
    1 |[1] 4  3  2  5 | 1  fog 4
    2 | 4 [3] 2  5  1 | 2  fog 0
    2 | 3  1  5  4  2 | 3  fog 0
        3  3  1  2  2
    """
  expect diagram_at("soup-1") == """
        1  2  1  3  2  2
    2 |[3] 5  6  4 [1] 2 | 2  fog 3
    2 | 1  6 [5] 2  3  4 | 3  fog 0
    1 | 5 [2] 3  1  4  6 | 1  fog 5
    1 |[4] 1  2  3  6  5 | 2  fog 4
    1 | 6  3 [4] 5  2  1 | 4  fog 0
    3 | 2  4  1  6  5  3 | 3  fog 1
        2  2  3  1  2  3
    """
}

// One checksum of a level's first puzzles, a few from further on, and its last.
fn checksum(level: Str, first_count: Int) -> u32 {
  numbers = List.filled_by(first_count, at => at + 1) + [256, 1000, 4097, 9999]
  crc.crc32(0, numbers.map(number => diagram_at("{level}-{number}")).join("\n"))
}

// A small change, such as to how a tie is broken, may leave most puzzles as they were.
test "later addresses keep their puzzles too" {
  set_time_limit(120s)
  expect checksum("haze", 100) == 1099209657
  expect checksum("mist", 25) == 1995706091
  expect checksum("murk", 25) == 3630561213
  expect checksum("soup", 8) == 3238701345
}
