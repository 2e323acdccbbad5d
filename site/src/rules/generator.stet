// Makes puzzles from a seed. Nothing here has to be trusted, since it only proposes clues, and
// `Puzzle.by_deduction` decides.
import random { Rng }
import ./grid { Chart, CitySize }
import ./puzzle { Puzzle }
import ./rules { City, clues_for, every_sign }
import ./solver

// A puzzle that has this many signs, and needs every one of them at this patience.
pub fn generate(size: CitySize, patience: Int, sign_count: Int, edit rng: Rng) -> Puzzle {
  loop {
    city = random_city(size, edit rng)

    // Many cities have fog that no signs would fix, and this is the quick way to find that out.
    if Puzzle.by_deduction(clues_for(city, every_sign(city)), patience) is none { continue }
    signed = with_enough_signs(city, patience, edit rng) else continue
    trimmed = without_spare_signs(signed, patience)
    if trimmed.clues.signs.size == sign_count { return trimmed }
  }
}

fn random_city(size: CitySize, edit rng: Rng) -> City {
  heights = latin_square(size, edit rng)

  // Shallow fog is likelier than deep, which leaves the counts little to say.
  depths = List.filled_by(size, depth => depth) + [0, 1, 1, size / 2]
  fogs = rng.sample(depths, size)
  Chart.filled_by(size, spot => match spot {
    :roof(row, column) => heights[row][column]
    :fog(row) => fogs[row]
  })
}

// Rows that don't clash can always be followed by another, so this never has to go back.
fn latin_square(size: CitySize, edit rng: Rng) -> List<List<Int>> {
  var rows = List<List<Int>>()
  var next = List.filled_by(size, at => at + 1)
  while rows.size < size {
    rng.shuffle(edit next)
    if not rows.any(row => clash(row, next)) { rows.push(next) }
  }

  rows
}

fn clash(a: [Int], b: [Int]) -> Bool {
  for column, height in a {
    if b[column] == height { return true }
  }

  false
}

// Adds a sign wherever deduction gets stuck. Returns none if the fog stays open all the same.
fn with_enough_signs(city: City, patience: Int, edit rng: Rng) -> Puzzle? {
  var clues = clues_for(city, [])
  var spare = every_sign(city)
  rng.shuffle(edit spare)
  loop {
    known = solver.deduce(clues, patience)
    spare.retain(sign => known.at(sign.spot()).size > 1)
    clues.signs.push(spare.max_by(sign => known.at(sign.spot()).size) else break)
  }

  Puzzle.by_deduction(clues, patience)
}

fn without_spare_signs(take found: Puzzle, patience: Int) -> Puzzle {
  for at in reverse 0..found.clues.signs.size {
    var fewer = copy found.clues
    _ = fewer.signs.remove(at)
    if Puzzle.by_deduction(fewer, patience) is some(harder) { found = harder }
  }

  found
}
