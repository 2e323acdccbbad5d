// A puzzle that's fit to offer. The only way to make one is `Puzzle.by_deduction`.
import ./grid { Chart, CitySize, Spot }
import ./rules { City, Clues, is_solution, solves }
import ./solver

pub spec fn is_same_city(a: City, b: City) -> Bool {
  a.size() == b.size() and every spot: Spot {
    if spot.is_in(a.size()) { a.at(spot) == b.at(spot) }
  }
}

pub type Puzzle { pub readonly clues: Clues, pub readonly answer: City }
  claim solves(@answer, @clues)
  // No other city fits the clues, not even one that differs only in a depth of fog.
  claim every city: City {
    if solves(city, @clues) { is_same_city(city, @answer) }
  }

// Returns none unless deduction fixes every height and every depth of fog.
pub fn Puzzle.by_deduction(clues: Clues, patience: Int) -> Puzzle? {
  claim if result is some(puzzle) { puzzle.clues == clues }

  known = solver.deduce(clues, patience)
  if grid.spots(clues.size).any(spot => known.at(spot).size != 1) { return none }
  answer = Chart.filled_by(clues.size, spot => known.at(spot)[0])
  if not is_solution(answer, clues) { return none }
  Puzzle { clues, answer }
}

// The same city with one sign fewer. Returns none if the spot has no sign, or deduction needs it.
pub fn Puzzle.without_sign(self, spot: Spot, patience: Int) -> Puzzle? {
  claim if result is some(harder) { harder.lacks_only_sign(self, spot) }

  if @clues.sign_at(spot) is none { return none }
  fewer = Clues { ..@clues, signs: @clues.signs.filter(sign => sign.spot() != spot) }

  // The old answer still fits, so it's the harder puzzle's only one.
  prove every other: Spot {
    if other != spot { fewer.sign_at(other) == @clues.sign_at(other) }
  }

  prove solves(@answer, fewer)
  Puzzle.by_deduction(fewer, patience)
}

// This spot's sign has gone, and no count, other sign, height or depth has changed.
pub spec fn Puzzle.lacks_only_sign(self, ordinary: Puzzle, spot: Spot) -> Bool {
  ordinary.clues.sign_at(spot) is not none
    and @clues.sign_at(spot) is none
    and @clues.boulevards == ordinary.clues.boulevards
    and @clues.avenues == ordinary.clues.avenues
    and is_same_city(@answer, ordinary.answer)
    and every other: Spot {
      if other != spot { @clues.sign_at(other) == ordinary.clues.sign_at(other) }
    }
}

pub fn Puzzle.size(self) -> CitySize { @clues.size }
