// Cities that several files of tests use.
import random { Rng }
import ./game { Game }
import ./grid { Chart }
import ./levels { PuzzleId }
import ./puzzle { Puzzle }
import ./rules { City }

pub fn city_of(roofs: List<List<Int>>, fogs: [Int]) -> City {
  Chart.filled_by(fogs.size, spot => match spot {
    :roof(row, column) => roofs[row][column]
    :fog(row) => fogs[row]
  })
}

// The page opens with this puzzle. Its signs are in brackets.
//
//                1   1   3   2        fog
//   Alder    1 | 1   4   2   3 | 2     1
//   Birch    1 | 4  [2]  3   1 | 3     0
//   Cedar    1 | 2   3   1   4 | 1     3
//   Dogwood  2 |[3]  1   4   2 | 1     2
//                2   1   1   1
pub fn first_game() -> Game { Game(PuzzleId { level: :haze, number: 1 }.puzzle()) }

pub fn first_answer() -> City {
  city_of([[1, 4, 2, 3], [4, 2, 3, 1], [2, 3, 1, 4], [3, 1, 4, 2]], [1, 0, 3, 2])
}

// What an address such as "haze-1-d1" names, if that's a puzzle.
pub fn puzzle_at(code: Str) -> Puzzle? {
  id = try PuzzleId.from_code(code)
  id.puzzle_from(id.ordinary().puzzle())
}

// Most of these marks are right, since little follows from a wrong one.
pub fn partly_played(take game: Game, edit rng: Rng) -> Game {
  share = rng.float()
  for spot in grid.spots(game.size()) {
    if not rng.chance(share) { continue }
    (values, right) = (spot.values(game.size()), game.puzzle.answer.at(spot))
    believed = if rng.chance(0.1) { values[rng.below(values.size)] } else { right }
    weighed = values.filter(value => value == believed or rng.chance(0.4))
    game.mark(spot, if rng.chance(0.4) { :firm(believed) } else { :pencil(weighed) })
  }

  game
}
