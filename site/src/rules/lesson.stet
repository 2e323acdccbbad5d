// The street that the help uses as an example, with its heights marked and its fog to find.
import ./game { Game }
import ./grid { Chart, Street }
import ./puzzle { Puzzle }
import ./rules { clues_for, every_sign }

pub const street = Street.boulevard(0)

const heights = [1, 2, 3, 5, 4]

// A game needs a whole city, so the other boulevards are rotations of this one, in the deepest fog.
pub fn game(marked_depth: Int) -> Game {
  city = Chart.filled_by(heights.size, spot => match spot {
    :roof(row, column) => heights[(row + column) % heights.size]
    :fog(0) => 2
    :fog(_) => heights.size - 1
  })

  found = Puzzle.by_deduction(clues_for(city, every_sign(city)), 1)
  var example = Game(found else panic("the example's fog can't be deduced"))
  example.mark(:fog(0), :firm(marked_depth))
  example
}
