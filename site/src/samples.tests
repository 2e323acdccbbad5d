// Cities that several files of tests use.
import ./grid { Chart }
import ./rules { City }

pub fn city_of(roofs: List<List<Int>>, fogs: [Int]) -> City {
  Chart.filled_by(fogs.size, spot => match spot {
    :roof(row, column) => roofs[row][column]
    :fog(row) => fogs[row]
  })
}
