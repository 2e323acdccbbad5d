// The spot that's selected, and the street that's in view. As in a crossword, one follows the
// other.
import ./game { Game }
import ./grid { CitySize, Spot, Street }

pub data Cursor { spot: Spot = :roof(0, 0), is_across: Bool = true }

// A game starts on a boulevard that has a sign, so that there's something to see along it.
pub fn Cursor.starting(game: Game) -> Cursor {
  signs = game.puzzle.clues.signs
  spot = game.open_spots().first_where(open => signs.any(sign => sign.row == open.row()))
  Cursor { spot: spot else return Cursor {} }
}

pub fn Cursor.street(self) -> Street {
  if @spot is :roof(_, column) and not @is_across { return :avenue(column) }
  :boulevard(@spot.row())
}

// The other street at this corner. A fog gauge has no corner, so it leads to the first avenue.
pub fn Cursor.cross_street(self) -> Street {
  :roof(row, column) = @spot else return :avenue(0)
  if @is_across { :avenue(column) } else { :boulevard(row) }
}

// Picking a building for a second time turns to its other street.
pub fn Cursor.picked(self, spot: Spot) -> Cursor {
  if spot is :fog(_) { return Cursor { spot } }
  Cursor { spot, is_across: if spot == @spot { not @is_across } else { @is_across } }
}

// Steps sideways on to a street.
pub fn Cursor.turned_to(self, street: Street) -> Cursor {
  claim result.street() == street

  match (street, @spot) {
    (:avenue(column), _) => Cursor { spot: :roof(@spot.row(), column), is_across: false }
    (:boulevard(row), :roof(_, column)) => Cursor { spot: :roof(row, column) }
    (:boulevard(row), :fog(_)) => Cursor { spot: :fog(row) }
  }
}

// The fog gauges are one more column, to the east of the buildings.
pub fn Cursor.moved(self, down: i8, east: i8, size: CitySize) -> Cursor {
  claim result.spot.is_in(size)

  from_column = if @spot is :roof(_, own) { own } else { size }
  row = (@spot.row() + down).clamp(0, size - 1)
  column = (from_column + east).clamp(0, size)
  Cursor { ..self, spot: if column == size { :fog(row) } else { :roof(row, column) } }
}
