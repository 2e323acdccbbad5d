// Where things are in the street view. The street is drawn from the side, and at each of its ends
// is a window that shows it head on, to the same scale.
import ../rules/grid { Street }
import ../rules/outlook { End }
import ./layout { Area }

pub const frame = Area { x: 0.0, y: 0.0, width: 520.0, height: 300.0 }
pub const side = Area { x: 84.0, y: 0.0, width: 352.0, height: 254.0 }

const window_width = 78.0
const tallest_height = 196.0

// A grip floats on the fog, which laps this much of a storey over the roofs that it hides.
const grip_lift = 0.25

// This fits between the buildings in a city of six.
pub const grip_width = 21.0

pub fn window(end: End) -> Area {
  Area {
    ..side,
    x: if end == :start { 0.0 } else { frame.width - window_width },
    width: window_width,
  }
}

pub fn storey_height(size: Int) -> F64 { tallest_height / F64(size) }

pub fn walls(at: Int, size: Int, storeys: F64) -> Area {
  lot = side.column(at, size)
  lot.standing(lot.width * 0.6, storeys * storey_height(size))
}

// The row of each bank of fog that a street passes through, and the air that the bank lies in.
pub fn banks(street: Street, size: Int) -> List<(Int, Area)> {
  match street {
    :boulevard(row) => [(row, side)]
    :avenue(_) => List.filled_by(size, row => (row, side.column(row, size)))
  }
}

// A grip keeps to the gap before its bank's first building, so that it covers none.
pub fn grip_left(street: Street, row: Int, size: Int) -> F64 {
  walls(if street is :avenue(_) { row } else { 0 }, size, 0.0).x - 1.0 - grip_width
}

pub fn grip_y(depth: Int, size: Int) -> F64 {
  side.bottom() - (F64(depth) + grip_lift) * storey_height(size)
}
