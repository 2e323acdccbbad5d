// Where things are on the board. The picture and the buttons that lie over it both go by this.
import ../rules/grid { Spot, Street }
import ../rules/outlook { End }

pub data Area { x: F64, y: F64, width: F64, height: F64 }

pub fn Area.right(self) -> F64 { @x + @width }
pub fn Area.bottom(self) -> F64 { @y + @height }
pub fn Area.middle_x(self) -> F64 { @x + @width / 2.0 }
pub fn Area.middle_y(self) -> F64 { @y + @height / 2.0 }

pub fn Area.inset(self, by: F64) -> Area {
  Area { x: @x + by, y: @y + by, width: @width - 2.0 * by, height: @height - 2.0 * by }
}

// An area that stands in the middle of this one's floor.
pub fn Area.standing(self, width: F64, height: F64) -> Area {
  Area { x: @middle_x() - width / 2.0, y: @bottom() - height, width, height }
}

pub fn Area.column(self, at: Int, count: Int) -> Area {
  width = @width / F64(count)
  Area { ..self, x: @x + F64(at) * width, width }
}

pub fn Area.row(self, at: Int, count: Int) -> Area {
  height = @height / F64(count)
  Area { ..self, y: @y + F64(at) * height, height }
}

pub const board = Area { x: 0.0, y: 0.0, width: 740.0, height: 700.0 }
pub const city = Area { x: 80.0, y: 94.0, width: 528.0, height: 546.0 }
pub const gauges = Area { ..city, x: 666.0, width: 64.0 }
pub const road_height = 12.0

pub fn spot_area(spot: Spot, size: Int) -> Area {
  match spot {
    :roof(row, column) => city.row(row, size).column(column, size)
    :fog(row) => gauges.row(row, size)
  }
}

pub fn count_area(street: Street, end: End, size: Int) -> Area {
  match (street, end) {
    (:boulevard(row), :start) => Area { ..city.row(row, size), x: 4.0, width: city.x - 4.0 }
    (:boulevard(row), :finish) => Area { ..city.row(row, size), x: city.right(), width: 56.0 }
    (:avenue(column), :start) => Area { ..city.column(column, size), y: 6.0, height: city.y - 6.0 }
    (:avenue(column), :finish) => Area {
      ..city.column(column, size),
      y: city.bottom(),
      height: 54.0,
    }
  }
}

// A street, along with the counts at its two ends.
pub fn street_area(street: Street, size: Int) -> Area {
  (first, last) = (count_area(street, :start, size), count_area(street, :finish, size))
  Area { ..first, width: last.right() - first.x, height: last.bottom() - first.y }
}

pub fn above_road(area: Area) -> Area { Area { ..area, height: area.height - road_height } }

// The tallest roof needs this much sky above it, to keep its number plate in its own row.
const headroom = 35.0

pub fn storey_height(size: Int) -> F64 {
  (above_road(city.row(0, size)).height - headroom) / F64(size)
}
