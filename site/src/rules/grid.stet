// The shape of a city. Its rows are boulevards and its columns are avenues. There's a building at
// each corner, and a bank of fog along each boulevard.
import json { Json }

pub const max_size = 6

pub type CitySize = Int where 2 <= it <= max_size

const boulevard_names: List<Text> = ["Alder", "Birch", "Cedar", "Dogwood", "Elm", "Fir"]
const avenue_names: List<Text> = ["1st", "2nd", "3rd", "4th", "5th", "6th"]

// One of a puzzle's unknowns: the height of a roof, or the depth of a boulevard's fog.
pub type Spot = roof(row: Int, column: Int) | fog(row: Int)

pub type Street = boulevard(row: Int) | avenue(column: Int)
pub Street is Json

// A row or a column of the largest city.
pub type Line = Int where 0 <= it < max_size

// A lot as an address names it, such as "d1" for Dogwood & 1st.
pub data Lot { row: Line, column: Line }

pub fn Lot.spot(self) -> Spot { :roof(@row, @column) }

pub fn Lot.code(self) -> Text { "{Char(u8('a' + @row))}{@column + 1}" }

pub fn Lot.from_code(code: Str) -> Lot? {
  [initial, digit] = code.bytes else return none
  Lot { row: try Line.of(Int(initial) - 'a'), column: try Line.of(Int(digit) - '1') }
}

pub fn Spot.lot(self) -> Lot? {
  :roof(row, column) = self else return none
  Lot { row: try Line.of(row), column: try Line.of(column) }
}

pub fn Spot.row(self) -> Int {
  match self {
    :roof(row, _) | :fog(row) => row
  }
}

pub fn Spot.is_in(self, size: Int) -> Bool {
  match self {
    :roof(row, column) => 0 <= row < size and 0 <= column < size
    :fog(row) => 0 <= row < size
  }
}

pub fn Spot.lowest(self) -> Int {
  if self is :fog(_) { 0 } else { 1 }
}

// Heights run from 1 to the city's size. Fog runs from 0, and never covers the tallest building.
pub fn Spot.can_hold(self, value: Int, size: CitySize) -> Bool {
  claim result == if self is :fog(_) { 0 <= value < size } else { 1 <= value <= size }

  @lowest() <= value < @lowest() + size
}

pub spec fn is_ascending(values: [Int]) -> Bool {
  every later in 0..values.size {
    every earlier in 0..later { values[earlier] < values[later] }
  }
}

pub fn Spot.values(self, size: CitySize) -> List<Int> {
  claim every value: Int { result.has(value) == @can_hold(value, size) }

  List.filled_by(size, step => @lowest() + step)
}

pub fn Spot.title(self) -> Text {
  match self {
    :roof(row, column) => "{boulevard_names[row]} & {avenue_names[column]}"
    :fog(row) => "Fog on {boulevard_names[row]}"
  }
}

// Whether two spots are buildings that share a row or a column.
pub spec fn are_in_line(a: Spot, b: Spot) -> Bool {
  a is :roof(row, column)
    and b is :roof(other_row, other_column)
    and (row == other_row or column == other_column)
}

pub fn Street.index(self) -> Int {
  match self {
    :boulevard(index) | :avenue(index) => index
  }
}

pub fn Street.is_in(self, size: Int) -> Bool { 0 <= @index() < size }

// A boulevard starts in the west, and an avenue starts in the north.
pub fn Street.roof(self, at: Int) -> Spot {
  match self {
    :boulevard(row) => :roof(row, at)
    :avenue(column) => :roof(at, column)
  }
}

// The fog that a building stands in is its boulevard's, whichever way it's looked at.
pub fn Street.fog(self, at: Int) -> Spot { :fog(@roof(at).row()) }

// How far along the street a lot or a bank of fog first comes, or none if it isn't on the street.
pub fn Street.place_of(self, spot: Spot) -> Int? {
  claim if result is some(at) {
    @roof(at) == spot or @fog(at) == spot
  } else {
    every at: Int { @roof(at) != spot and @fog(at) != spot }
  }

  match (self, spot) {
    (:boulevard(own), :roof(row, column)) if row == own => column
    (:boulevard(own), :fog(row)) if row == own => 0
    (:avenue(own), :roof(row, column)) if column == own => row
    (:avenue(_), :fog(row)) => row
    else => none
  }
}

pub fn Street.cross_street(self, at: Int) -> Street {
  if self is :boulevard(_) { :avenue(at) } else { :boulevard(at) }
}

pub fn Street.short_title(self) -> Text {
  match self {
    :boulevard(row) => boulevard_names[row]
    :avenue(column) => avenue_names[column]
  }
}

pub fn Street.title(self) -> Text {
  @short_title() + if self is :boulevard(_) { " Boulevard" } else { " Avenue" }
}

pub fn streets(size: CitySize) -> List<Street> {
  claim every street: Street { result.has(street) == street.is_in(size) }

  List.filled_by(size, row => Street.boulevard(row))
    + List.filled_by(size, column => Street.avenue(column))
}

// Every spot, in reading order.
pub fn spots(size: CitySize) -> List<Spot> {
  claim every spot: Spot { result.has(spot) == spot.is_in(size) }

  var found = List<Spot>()
  for row in 0..size {
    for column in 0..size { found.push(:roof(row, column)) }
    found.push(:fog(row))
  }

  found
}

// Something for each spot of a city.
pub type Chart<T> { roofs: List<List<T>>, fogs: List<T> }
  claim 2 <= @fogs.size <= max_size and @roofs.size == @fogs.size
  claim every row in @roofs { row.size == @fogs.size }

pub fn Chart.filled_by<T>(size: CitySize, item: fn(Spot) -> T) -> Chart<T> {
  claim result.size() == size
  claim every spot: Spot {
    if spot.is_in(size) { identical(result.at(spot), item(spot)) }
  }

  Chart {
    roofs: List.filled_by(size, row => List.filled_by(size, column => item(:roof(row, column)))),
    fogs: List.filled_by(size, row => item(:fog(row))),
  }
}

pub fn Chart.size(self) -> CitySize { @fogs.size }

pub fn Chart.at(self, spot: Spot) -> read T {
  require spot.is_in(@size())

  match spot {
    :roof(row, column) => @roofs[row][column]
    :fog(row) => @fogs[row]
  }
}

pub fn Chart.set(edit self, spot: Spot, take item: T) {
  require spot.is_in(@size())

  match spot {
    :roof(row, column) => @roofs[row][column] = item
    :fog(row) => @fogs[row] = item
  }
}

pub fn Chart.roofs_on<T: Copy>(self, street: Street) -> List<T> {
  require street.is_in(@size())
  claim result.size == @size()
  claim every at, item in result {
    identical(item, match street {
      :boulevard(row) => @at(:roof(row, at))
      :avenue(column) => @at(:roof(at, column))
    })
  }

  List.filled_by(@size(), at => @at(street.roof(at)))
}

pub fn Chart.fogs_on<T: Copy>(self, street: Street) -> List<T> {
  require street.is_in(@size())
  claim result.size == @size()
  claim every at, item in result {
    identical(item, @at(:fog(if street is :boulevard(row) { row } else { at })))
  }

  List.filled_by(@size(), at => @at(street.fog(at)))
}
