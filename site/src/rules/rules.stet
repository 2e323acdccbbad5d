// What a puzzle shows, and what it means for a city to solve it.
import ./grid { Chart, CitySize, Spot, Street, are_in_line }
import ./sight { count_seen, seen_among }

// A height for every building, and a depth for every boulevard's fog.
pub type City = Chart<Int>

// How many roofs are seen from the start of a street, and how many from its end.
pub data Counts { from_start: Int, from_end: Int }

// A rooftop sign gives away the height of its building.
pub data Sign { row: Int, column: Int, height: Int }

pub data Clues {
  size: CitySize,
  boulevards: List<Counts>,
  avenues: List<Counts>,
  signs: List<Sign>,
} where boulevards.size == size and avenues.size == size

pub fn Sign.spot(self) -> Spot { :roof(@row, @column) }

pub fn Clues.counts(self, street: Street) -> Counts {
  require street.is_in(@size)

  match street {
    :boulevard(row) => @boulevards[row]
    :avenue(column) => @avenues[column]
  }
}

pub fn Clues.sign_at(self, spot: Spot) -> Int? {
  claim (result is none) == every sign in @signs { spot != :roof(sign.row, sign.column) }
  claim if result is some(height) and spot is :roof(row, column) {
    @signs.has(Sign { row, column, height })
  }

  @signs.first_where(sign => sign.spot() == spot)?.height
}

pub spec fn has_no_repeats(heights: [Int]) -> Bool {
  every later in 0..heights.size {
    every earlier in 0..later { heights[earlier] != heights[later] }
  }
}

pub spec fn shows(heights: [Int], fogs: [Int], counts: Counts) -> Bool {
  heights.size == fogs.size
    and seen_among(heights, fogs, heights.size) == counts.from_start
    and seen_among(heights.reversed(), fogs.reversed(), heights.size) == counts.from_end
}

pub spec fn fits_spot(city: City, clues: Clues, spot: Spot) -> Bool {
  value = city.at(spot)
  spot.can_hold(value, clues.size) and (clues.sign_at(spot) else value) == value
}

pub spec fn fits_street(city: City, clues: Clues, street: Street) -> Bool {
  has_no_repeats(city.roofs_on(street))
    and shows(city.roofs_on(street), city.fogs_on(street), clues.counts(street))
}

// These are all of the puzzle's rules.
pub spec fn solves(city: City, clues: Clues) -> Bool {
  city.size() == clues.size
    and every spot: Spot {
      if spot.is_in(clues.size) { fits_spot(city, clues, spot) }
    }
    and every street: Street {
      if street.is_in(clues.size) { fits_street(city, clues, street) }
    }
}

pub proof fn holds_each_height_once(city: City, clues: Clues, street: Street) {
  require solves(city, clues) and street.is_in(clues.size)
  claim every height in 1..=clues.size { city.roofs_on(street).has(height) }
  claim has_no_repeats(city.roofs_on(street))

  pigeonhole_in_range(city.roofs_on(street), height => height, 1, clues.size + 1)
}

pub proof fn differ_in_line(city: City, clues: Clues, a: Spot, b: Spot) {
  require solves(city, clues) and a.is_in(clues.size) and b.is_in(clues.size)
  require a != b and are_in_line(a, b)
  claim city.at(a) != city.at(b)

  if a is :roof(row, column) and b is :roof(other_row, other_column) {
    street: Street = if row == other_row { :boulevard(row) } else { :avenue(column) }
    (at, other_at) = if row == other_row { (column, other_column) } else { (row, other_row) }
    prove fits_street(city, clues, street)
    prove city.roofs_on(street)[at] != city.roofs_on(street)[other_at]
  }
}

pub fn is_solution(city: City, clues: Clues) -> Bool {
  claim result == solves(city, clues)

  city.size() == clues.size
    and grid.spots(clues.size).all(spot => is_spot_right(city, clues, spot))
    and grid.streets(clues.size).all(street => is_street_right(city, clues, street))
}

fn is_spot_right(city: City, clues: Clues, spot: Spot) -> Bool {
  require city.size() == clues.size and spot.is_in(clues.size)
  claim result == fits_spot(city, clues, spot)

  if clues.sign_at(spot) is some(height) and city.at(spot) != height { return false }
  spot.can_hold(city.at(spot), clues.size)
}

fn is_street_right(city: City, clues: Clues, street: Street) -> Bool {
  require city.size() == clues.size and street.is_in(clues.size)
  claim result == fits_street(city, clues, street)

  heights = city.roofs_on(street)
  for at, height in heights {
    if heights[..at].has(height) { return false }
  }

  counts_on(city, street) == clues.counts(street)
}

pub fn counts_on(city: City, street: Street) -> Counts {
  require street.is_in(city.size())
  claim shows(city.roofs_on(street), city.fogs_on(street), result)

  counts_along(city.roofs_on(street), city.fogs_on(street))
}

pub fn counts_along(heights: [Int], fogs: [Int]) -> Counts {
  require heights.size == fogs.size
  claim shows(heights, fogs, result)

  Counts {
    from_start: count_seen(heights, fogs),
    from_end: count_seen(heights.reversed(), fogs.reversed()),
  }
}

// The counts round the edge of a city, along with these signs.
pub fn clues_for(city: City, take signs: List<Sign>) -> Clues {
  Clues {
    size: city.size(),
    boulevards: List.filled_by(city.size(), row => counts_on(city, :boulevard(row))),
    avenues: List.filled_by(city.size(), column => counts_on(city, :avenue(column))),
    signs,
  }
}

pub fn every_sign(city: City) -> List<Sign> {
  grid.spots(city.size()).filter_map(spot => {
    :roof(row, column) = spot else return none
    some(Sign { row, column, height: city.at(spot) })
  })
}
