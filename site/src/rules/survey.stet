// Deduction along one street. It lists the orders in which the street's buildings could still
// stand, and drops each height and depth that none of them uses.
import ./rules { Counts, has_no_repeats, shows }
import ./sight { count_seen, deeper_shows_no_more }

// The values that an unknown may still have.
pub type Options = List<Int>

// What's known of one street, building by building.
pub data Survey {
  heights: List<Options>,
  fogs: List<Options>,
  is_one_bank: Bool,  // A boulevard lies in one bank of fog, but an avenue crosses them all.
  counts: Counts,
} where heights.size == fogs.size and fogs.size > 0

// The shallowest and the deepest that the fog may be at each building.
data FogRange { shallow: List<Int>, deep: List<Int> }

pub spec fn is_among(values: [Int], options: [Options]) -> Bool {
  values.size == options.size and every at in 0..options.size { options[at].has(values[at]) }
}

// Whether the street could really have these heights and this fog.
pub spec fn Survey.allows(self, heights: [Int], fogs: [Int]) -> Bool {
  is_among(heights, @heights)
    and is_among(fogs, @fogs)
    and has_no_repeats(heights)
    and shows(heights, fogs, @counts)
    and (not @is_one_bank or every depth in fogs { depth == fogs[0] })
}

spec fn FogRange.covers(self, fogs: [Int]) -> Bool {
  @shallow.size == fogs.size
    and @deep.size == fogs.size
    and every at in 0..fogs.size { @shallow[at] <= fogs[at] <= @deep[at] }
}

// The orders that could give both of the street's counts, under some fog that's still possible.
pub fn Survey.orders(self) -> List<List<Int>> {
  claim every order in result { order.size == @heights.size }
  claim every heights: List<Int> {
    every fogs: List<Int> {
      if @allows(heights, fogs) { result.has(heights) }
    }
  }

  ranges = @fogs[0].map(depth => @fog_range(0, depth))
  arrangements(@heights).filter(order => ranges.any(range => may_show(order, range, @counts)))
}

// What's left of the street once it's known to stand in one of these orders.
pub fn Survey.narrowed(self, orders: [List<Int>]) -> Survey {
  proved require every order in orders { order.size == @heights.size }
  claim result.heights.size == @heights.size
  claim every heights in orders {
    every fogs: List<Int> {
      if @allows(heights, fogs) {
        is_among(heights, result.heights) and is_among(fogs, result.fogs)
      }
    }
  }

  Survey {
    ..self,
    heights: List.filled_by(@heights.size, at => @heights_left(at, orders)),
    fogs: List.filled_by(@fogs.size, at => @depths_left(at, orders)),
  }
}

fn Survey.heights_left(self, at: Int, orders: [List<Int>]) -> Options {
  @heights[at].filter(height => orders.any(order => order[at] == height))
}

fn Survey.depths_left(self, at: Int, orders: [List<Int>]) -> Options {
  require 0 <= at < @fogs.size
  claim every heights in orders {
    every fogs: List<Int> {
      if @allows(heights, fogs) { result.has(fogs[at]) }
    }
  }

  @fogs[at].filter(depth => {
    range = @fog_range(at, depth)
    orders.any(order => may_show(order, range, @counts))
  })
}

// The range of the street's fog, supposing that it has this depth at one building.
fn Survey.fog_range(self, supposed_at: Int, depth: Int) -> FogRange {
  require 0 <= supposed_at < @fogs.size
  claim every heights: List<Int> {
    every fogs: List<Int> {
      if @allows(heights, fogs) and fogs[supposed_at] == depth { result.covers(fogs) }
    }
  }

  options: List<Options> = List.filled_by(@fogs.size, at => {
    if @is_one_bank or at == supposed_at { [depth] } else { @fogs[at] }
  })

  // A bank with no depths left belongs to no city, so any range will do for it.
  FogRange {
    shallow: options.map(depths => depths.min() else 0),
    deep: options.map(depths => depths.max() else 0),
  }
}

fn may_show(order: [Int], range: FogRange, counts: Counts) -> Bool {
  claim every fogs: List<Int> {
    if range.covers(fogs) and shows(order, fogs, counts) { result }
  }

  prove every fogs: List<Int> {
    if range.covers(fogs) and shows(order, fogs, counts) {
      is_between(order, range.shallow, range.deep, counts.from_start)
        and is_between(
          order.reversed(),
          range.shallow.reversed(),
          range.deep.reversed(),
          counts.from_end,
        )
    }
  } by {
    lies_between(order, range.shallow, fogs, range.deep)
    lies_between(order.reversed(), range.shallow.reversed(), fogs.reversed(), range.deep.reversed())
  }

  may_count(order, range.shallow, range.deep, counts.from_start)
    and may_count(
      order.reversed(),
      range.shallow.reversed(),
      range.deep.reversed(),
      counts.from_end,
    )
}

fn may_count(order: [Int], shallow: [Int], deep: [Int], count: Int) -> Bool {
  require shallow.size == order.size and deep.size == order.size
  claim result == is_between(order, shallow, deep, count)

  count <= count_seen(order, shallow) and count_seen(order, deep) <= count
}

spec fn is_between(order: [Int], shallow: [Int], deep: [Int], count: Int) -> Bool {
  sight.seen_among(order, deep, order.size) <= count <= sight.seen_among(order, shallow, order.size)
}

proof fn lies_between(order: [Int], shallow: [Int], fogs: [Int], deep: [Int]) {
  require shallow.size == order.size and fogs.size == order.size and deep.size == order.size
  require every at in 0..order.size { shallow[at] <= fogs[at] <= deep[at] }
  claim is_between(order, shallow, deep, sight.seen_among(order, fogs, order.size))

  // The true fog shows no more than the shallowest would.
  deeper_shows_no_more(order, shallow, fogs, order.size)

  // It shows no fewer than the deepest would.
  deeper_shows_no_more(order, fogs, deep, order.size)
}

// Every way to give each building one of its options, with no height used twice.
fn arrangements(options: [Options]) -> List<List<Int>> {
  claim every order in result { order.size == options.size }
  claim every order: List<Int> {
    if is_among(order, options) and has_no_repeats(order) { result.has(order) }
  }

  last = options.last() else return [[]]
  length = options.size - 1
  starts = arrangements(options[..length])
  found = starts.flat_map(start => extensions(start, last))
  prove every order: List<Int> {
    if is_among(order, options) and has_no_repeats(order) { found.has(order) }
  } by {
    prove starts.has(order[..length])
    prove order == order[..length] + [order[length]]
  }

  found
}

fn extensions(start: [Int], options: [Int]) -> List<List<Int>> {
  claim every order in result { order.size == start.size + 1 }
  claim every height in options { start.has(height) or result.has(start + [height]) }

  options.filter(height => not start.has(height)).map(height => start + [height])
}
