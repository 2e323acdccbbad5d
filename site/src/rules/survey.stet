// Deduction along one street. It lists the orders in which the street's buildings could still
// stand, and drops each height and depth that none of them uses.
import ./grid { is_ascending }
import ./rules { Counts, counts_along, has_no_repeats, shows }
import ./sight { count_seen, deeper_shows_no_more }

// The values that an unknown may still have.
pub type Options = List<Int>

// What's known of one street, building by building.
pub data Survey {
  heights: List<Options>,
  fogs: List<Options>,
  is_one_bank: Bool,  // A boulevard lies in one bank of fog, but an avenue crosses them all.
  counts: Counts,
} where heights.size == fogs.size and fogs.size > 0

// The shallowest and the deepest that the fog may be at each building.
data FogRange { shallow: List<Int>, deep: List<Int> }

pub spec fn is_among(values: [Int], options: [Options]) -> Bool {
  values.size == options.size and every at in 0..options.size { options[at].has(values[at]) }
}

// Whether the street could really have these heights and this fog.
pub spec fn Survey.allows(self, heights: [Int], fogs: [Int]) -> Bool {
  is_among(heights, @heights)
    and is_among(fogs, @fogs)
    and has_no_repeats(heights)
    and shows(heights, fogs, @counts)
    and (not @is_one_bank or every depth in fogs { depth == fogs[0] })
}

spec fn FogRange.covers(self, fogs: [Int]) -> Bool {
  @shallow.size == fogs.size
    and @deep.size == fogs.size
    and every at in 0..fogs.size { @shallow[at] <= fogs[at] <= @deep[at] }
}

// The orders that could give both of the street's counts, under some fog that's still possible.
pub fn Survey.orders(self) -> List<List<Int>> {
  claim every order in result { order.size == @heights.size }
  claim if @heights.all(is_ascending) { is_in_order(result) }
  claim every heights: List<Int> {
    every fogs: List<Int> {
      if @allows(heights, fogs) { result.has(heights) }
    }
  }

  ranges = @fogs[0].map(depth => @fog_range(0, depth))
  arrangements(@heights).filter(order => ranges.any(range => may_show(order, range, @counts)))
}

spec fn begin_alike(a: [Int], b: [Int], length: Int) -> Bool {
  length <= a.size and length <= b.size and every at in 0..length { a[at] == b[at] }
}

// Where two lists first differ, if they do, `a` has the lower number.
pub spec fn is_no_later(a: [Int], b: [Int]) -> Bool {
  a.size == b.size and every at in 0..a.size {
    if begin_alike(a, b, at) { a[at] <= b[at] }
  }
}

pub spec fn is_in_order(orders: [List<Int>]) -> Bool {
  every later in 0..orders.size {
    every earlier in 0..later { is_earlier(orders[earlier], orders[later]) }
  }
}

spec fn is_earlier(a: [Int], b: [Int]) -> Bool {
  is_no_later(a, b) and not begin_alike(a, b, a.size)
}

// The least fog under which an order gives both counts: the least at the first building, then at
// the second, and so on. Returns none if the street can't stand in that order.
pub fn Survey.least_fog(self, order: [Int]) -> List<Int>? {
  claim if result is some(least) { @allows(order, least) }
  claim every fogs: List<Int> {
    if @allows(order, fogs) { result is some(least) and is_no_later(least, fogs) }
  }

  if order.size != @heights.size { return none }
  for at, height in order {
    if not @heights[at].has(height) or order[..at].has(height) { return none }
  }

  @least_fog_from(order, [])
}

// The least such fog that begins with these depths.
fn Survey.least_fog_from(self, order: [Int], start: [Int]) -> List<Int>? {
  proved require is_among(order, @heights) and has_no_repeats(order)
  proved require start.size <= @fogs.size and is_among(start, @fogs[..start.size])
  claim if result is some(least) {
    @allows(order, least) and begin_alike(least, start, start.size)
  }

  claim every fogs: List<Int> {
    if @allows(order, fogs) and begin_alike(fogs, start, start.size) {
      result is some(least) and is_no_later(least, fogs)
    }
  }

  if @is_one_bank and start.any(depth => depth != start[0]) { return none }
  if start.size == @fogs.size {
    return if counts_along(order, start) == @counts { start } else { none }
  }

  // An avenue of six can have 46,656 fogs, so a start that can't give the counts is dropped at
  // once.
  options: List<Options> =
    List.filled_by(@fogs.size, at => if at < start.size { [start[at]] } else { @fogs[at] })
  if not may_show(order, range_of(options), @counts) { return none }
  depths = @fogs[start.size].sorted()
  for tried, depth in depths {
    // No shallower depth led to a fog that fits, so the first that does is the least.
    invariant every fogs: List<Int> {
      if @allows(order, fogs) and begin_alike(fogs, start, start.size) {
        not depths[..tried].has(fogs[start.size])
      }
    }

    if @least_fog_from(order, start + [depth]) is some(least) { return least }
  }

  none
}

// The street, supposing that its fog has this depth at one building.
pub fn Survey.supposing(self, at: Int, depth: Int) -> Survey {
  require 0 <= at < @fogs.size
  claim identical(result.heights, @heights)
  claim every heights: List<Int> {
    every fogs: List<Int> {
      result.allows(heights, fogs) == (@allows(heights, fogs) and fogs[at] == depth)
    }
  }

  var fogs = copy @fogs
  fogs[at].retain(other => other == depth)
  Survey { ..self, fogs }
}

// What's left of the street once it's known to stand in one of these orders.
pub fn Survey.narrowed(self, orders: [List<Int>]) -> Survey {
  proved require every order in orders { order.size == @heights.size }
  claim result.heights.size == @heights.size
  claim every heights in orders {
    every fogs: List<Int> {
      if @allows(heights, fogs) {
        is_among(heights, result.heights) and is_among(fogs, result.fogs)
      }
    }
  }

  Survey {
    ..self,
    heights: List.filled_by(@heights.size, at => @heights_left(at, orders)),
    fogs: List.filled_by(@fogs.size, at => @depths_left(at, orders)),
  }
}

fn Survey.heights_left(self, at: Int, orders: [List<Int>]) -> Options {
  @heights[at].filter(height => orders.any(order => order[at] == height))
}

fn Survey.depths_left(self, at: Int, orders: [List<Int>]) -> Options {
  require 0 <= at < @fogs.size
  claim every heights in orders {
    every fogs: List<Int> {
      if @allows(heights, fogs) { result.has(fogs[at]) }
    }
  }

  @fogs[at].filter(depth => {
    range = @fog_range(at, depth)
    orders.any(order => may_show(order, range, @counts))
  })
}

// The range of the street's fog, supposing that it has this depth at one building.
fn Survey.fog_range(self, supposed_at: Int, depth: Int) -> FogRange {
  require 0 <= supposed_at < @fogs.size
  claim every heights: List<Int> {
    every fogs: List<Int> {
      if @allows(heights, fogs) and fogs[supposed_at] == depth { result.covers(fogs) }
    }
  }

  options: List<Options> = List.filled_by(@fogs.size, at => {
    if @is_one_bank or at == supposed_at { [depth] } else { @fogs[at] }
  })

  range_of(options)
}

fn range_of(options: [Options]) -> FogRange {
  claim every fogs: List<Int> {
    if is_among(fogs, options) { result.covers(fogs) }
  }

  // A bank with no depths left belongs to no city, so any range will do for it.
  FogRange {
    shallow: options.map(depths => depths.min() else 0),
    deep: options.map(depths => depths.max() else 0),
  }
}

fn may_show(order: [Int], range: FogRange, counts: Counts) -> Bool {
  claim every fogs: List<Int> {
    if range.covers(fogs) and shows(order, fogs, counts) { result }
  }

  prove every fogs: List<Int> {
    if range.covers(fogs) and shows(order, fogs, counts) {
      is_between(order, range.shallow, range.deep, counts.from_start)
        and is_between(
          order.reversed(),
          range.shallow.reversed(),
          range.deep.reversed(),
          counts.from_end,
        )
    }
  } by {
    lies_between(order, range.shallow, fogs, range.deep)
    lies_between(order.reversed(), range.shallow.reversed(), fogs.reversed(), range.deep.reversed())
  }

  may_count(order, range.shallow, range.deep, counts.from_start)
    and may_count(
      order.reversed(),
      range.shallow.reversed(),
      range.deep.reversed(),
      counts.from_end,
    )
}

fn may_count(order: [Int], shallow: [Int], deep: [Int], count: Int) -> Bool {
  require shallow.size == order.size and deep.size == order.size
  claim result == is_between(order, shallow, deep, count)

  count <= count_seen(order, shallow) and count_seen(order, deep) <= count
}

spec fn is_between(order: [Int], shallow: [Int], deep: [Int], count: Int) -> Bool {
  sight.seen_among(order, deep, order.size) <= count <= sight.seen_among(order, shallow, order.size)
}

proof fn lies_between(order: [Int], shallow: [Int], fogs: [Int], deep: [Int]) {
  require shallow.size == order.size and fogs.size == order.size and deep.size == order.size
  require every at in 0..order.size { shallow[at] <= fogs[at] <= deep[at] }
  claim is_between(order, shallow, deep, sight.seen_among(order, fogs, order.size))

  // The true fog shows no more than the shallowest would.
  deeper_shows_no_more(order, shallow, fogs, order.size)

  // It shows no fewer than the deepest would.
  deeper_shows_no_more(order, fogs, deep, order.size)
}

// Every way to give each building one of its options, with no height used twice.
fn arrangements(options: [Options]) -> List<List<Int>> {
  claim every order in result { order.size == options.size }
  claim if options.all(is_ascending) { is_in_order(result) }
  claim every order: List<Int> {
    if is_among(order, options) and has_no_repeats(order) { result.has(order) }
  }

  last = options.last() else return [[]]
  length = options.size - 1
  starts = arrangements(options[..length])
  found = all_extensions(starts, last)
  prove every order: List<Int> {
    if is_among(order, options) and has_no_repeats(order) { found.has(order) }
  } by {
    prove starts.has(order[..length])
  }

  found
}

fn all_extensions(starts: [List<Int>], options: [Int]) -> List<List<Int>> {
  claim every order in result {
    any start in starts { extends(order, start) }
  }

  claim every start in starts { has_extensions(result, start, options) }
  claim if is_in_order(starts) and is_ascending(options) { is_in_order(result) }

  var found = List<List<Int>>()
  for at, start in starts {
    invariant every order in found {
      any done in 0..at { extends(order, starts[done]) }
    }

    // Whatever extends an earlier start comes before whatever extends this one.
    more = extensions(start, options)
    prove every a in found {
      every b in more {
        if is_in_order(starts) { is_earlier(a, b) }
      }
    }

    found.append(more)
  }

  found
}

spec fn has_extensions(orders: [List<Int>], start: [Int], options: [Int]) -> Bool {
  every height in options { start.has(height) or orders.has(start + [height]) }
}

spec fn extends(order: [Int], start: [Int]) -> Bool {
  order.size == start.size + 1 and begin_alike(order, start, start.size)
}

fn extensions(start: [Int], options: [Int]) -> List<List<Int>> {
  claim every order in result { extends(order, start) }
  claim if is_ascending(options) { is_in_order(result) }
  claim has_extensions(result, start, options)

  options.filter(height => not start.has(height)).map(height => start + [height])
}
