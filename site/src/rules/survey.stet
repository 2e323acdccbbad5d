// Deduction along one street. It lists the orders in which the street's buildings could still
// stand, and drops each height and depth that none of them uses.
import ./arranging { Options, arrangements, is_among, is_in_order }
import ./fog_range { FogRange, may_show, range_of }
import ./grid { is_ascending }
import ./rules { Counts, has_no_repeats, shows }

// What's known of one street, building by building.
pub data Survey {
  heights: List<Options>,
  fogs: List<Options>,
  is_one_bank: Bool,  // A boulevard lies in one bank of fog, but an avenue runs through them all.
  counts: Counts,
} where heights.size == fogs.size and fogs.size > 0

// Whether the street could really have these heights and this fog.
pub spec fn Survey.allows(self, heights: [Int], fogs: [Int]) -> Bool {
  is_among(heights, @heights)
    and is_among(fogs, @fogs)
    and has_no_repeats(heights)
    and shows(heights, fogs, @counts)
    and (not @is_one_bank or every depth in fogs { depth == fogs[0] })
}

// The orders that could give both of the street's counts, under some fog that's still possible.
pub fn Survey.orders(self) -> List<List<Int>> {
  claim every order in result { order.size == @heights.size }
  claim if @heights.all(is_ascending) { is_in_order(result) }
  claim every heights: List<Int> {
    every fogs: List<Int> {
      if @allows(heights, fogs) { result.has(heights) }
    }
  }

  ranges = @fogs[0].map(depth => @fog_range(0, depth))
  arrangements(@heights).filter(order => ranges.any(range => may_show(order, range, @counts)))
}

// The street, supposing that its fog has this depth at one building.
pub fn Survey.supposing(self, at: Int, depth: Int) -> Survey {
  require 0 <= at < @fogs.size
  claim identical(result.heights, @heights)
  claim every heights: List<Int> {
    every fogs: List<Int> {
      result.allows(heights, fogs) == (@allows(heights, fogs) and fogs[at] == depth)
    }
  }

  var fogs = copy @fogs
  fogs[at].retain(other => other == depth)
  Survey { ..self, fogs }
}

// What's left of the street once it's known to stand in one of these orders.
pub fn Survey.narrowed(self, orders: [List<Int>]) -> Survey {
  proved require every order in orders { order.size == @heights.size }
  claim result.heights.size == @heights.size
  claim every heights in orders {
    every fogs: List<Int> {
      if @allows(heights, fogs) {
        is_among(heights, result.heights) and is_among(fogs, result.fogs)
      }
    }
  }

  Survey {
    ..self,
    heights: List.filled_by(@heights.size, at => @heights_left(at, orders)),
    fogs: List.filled_by(@fogs.size, at => @depths_left(at, orders)),
  }
}

fn Survey.heights_left(self, at: Int, orders: [List<Int>]) -> Options {
  @heights[at].filter(height => orders.any(order => order[at] == height))
}

fn Survey.depths_left(self, at: Int, orders: [List<Int>]) -> Options {
  require 0 <= at < @fogs.size
  claim every heights in orders {
    every fogs: List<Int> {
      if @allows(heights, fogs) { result.has(fogs[at]) }
    }
  }

  @fogs[at].filter(depth => {
    range = @fog_range(at, depth)
    orders.any(order => may_show(order, range, @counts))
  })
}

// The range of the street's fog, supposing that it has this depth at one building.
fn Survey.fog_range(self, supposed_at: Int, depth: Int) -> FogRange {
  require 0 <= supposed_at < @fogs.size
  claim every heights: List<Int> {
    every fogs: List<Int> {
      if @allows(heights, fogs) and fogs[supposed_at] == depth { result.covers(fogs) }
    }
  }

  options: List<Options> = List.filled_by(@fogs.size, at => {
    if @is_one_bank or at == supposed_at { [depth] } else { @fogs[at] }
  })

  range_of(options)
}
