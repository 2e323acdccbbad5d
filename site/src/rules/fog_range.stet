// A quick way to rule an order out, without trying every fog. Deeper fog never shows more, so each
// count has to lie between what the deepest and the shallowest fog would show.
import ./arranging { Options, is_among }
import ./rules { Counts, shows }
import ./sight { count_seen, deeper_shows_no_more }

// The shallowest and the deepest that the fog may be at each building.
pub data FogRange { shallow: List<Int>, deep: List<Int> }

pub spec fn FogRange.covers(self, fogs: [Int]) -> Bool {
  @shallow.size == fogs.size
    and @deep.size == fogs.size
    and every at in 0..fogs.size { @shallow[at] <= fogs[at] <= @deep[at] }
}

pub fn range_of(options: [Options]) -> FogRange {
  claim every fogs: List<Int> {
    if is_among(fogs, options) { result.covers(fogs) }
  }

  // A bank with no depths left belongs to no city, so any range will do for it.
  FogRange {
    shallow: options.map(depths => depths.min() else 0),
    deep: options.map(depths => depths.max() else 0),
  }
}

// This is never false of an order that some fog in the range would fit. It tries each end by
// itself.
pub fn may_show(order: [Int], range: FogRange, counts: Counts) -> Bool {
  claim every fogs: List<Int> {
    if range.covers(fogs) and shows(order, fogs, counts) { result }
  }

  prove every fogs: List<Int> {
    if range.covers(fogs) and shows(order, fogs, counts) {
      is_between(order, range.shallow, range.deep, counts.from_start)
        and is_between(
          order.reversed(),
          range.shallow.reversed(),
          range.deep.reversed(),
          counts.from_end,
        )
    }
  } by {
    lies_between(order, range.shallow, fogs, range.deep)
    lies_between(order.reversed(), range.shallow.reversed(), fogs.reversed(), range.deep.reversed())
  }

  may_count(order, range.shallow, range.deep, counts.from_start)
    and may_count(
      order.reversed(),
      range.shallow.reversed(),
      range.deep.reversed(),
      counts.from_end,
    )
}

fn may_count(order: [Int], shallow: [Int], deep: [Int], count: Int) -> Bool {
  require shallow.size == order.size and deep.size == order.size
  claim result == is_between(order, shallow, deep, count)

  count <= count_seen(order, shallow) and count_seen(order, deep) <= count
}

spec fn is_between(order: [Int], shallow: [Int], deep: [Int], count: Int) -> Bool {
  sight.seen_among(order, deep, order.size) <= count <= sight.seen_among(order, shallow, order.size)
}

proof fn lies_between(order: [Int], shallow: [Int], fogs: [Int], deep: [Int]) {
  require shallow.size == order.size and fogs.size == order.size and deep.size == order.size
  require every at in 0..order.size { shallow[at] <= fogs[at] <= deep[at] }
  claim is_between(order, shallow, deep, sight.seen_among(order, fogs, order.size))

  // The true fog shows no more than the shallowest would.
  deeper_shows_no_more(order, shallow, fogs, order.size)

  // It shows no fewer than the deepest would.
  deeper_shows_no_more(order, fogs, deep, order.size)
}
