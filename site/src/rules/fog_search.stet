// Searches for the least fog under which a street could stand in one order.
import ./arranging { Options, begin_alike, is_among, is_no_later }
import ./fog_range { may_show, range_of }
import ./rules { counts_along, has_no_repeats }
import ./survey { Survey }

// The least fog under which an order gives both counts: the least at the first building, then at
// the second, and so on. Returns none if the street can't stand in that order.
pub fn least_fog(survey: Survey, order: [Int]) -> List<Int>? {
  claim if result is some(least) { survey.allows(order, least) }
  claim every fogs: List<Int> {
    if survey.allows(order, fogs) { result is some(least) and is_no_later(least, fogs) }
  }

  if order.size != survey.heights.size { return none }
  for at, height in order {
    if not survey.heights[at].has(height) or order[..at].has(height) { return none }
  }

  least_fog_from(survey, order, [])
}

// The least such fog that begins with these depths.
fn least_fog_from(survey: Survey, order: [Int], start: [Int]) -> List<Int>? {
  proved require is_among(order, survey.heights) and has_no_repeats(order)
  proved require start.size <= survey.fogs.size and is_among(start, survey.fogs[..start.size])
  claim if result is some(least) {
    survey.allows(order, least) and begin_alike(least, start, start.size)
  }

  claim every fogs: List<Int> {
    if survey.allows(order, fogs) and begin_alike(fogs, start, start.size) {
      result is some(least) and is_no_later(least, fogs)
    }
  }

  if survey.is_one_bank and start.any(depth => depth != start[0]) { return none }
  if start.size == survey.fogs.size {
    return if counts_along(order, start) == survey.counts { start } else { none }
  }

  // An avenue of six can have 46,656 fogs, so a start that can't give the counts is dropped at
  // once.
  options: List<Options> = List.filled_by(survey.fogs.size, at => {
    if at < start.size { [start[at]] } else { survey.fogs[at] }
  })

  if not may_show(order, range_of(options), survey.counts) { return none }
  depths = survey.fogs[start.size].sorted()
  for tried, depth in depths {
    // No shallower depth led to a fog that fits, so the first that does is the least.
    invariant every fogs: List<Int> {
      if survey.allows(order, fogs) and begin_alike(fogs, start, start.size) {
        not depths[..tried].has(fogs[start.size])
      }
    }

    if least_fog_from(survey, order, start + [depth]) is some(least) { return least }
  }

  none
}
