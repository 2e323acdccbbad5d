// What someone sees who looks along one street. The buildings come nearest first, and `fogs` has
// the depth of the fog that each of them stands in.

pub type Sight = seen | fogged | blocked

// A roof counts only when it tops both the fog and all nearer roofs.
pub spec fn is_seen(heights: [Int], fogs: [Int], at: Int) -> Bool {
  heights[at] > fogs[at] and every nearer in 0..at { heights[at] > heights[nearer] }
}

// How many of the nearest `length` roofs count.
pub spec fn seen_among(heights: [Int], fogs: [Int], length: Int) -> Int {
  require length <= heights.size and heights.size == fogs.size

  if length <= 0 { return 0 }
  seen_among(heights, fogs, length - 1) + (if is_seen(heights, fogs, length - 1) { 1 } else { 0 })
}

// Says of each roof whether it counts, and if it doesn't, why not.
pub fn sights(heights: [Int], fogs: [Int]) -> List<Sight> {
  require heights.size == fogs.size
  claim result.size == heights.size
  claim every at, sight in result { (sight == :seen) == is_seen(heights, fogs, at) }
  claim every at, sight in result { (sight == :fogged) == (heights[at] <= fogs[at]) }

  List.filled_by(heights.size, at => {
    if heights[at] <= fogs[at] { return Sight.fogged }
    if heights[..at].all(nearer => nearer < heights[at]) { :seen } else { :blocked }
  })
}

// The solver calls this for every order of a street, so it makes one pass and no list.
pub fn count_seen(heights: [Int], fogs: [Int]) -> Int {
  require heights.size == fogs.size
  claim result == seen_among(heights, fogs, heights.size)

  var count = 0, tallest = 0
  for at, height in heights {
    // A roof tops all the nearer ones just when it tops the tallest of them.
    invariant count == seen_among(heights, fogs, at)
    invariant at == 0 or 0 <= tallest < at
    invariant every nearer in 0..at { heights[nearer] <= heights[tallest] }

    if at == 0 or height > heights[tallest] {
      tallest = at
      if height > fogs[at] { count += 1 }
    }
  }

  count
}

// The sights along a street add up to its count.
pub proof fn sights_add_up(heights: [Int], fogs: [Int], length: Int) {
  require 0 <= length <= heights.size and heights.size == fogs.size
  claim sights(heights, fogs)[..length].count_of(:seen) == seen_among(heights, fogs, length)

  if length > 0 { sights_add_up(heights, fogs, length - 1) }
}

// Deeper fog never brings a roof into view.
pub proof fn deeper_shows_no_more(heights: [Int], shallow: [Int], deep: [Int], length: Int) {
  require length <= heights.size and shallow.size == heights.size and deep.size == heights.size
  require every at in 0..heights.size { shallow[at] <= deep[at] }
  claim seen_among(heights, deep, length) <= seen_among(heights, shallow, length)

  if length > 0 { deeper_shows_no_more(heights, shallow, deep, length - 1) }
}
