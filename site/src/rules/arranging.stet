// Lists the ways to arrange a street's heights, in numerical order. It knows nothing of fog or
// counts.
import ./grid { is_ascending }
import ./rules { has_no_repeats }

// The values that an unknown may still have.
pub type Options = List<Int>

pub spec fn is_among(values: [Int], options: [Options]) -> Bool {
  values.size == options.size and every at in 0..options.size { options[at].has(values[at]) }
}

pub spec fn begin_alike(a: [Int], b: [Int], length: Int) -> Bool {
  length <= a.size and length <= b.size and every at in 0..length { a[at] == b[at] }
}

// Where two lists first differ, if they do, `a` has the lower number.
pub spec fn is_no_later(a: [Int], b: [Int]) -> Bool {
  a.size == b.size and every at in 0..a.size {
    if begin_alike(a, b, at) { a[at] <= b[at] }
  }
}

pub spec fn is_in_order(orders: [List<Int>]) -> Bool {
  every later in 0..orders.size {
    every earlier in 0..later { is_earlier(orders[earlier], orders[later]) }
  }
}

spec fn is_earlier(a: [Int], b: [Int]) -> Bool {
  is_no_later(a, b) and not begin_alike(a, b, a.size)
}

// Every way to give each building one of its options, with no height used twice.
pub fn arrangements(options: [Options]) -> List<List<Int>> {
  claim every order in result { order.size == options.size }
  claim if options.all(is_ascending) { is_in_order(result) }
  claim every order: List<Int> {
    if is_among(order, options) and has_no_repeats(order) { result.has(order) }
  }

  last = options.last() else return [[]]
  length = options.size - 1
  starts = arrangements(options[..length])
  found = all_extensions(starts, last)
  prove every order: List<Int> {
    if is_among(order, options) and has_no_repeats(order) { found.has(order) }
  } by {
    prove starts.has(order[..length])
  }

  found
}

fn all_extensions(starts: [List<Int>], options: [Int]) -> List<List<Int>> {
  claim every order in result {
    any start in starts { extends(order, start) }
  }

  claim every start in starts { has_extensions(result, start, options) }
  claim if is_in_order(starts) and is_ascending(options) { is_in_order(result) }

  var found = List<List<Int>>()
  for at, start in starts {
    invariant every order in found {
      any done in 0..at { extends(order, starts[done]) }
    }

    // Whatever extends an earlier start comes before whatever extends this one.
    more = extensions(start, options)
    prove every a in found {
      every b in more {
        if is_in_order(starts) { is_earlier(a, b) }
      }
    }

    found.append(more)
  }

  found
}

spec fn has_extensions(orders: [List<Int>], start: [Int], options: [Int]) -> Bool {
  every height in options { start.has(height) or orders.has(start + [height]) }
}

spec fn extends(order: [Int], start: [Int]) -> Bool {
  order.size == start.size + 1 and begin_alike(order, start, start.size)
}

fn extensions(start: [Int], options: [Int]) -> List<List<Int>> {
  claim every order in result { extends(order, start) }
  claim if is_ascending(options) { is_in_order(result) }
  claim has_extensions(result, start, options)

  options.filter(height => not start.has(height)).map(height => start + [height])
}
