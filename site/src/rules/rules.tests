import ./samples { city_of }

fn small_city() -> City { city_of([[1, 2, 3], [3, 1, 2], [2, 3, 1]], [1, 0, 2]) }

fn pairs(counts: [Counts]) -> List<(Int, Int)> { counts.map(it => (it.from_start, it.from_end)) }

test "a boulevard is counted through its own fog, and an avenue through each bank that it crosses" {
  clues = clues_for(small_city(), [])
  expect pairs(clues.boulevards) == [(2, 1), (1, 2), (1, 1)]
  expect pairs(clues.avenues) == [(1, 1), (2, 1), (1, 2)]
  expect is_solution(small_city(), clues)
}

test "the right heights under the wrong fog are no solution" {
  var city = small_city()
  city.set(:fog(0), 0)
  expect not is_solution(city, clues_for(small_city(), []))
}

test "a solution agrees with the signs" {
  city = small_city()
  expect is_solution(city, clues_for(city, [Sign { row: 1, column: 0, height: 3 }]))
  expect not is_solution(city, clues_for(city, [Sign { row: 0, column: 1, height: 3 }]))
}

test "a city that repeats a height, or leaves the range, doesn't even solve its own counts" {
  city = each(
    city_of([[1, 2], [1, 2]], [0, 0]),
    city_of([[1, 1], [2, 2]], [0, 0]),
    city_of([[1, 3], [3, 1]], [0, 0]),
    city_of([[1, 0], [0, 1]], [0, 0]),
    city_of([[1, 2], [2, 1]], [0, 2]),
    city_of([[1, 2], [2, 1]], [-1, 0]),
  )
  expect not is_solution(city, clues_for(city, []))
}
