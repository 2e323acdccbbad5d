fn blank(is_one_bank: Bool, from_start: Int, from_end: Int) -> Survey {
  Survey {
    heights: List.filled(4, [1, 2, 3, 4]),
    fogs: List.filled(4, [0, 1, 2, 3]),
    is_one_bank,
    counts: Counts { from_start, from_end },
  }
}

test "four roofs in view leave one order, and no fog" {
  survey = blank(true, 4, 1)
  expect survey.orders() == [[1, 2, 3, 4]]
  expect survey.narrowed(survey.orders()).fogs == [[0], [0], [0], [0]]
}

test "on an avenue, the same counts only keep each bank below its own building" {
  survey = blank(false, 4, 1)
  expect survey.narrowed(survey.orders()).fogs == [[0], [0, 1], [0, 1, 2], [0, 1, 2, 3]]
}

test "one roof from each end means the deepest fog, and says nothing of the heights" {
  survey = blank(true, 1, 1)
  expect survey.orders().size == 24
  expect survey.narrowed(survey.orders()).fogs[0] == [3]
}

test "fog that hides only what's blocked anyway isn't fixed" {
  survey = Survey { ..blank(true, 2, 2), heights: [[2], [1], [4], [3]] }
  expect survey.narrowed(survey.orders()).fogs[0] == [0, 1]
}

test "counts that can't be met leave nothing" {
  survey = blank(each(true, false), 3, 3)
  expect survey.orders().is_empty()
  expect survey.narrowed([]).heights.all(options => options.is_empty())
}
