// Joins numbers as a sentence would, with `conjunction` before the last.
pub fn listed(numbers: [Int], conjunction: Str) -> Text {
  words = numbers.map(number => "{number}")
  if words.size < 2 { return words.join("") }
  "{words[..words.size - 1].join(", ")} {conjunction} {words[words.size - 1]}"
}

expect listed([4], "or") == "4"
expect listed([1, 3], "or") == "1 or 3"
expect listed([1, 3, 4], "and") == "1, 3 and 4"

// An order of heights, as in "3 1 4 2".
pub fn spaced(numbers: [Int]) -> Text { numbers.map(number => "{number}").join(" ") }
